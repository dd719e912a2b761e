part of shared_words

spec fn are_names_of(names: [Spelling], features: [Feature]) -> Bool {
  has_each = every feature in features {
    every text: Text {
      if feature.has_had(text) {
        any name in names { name.feature_id == feature.id and name.text == text }
      }
    }
  }

  has_each and every name in names {
    name.letters.bytes == letters_in(name.text)
      and any feature in features { feature.id == name.feature_id and feature.has_had(name.text) }
  }
}

spec fn is_own_word(word: Str, name: Spelling, names: [Spelling]) -> Bool {
  matching.has_word(name.text, word) and every other in names {
    other.letters == name.letters or not matching.has_word(other.text, word)
  }
}

spec fn is_shared_word_of(shared: SharedWord, name: Spelling, names: [Spelling]) -> Bool {
  is_shared(name, names) and shared.letters == name.letters and any word: Text {
    is_own_word(word, name, names) and words.stem(word) == shared.stem
  }
}

proof fn names_decide(names: [Spelling], features: [Feature], typed: Str, name: Str) {
  require are_names_of(names, features)
  claim matching.gives_away(typed, name, features) == any one in names {
    one.letters.bytes == letters_in(name) and is_shared(one, names) and any word: Text {
      is_own_word(word, one, names) and words.stem(word) == words.stem(typed)
    }
  }
}

proof fn found_words_decide(
  found: [SharedWord],
  names: [Spelling],
  features: [Feature],
  typed: Str,
  name: Str,
) {
  require are_names_of(names, features)
  require every shared: SharedWord {
    found.has(shared) == any one in names { is_shared_word_of(shared, one, names) }
  }

  claim matching.gives_away(typed, name, features) == any word in found {
    word.stem == words.stem(typed) and word.letters.bytes == letters_in(name)
  }

  names_decide(names, features, typed, name)
  prove every one in names {
    if is_shared_word_of(SharedWord { stem: words.stem(typed), letters: one.letters }, one, names) {
      found.has(SharedWord { stem: words.stem(typed), letters: one.letters })
    }
  }
}
