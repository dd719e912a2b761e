// Finds the words that give away a name with two meanings, as "reset" does `sprig reset`.
import ../manual/feature { Feature }
import ./letters { letters_in }
import ./matching
import ./words

// One of a feature's names. Two names are the same if they have the same `letters`.
type Spelling { feature_id: Text, text: Text, letters: Text }

// A word that only the name with these `letters` has, which several features have had.
pub data SharedWord { stem: Text, letters: Text }

pub spec fn are_all_in(shared: [SharedWord], features: [Feature]) -> Bool {
  every typed: Text {
    every name: Text {
      matching.gives_away(typed, name, features) == any word in shared {
        word.stem == words.stem(typed) and word.letters.bytes == letters_in(name)
      }
    }
  }
}

pub fn find(features: [Feature]) -> List<SharedWord> {
  claim are_all_in(result, features)

  names = names_of(features)
  found = names.flat_map(name => shared_words_of(name, names))
  prove every shared: SharedWord {
    found.has(shared) == any one in names { is_shared_word_of(shared, one, names) }
  }

  prove every typed: Text {
    every name: Text {
      matching.gives_away(typed, name, features) == any word in found {
        word.stem == words.stem(typed) and word.letters.bytes == letters_in(name)
      }
    }
  } by {
    found_words_decide(found, names, features, typed, name)
  }

  found
}

proof fn found_words_decide(
  found: [SharedWord],
  names: [Spelling],
  features: [Feature],
  typed: Str,
  name: Str,
) {
  require are_names_of(names, features)
  require every shared: SharedWord {
    found.has(shared) == any one in names { is_shared_word_of(shared, one, names) }
  }

  claim matching.gives_away(typed, name, features) == any word in found {
    word.stem == words.stem(typed) and word.letters.bytes == letters_in(name)
  }

  names_decide(names, features, typed, name)
  prove every one in names {
    if is_shared_word_of(SharedWord { stem: words.stem(typed), letters: one.letters }, one, names) {
      found.has(SharedWord { stem: words.stem(typed), letters: one.letters })
    }
  }
}

spec fn is_shared_word_of(shared: SharedWord, name: Spelling, names: [Spelling]) -> Bool {
  is_shared(name, names) and shared.letters == name.letters and any word: Text {
    is_own_word(word, name, names) and words.stem(word) == shared.stem
  }
}

proof fn names_decide(names: [Spelling], features: [Feature], typed: Str, name: Str) {
  require are_names_of(names, features)
  claim matching.gives_away(typed, name, features) == any one in names {
    one.letters.bytes == letters_in(name) and is_shared(one, names) and any word: Text {
      is_own_word(word, one, names) and words.stem(word) == words.stem(typed)
    }
  }
}

spec fn are_names_of(names: [Spelling], features: [Feature]) -> Bool {
  has_each = every feature in features {
    every text: Text {
      if feature.has_had(text) {
        any name in names { name.feature_id == feature.id and name.text == text }
      }
    }
  }

  has_each and every name in names {
    name.letters.bytes == letters_in(name.text)
      and any feature in features { feature.id == name.feature_id and feature.has_had(name.text) }
  }
}

fn names_of(features: [Feature]) -> List<Spelling> {
  claim are_names_of(result, features)

  features.flat_map(feature => {
    feature.history.filter_map(naming => {
      text = try naming.name
      Spelling { feature_id: feature.id, text, letters: words.spell(text) }
    })
  })
}

fn is_shared(name: Spelling, names: [Spelling]) -> Bool {
  names.any(other => other.letters == name.letters and other.feature_id != name.feature_id)
}

spec fn is_own_word(word: Str, name: Spelling, names: [Spelling]) -> Bool {
  matching.has_word(name.text, word) and every other in names {
    other.letters == name.letters or not matching.has_word(other.text, word)
  }
}

fn shared_words_of(name: Spelling, names: [Spelling]) -> List<SharedWord> {
  claim every shared: SharedWord { result.has(shared) == is_shared_word_of(shared, name, names) }

  if not is_shared(name, names) { return [] }

  others = names.filter(other => other.letters != name.letters)
  taken = others.flat_map(other => words.whole_words_of(other.text))
  own = words.whole_words_of(name.text).filter(word => not taken.has(word))
  prove every word: Text { own.has(word) == is_own_word(word, name, names) }
  own.map(word => SharedWord { stem: words.stem(word), letters: name.letters })
}
