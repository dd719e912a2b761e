// Finds the words that give away a name with two meanings, as "reset" does `sprig reset`.
import ../manual/feature { Feature }
import ./letters { letters_in }
import ./matching
import ./words

part proofs/shared_words

// One of a feature's names. Two names are the same if they have the same `letters`.
type Spelling { feature_id: Text, text: Text, letters: Text }

// A word that only the name with these `letters` has, which several features have had.
pub data SharedWord { stem: Text, letters: Text }

// Whether these are just the words that give a name away.
pub spec fn are_all_in(shared: [SharedWord], features: [Feature]) -> Bool {
  every typed: Text {
    every name: Text {
      matching.gives_away(typed, name, features) == any word in shared {
        word.stem == words.stem(typed) and word.letters.bytes == letters_in(name)
      }
    }
  }
}

pub fn find(features: [Feature]) -> List<SharedWord> {
  claim are_all_in(result, features)

  names = names_of(features)
  found = names.flat_map(name => shared_words_of(name, names))
  prove every shared: SharedWord {
    found.has(shared) == any one in names { is_shared_word_of(shared, one, names) }
  }

  prove every typed: Text {
    every name: Text {
      matching.gives_away(typed, name, features) == any word in found {
        word.stem == words.stem(typed) and word.letters.bytes == letters_in(name)
      }
    }
  } by {
    found_words_decide(found, names, features, typed, name)
  }

  found
}

fn names_of(features: [Feature]) -> List<Spelling> {
  claim are_names_of(result, features)

  features.flat_map(feature => {
    feature.history.filter_map(naming => {
      text = try naming.name
      Spelling { feature_id: feature.id, text, letters: words.spell(text) }
    })
  })
}

fn is_shared(name: Spelling, names: [Spelling]) -> Bool {
  names.any(other => other.letters == name.letters and other.feature_id != name.feature_id)
}

fn shared_words_of(name: Spelling, names: [Spelling]) -> List<SharedWord> {
  claim every shared: SharedWord { result.has(shared) == is_shared_word_of(shared, name, names) }

  if not is_shared(name, names) { return [] }

  others = names.filter(other => other.letters != name.letters)
  taken = others.flat_map(other => words.whole_words_of(other.text))
  own = words.whole_words_of(name.text).filter(word => not taken.has(word))
  prove every word: Text { own.has(word) == is_own_word(word, name, names) }
  own.map(word => SharedWord { stem: words.stem(word), letters: name.letters })
}
