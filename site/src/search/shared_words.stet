// Finds the words that give away a name with two meanings, as "reset" does `sprig reset`.
import ../manual/feature { Feature }
import ./words

// One of a feature's names. Two names are the same if they have the same `letters`.
type Spelling { feature_id: Text, text: Text, letters: Text }

// A word that only the name with these `letters` has, which several features have had.
pub data SharedWord { stem: Text, letters: Text }

pub fn find(features: [Feature]) -> List<SharedWord> {
  names = names_of(features)
  var found = List<SharedWord>()
  for name in names {
    if not names.any(
      other => other.letters == name.letters and other.feature_id != name.feature_id
    ) {
      continue
    }

    others = names.filter(other => other.letters != name.letters)
    taken = others.flat_map(other => words.whole_words_of(other.text))
    for word in words.whole_words_of(name.text) {
      if not taken.has(word) {
        found.push(SharedWord { stem: words.stem(word), letters: name.letters })
      }
    }
  }

  found
}

fn names_of(features: [Feature]) -> List<Spelling> {
  var names = List<Spelling>()
  for feature in features {
    for naming in feature.history {
      text = naming.name else continue
      names.push(Spelling { feature_id: feature.id, text, letters: words.spell(text) })
    }
  }

  names
}
