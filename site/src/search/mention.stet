// Recognizes features in a query, by any name that they've had.
import ../manual/feature { Feature }
import ../manual/section { Span }
import ./words

// `words` says which of the query's words stand for the name.
pub data Place { name: Text, words: Span }

// A feature that the query names, and each place where it does.
pub type Mention { pub readonly feature: Feature, pub readonly places: List<Place> }
  claim not @places.is_empty()
  claim every place in @places { @feature.has_had(place.name) }

pub fn Mention.covers(self, position: Int) -> Bool {
  @places.any(place => place.words.has(position))
}

// The name that the reader meant. In soilDryLevel that's the whole, though dryLevel is a name too.
pub fn Mention.name(self) -> Text {
  longest = @places.max_by(place => place.words.end - place.words.start)
  longest?.name else panic("A mention has at least one place.")
}

pub spec fn Mention.is_within(self, size: Int) -> Bool {
  every place in @places { place.words.start < place.words.end <= size }
}

pub spec fn is_mentioned_throughout(mentions: [Mention], feature: Feature, size: Int) -> Bool {
  any mention in mentions {
    mention.feature == feature and has_whole(mention.places, size)
  }
}

pub spec fn has_whole(places: [Place], size: Int) -> Bool {
  any place in places { place.words.start == 0 and place.words.end == size }
}

// Whether `typed` has just the letters of `parts`, wherever it divides them.
spec fn spells(typed: [Text], parts: [Text]) -> Bool {
  words.letters_of(typed) == words.letters_of(parts) and every word in typed { word.size > 0 }
}

pub spec fn is_a_name_of(typed: [Text], feature: Feature) -> Bool {
  any naming in feature.history {
    naming.name is some(name) and spells(typed, words.split(name))
  }
}

// Finds whole names. Case and separators don't count, so soilDryLevel can be typed as
// "soil dry level" or as "soildrylevel".
pub fn find_whole(typed: [Text], features: [Feature]) -> List<Mention> {
  claim every mention in result { mention.is_within(typed.size) }
  claim every feature in features {
    if typed.size > 0 and is_a_name_of(typed, feature) {
      is_mentioned_throughout(result, feature, typed.size)
    }
  }

  var mentions = List<Mention>()
  for feature in features {
    places = places_of(feature, typed)
    if not places.is_empty() { mentions.push(Mention { feature, places }) }
  }

  mentions
}

fn places_of(feature: Feature, typed: [Text]) -> List<Place> {
  claim if typed.size > 0 and is_a_name_of(typed, feature) { has_whole(result, typed.size) }

  var places = List<Place>()
  for naming in feature.history {
    if naming.name is some(name) { places.append(places_of_name(name, typed)) }
  }

  places
}

fn places_of_name(name: Str, typed: [Text]) -> List<Place> {
  claim if typed.size > 0 and spells(typed, words.split(name)) { has_whole(result, typed.size) }

  parts = words.split(name)
  var places = List<Place>()
  for start in 0..typed.size {
    invariant if start > 0 and spells(typed, parts) { has_whole(places, typed.size) }

    if words_spelling(parts, typed[start..]) is some(size) {
      places.push(Place { name, words: Span { start, end: start + size } })
    }
  }

  places
}

// Returns how many words at the start of `typed` have just the letters of `parts`.
fn words_spelling(parts: [Text], typed: [Text]) -> Size? {
  claim if typed.size > 0 and spells(typed, parts) { result == typed.size }

  letters = parts.join("")
  var rest: Str = letters
  for at, word in typed {
    invariant if spells(typed, parts) { rest.bytes == words.letters_of(typed[at..]) }
    invariant at == 0 or not rest.is_empty()

    prove if spells(typed, parts) {
      rest.bytes[..word.size] == word.bytes and rest.bytes.starts_with(word.bytes)
    }

    rest = try rest.strip_prefix(word)
    if rest.is_empty() { return at + 1 }
  }

  none
}

// Fewer letters than this would be a part of too many names.
const least_partial_size = 3

// Finds names of which the query is only a part, as "holiday" is of "Holiday mode".
pub fn find_partial(typed: [Text], features: [Feature]) -> List<Mention> {
  wanted = typed.filter(word => not words.is_filler(word))
  if wanted.join("").size < least_partial_size { return [] }

  features.filter_map(feature => {
    names = feature.history.filter_map(naming => naming.name)
    name = try names.first_where(name => begins_words_of(wanted, name))
    Mention { feature, places: [Place { name, words: Span { start: 0, end: typed.size } }] }
  })
}

fn begins_words_of(typed: [Text], name: Str) -> Bool {
  parts = words.split(name)
  typed.all(word => parts.any(part => part.starts_with(word)))
    or parts.join("").starts_with(typed.join(""))
}

// Finds names that have, as a whole word, the typed word at one of these positions.
pub fn find_by_word(typed: [Text], positions: [Size], features: [Feature]) -> List<Mention> {
  if positions.is_empty() { return [] }

  features.filter_map(feature => {
    var places = List<Place>()
    for name in feature.history.filter_map(naming => naming.name) {
      parts = words.split(name) + words.find_hyphenated(name).map(word => word.text)
      for at in positions {
        if parts.has(typed[at]) {
          places.push(Place { name, words: Span { start: at, end: at + 1 } })
        }
      }
    }

    if places.is_empty() { none } else { Mention { feature, places } }
  })
}

// Gives each feature one mention, and so one note. Its whole names come before any guesses.
pub fn merge(whole: [Mention], guesses: [Mention]) -> List<Mention> {
  claim every feature: Feature {
    every size: Int {
      if is_mentioned_throughout(whole, feature, size) {
        is_mentioned_throughout(result, feature, size)
      }
    }
  }

  merged = whole.map(mention => {
    same = guesses.filter(guess => guess.feature == mention.feature)
    Mention { ..mention, places: mention.places + same.flat_map(guess => guess.places) }
  })

  merged + guesses.filter(guess => not whole.any(mention => mention.feature == guess.feature))
}
