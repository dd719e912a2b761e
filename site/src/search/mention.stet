// Recognizes features in a query, by any name that they've had.
import ../manual/feature { Feature }
import ../manual/section { Span }
import ./letters { is_part_of, letters_in }
import ./matching
import ./shared_words { SharedWord }
import ./words { Word }

part proofs/mention

// `words` says which of the query's words stand for the name.
pub data Place { name: Text, words: Span }

// A feature that the query names, and each place where it does.
pub type Mention { pub readonly feature: Feature, pub readonly places: List<Place> }
  claim not @places.is_empty()
  claim every place in @places { @feature.has_had(place.name) }

pub fn Mention.covers(self, position: Int) -> Bool {
  @places.any(place => place.words.has(position))
}

// The name that the reader meant. In soilDryLevel that's the whole, though dryLevel is a name too.
pub fn Mention.name(self) -> Text {
  longest = @places.max_by(place => place.words.end - place.words.start)
  longest?.name else panic("A mention has at least one place.")
}

// A typed name that more than one feature has had.
pub fn shared_name(mentions: [Mention]) -> Text? {
  claim every one: Feature {
    every other: Feature {
      every name: Text {
        if one != other
            and is_mentioned_as(mentions, one, name)
            and is_mentioned_as(mentions, other, name) {
          result is not none
        }
      }
    }
  }

  names = mentions.flat_map(mention => mention.places.map(place => place.name))
  names.first_where(name => mentions.count(mention => mention.is_by(name)) > 1)
}

fn Mention.is_by(self, name: Str) -> Bool {
  claim result == any place in @places { letters_in(place.name) == letters_in(name) }

  spelled = words.spell(name)
  @places.any(place => words.spell(place.name) == spelled)
}

pub spec fn Mention.is_within(self, size: Int) -> Bool {
  every place in @places { place.words.start < place.words.end <= size }
}

pub spec fn is_mentioned_at(mentions: [Mention], feature: Feature, span: Span) -> Bool {
  any mention in mentions {
    mention.feature == feature and has_place(mention.places, span)
  }
}

pub spec fn is_mentioned_as(mentions: [Mention], feature: Feature, name: Str) -> Bool {
  any mention in mentions {
    mention.feature == feature
      and any place in mention.places { letters_in(place.name) == letters_in(name) }
  }
}

pub spec fn has_place(places: [Place], span: Span) -> Bool {
  any place in places { place.words == span }
}

// Whether these of the typed words have just the letters of the name, wherever they divide them.
pub spec fn spells(typed: [Text], span: Span, name: Str) -> Bool {
  span.start < span.end <= typed.size
    and words.letters_of(typed[span.start..span.end]) == letters_in(name)
}

pub spec fn is_a_name_of(typed: [Text], span: Span, feature: Feature) -> Bool {
  any naming in feature.history { naming.name is some(name) and spells(typed, span, name) }
}

// Whether each word that stands for a name is a part of that name, gives it away, or else is one to
// ignore.
pub spec fn Mention.is_warranted(self, typed: [Word], features: [Feature]) -> Bool {
  features.has(@feature) and every place in @places { place.is_warranted(typed, features) }
}

pub spec fn Place.is_warranted(self, typed: [Word], features: [Feature]) -> Bool {
  opaque

  @words.end <= typed.size and every at in @words.start..@words.end {
    is_part_of(typed[at].text, @name)
      or matching.gives_away(typed[at].text, @name, features)
      or not matching.is_heeded(typed, typed[at])
  }
}

// Finds whole names. Case and separators don't count, so soilDryLevel can be typed as
// "soil dry level" or as "soildrylevel".
pub fn find_whole(typed: [Text], features: [Feature]) -> List<Mention> {
  claim every mention in result {
    features.has(mention.feature)
      and every place in mention.places { spells(typed, place.words, place.name) }
  }

  claim every feature in features {
    every span: Span {
      if not typed.has("") and is_a_name_of(typed, span, feature) {
        is_mentioned_at(result, feature, span)
      }
    }
  }

  var mentions = List<Mention>()
  for feature in features {
    places = places_of(feature, typed)
    if not places.is_empty() { mentions.push(Mention { feature, places }) }
  }

  mentions
}

fn places_of(feature: Feature, typed: [Text]) -> List<Place> {
  claim every place in result {
    feature.has_had(place.name) and spells(typed, place.words, place.name)
  }

  claim every span: Span {
    if not typed.has("") and is_a_name_of(typed, span, feature) { has_place(result, span) }
  }

  var places = List<Place>()
  for naming in feature.history {
    if naming.name is some(name) { places.append(places_of_name(name, typed)) }
  }

  places
}

fn places_of_name(name: Str, typed: [Text]) -> List<Place> {
  claim every place in result { place.name == name and spells(typed, place.words, name) }
  claim every span: Span {
    if not typed.has("") and spells(typed, span, name) { has_place(result, span) }
  }

  parts = words.split(name)
  var places = List<Place>()
  for start in 0..typed.size {
    invariant every span: Span {
      if span.start < start and not typed.has("") and spells(typed, span, name) {
        has_place(places, span)
      }
    }

    if end_of_spelling(parts, typed, start) is some(end) {
      places.push(Place { name, words: Span { start, end } })
    }
  }

  places
}

// Finds where the typed words from `start` on have had just the letters of `parts`.
fn end_of_spelling(parts: [Text], typed: [Text], start: Size) -> Size? {
  require start <= typed.size
  spec wanted = words.letters_of(parts)
  claim if result is some(end) {
    start < end <= typed.size and words.letters_of(typed[start..end]) == wanted
  }

  claim every end in start + 1..=typed.size {
    if not typed.has("") and words.letters_of(typed[start..end]) == wanted { result == end }
  }

  joined = words.run_together(parts)
  var rest: Str = joined
  for at in start..typed.size {
    invariant words.letters_of(typed[start..at]) + rest.bytes == wanted

    prove every end in at + 1..=typed.size {
      if words.letters_of(typed[start..end]) == wanted {
        rest.bytes == typed[at].bytes + words.letters_of(typed[at + 1..end])
          and rest.bytes.starts_with(typed[at].bytes)
      }
    }

    rest = try rest.strip_prefix(typed[at])
    if rest.is_empty() { return at + 1 }
  }

  none
}

// Fewer letters than this would be a part of too many names.
const least_partial_size = 3

// Finds names of which the query is only a part, as "holiday" is of "Holiday mode".
pub fn find_partial(typed: [Word], features: [Feature]) -> List<Mention> {
  claim every mention in result { mention.is_warranted(typed, features) }

  wanted = typed.filter(word => not word.is_ignored())
  if wanted.map(word => word.text).join("").size < least_partial_size { return [] }

  features.filter_map(feature => {
    names = feature.history.filter_map(naming => naming.name)
    name = try names.first_where(name => begins_words_of(wanted, name))
    Mention { feature, places: [Place { name, words: Span { start: 0, end: typed.size } }] }
  })
}

fn begins_words_of(wanted: [Word], name: Str) -> Bool {
  claim if result {
    every word in wanted { is_part_of(word.text, name) }
  }

  typed = wanted.map(word => word.text)
  parts = words.split(name)
  if wanted.any(word => word.role == :unit and not parts.has(word.text)) { return false }

  proof letters.beginnings_are_parts(parts, name)
  prove if letters_in(name).starts_with(words.letters_of(typed)) {
    every word in typed { is_part_of(word, name) }
  } by {
    letters.beginnings_are_parts(typed, name)
  }

  typed.all(word => parts.any(part => part.starts_with(word)))
    or words.run_together(parts).starts_with(words.run_together(typed))
}

// Finds names that have, as a whole word, the typed word at one of these positions.
pub fn find_by_word(typed: [Word], positions: [Size], features: [Feature]) -> List<Mention> {
  claim every mention in result { mention.is_warranted(typed, features) }

  if positions.is_empty() { return [] }

  features.filter_map(feature => {
    var places = List<Place>()
    for name in feature.history.filter_map(naming => naming.name) {
      parts = words.whole_words_of(name)
      for at in positions {
        if parts.has(typed[at].text) {
          places.push(Place { name, words: Span { start: at, end: at + 1 } })
        }
      }
    }

    if places.is_empty() { none } else { Mention { feature, places } }
  })
}

// Finds names with two meanings, by any form of a word that no other name has.
pub fn find_shared(typed: [Word], positions: [Size], features: [Feature]) -> List<Mention> {
  proved require every at in positions { at < typed.size }
  claim every mention in result { mention.is_warranted(typed, features) }
  claim every at in positions {
    every feature in features {
      every name: Text {
        if matching.has_had_like(feature, name)
            and matching.gives_away(typed[at].text, name, features) {
          is_mentioned_as(result, feature, name)
        }
      }
    }
  }

  shared = shared_words.find(features)
  telling = positions.filter(at => shared.any(word => word.stem == words.stem(typed[at].text)))
  prove every at in positions {
    every name: Text {
      if matching.gives_away(typed[at].text, name, features) { telling.has(at) }
    }
  }

  var mentions = List<Mention>()
  for done, feature in features {
    invariant every at in telling {
      every earlier in features[..done] {
        every name: Text {
          if matching.has_had_like(earlier, name)
              and matching.gives_away(typed[at].text, name, features) {
            is_mentioned_as(mentions, earlier, name)
          }
        }
      }
    }

    places = places_given_away(feature, typed, telling, shared, features)
    if not places.is_empty() { mentions.push(Mention { feature, places }) }
  }

  mentions
}

fn places_given_away(
  feature: Feature,
  typed: [Word],
  positions: [Size],
  shared: [SharedWord],
  _features: [Feature],
) -> List<Place> {
  proved require shared_words.are_all_in(shared, _features)
    and every at in positions { at < typed.size }
  claim every place in result {
    feature.has_had(place.name) and place.is_warranted(typed, _features)
  }

  claim every at in positions {
    every name: Text {
      if matching.has_had_like(feature, name)
          and matching.gives_away(typed[at].text, name, _features) {
        any place in result { letters_in(place.name) == letters_in(name) }
      }
    }
  }

  var places = List<Place>()
  for at in positions {
    for naming in feature.history {
      name = naming.name else continue
      if shared.has(SharedWord { stem: words.stem(typed[at].text), letters: words.spell(name) }) {
        places.push(Place { name, words: Span { start: at, end: at + 1 } })
      }
    }
  }

  places
}

pub spec fn has_all_of(mentions: [Mention], others: [Mention]) -> Bool {
  every other in others {
    any mention in mentions {
      mention.feature == other.feature and every place in other.places { mention.places.has(place) }
    }
  }
}

// Gives each feature one mention, and so one note. Its places in `first` come before the others.
pub fn merge(first: [Mention], more: [Mention]) -> List<Mention> {
  claim has_all_of(result, first) and has_all_of(result, more)
  claim every mention in result {
    (any source in first + more { source.feature == mention.feature })
      and every place in mention.places {
        any source in first + more { source.places.has(place) }
      }
  }

  merged = first.map(mention => {
    same = more.filter(other => other.feature == mention.feature)
    Mention { ..mention, places: mention.places + same.flat_map(other => other.places) }
  })

  merged + more.filter(other => not first.any(mention => mention.feature == other.feature))
}
