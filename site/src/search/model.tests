// Compares the search with a slow and plain one, which has no index and reads every section.
import ../manual/feature { Feature }
import ../manual/release { Release }
import ../manual/section { Section, Wording }
import ../sprig/sprig { handbook }
import ./helpers { hits_of, ids_of, marks_of, sprig_index, text_of }
import ./query { Query }
import ./search
import ./words

// None of these is a word of a feature's name. Those have a test of their own.
type Typed = valve | probes | bed | phone | minute | heater | sun | wireless | tomato | password

fn is_form_of(word: Str, typed: Str) -> Bool {
  word.starts_with(typed) or words.stem(word) == words.stem(typed)
}

fn has_word(wording: Wording, typed: Str) -> Bool {
  words.split(text_of(wording)).any(word => is_form_of(word, typed))
}

// The ids of the sections that one word finds, in each release.
type Finds = List<List<Text>>

fn finds_of(typed: Str) -> Finds {
  Release.all.map(release => sections_found_by(typed, release).map(section => section.id))
}

data Answer { ids: List<Text>, is_partial: Bool }

// What two words should find together, in no particular order.
fn answer_to(first: Finds, second: Finds, release: Release) -> Answer {
  at = Int(release)
  both = Release.all.map(one => first[Int(one)].filter(id => second[Int(one)].has(id)))
  if not both[at].is_empty() { return Answer { ids: both[at], is_partial: false } }

  either = first[at] + second[at]
  elsewhere = both.flatten()
  if elsewhere.is_empty() {
    return Answer { ids: either, is_partial: not either.is_empty() }
  }

  lacks_one =
    handbook.sections.any(section => elsewhere.has(section.id) and not section.exists_in(release))
  ids = either.filter(id => elsewhere.has(id) and not lacks_one)
  Answer { ids, is_partial: not ids.is_empty() }
}

test "any two words find the sections that have both, or else one, and each hit shows one" {
  release = Release.all[each(0..6)]
  finds = Typed.all.map(typed => finds_of(typed.name))
  for first in Typed.all {
    for second in Typed.all {
      results = search.search(sprig_index, "{first.name} {second.name}", release)
      expected = answer_to(finds[Int(first)], finds[Int(second)], release)
      expect ids_of(results).sorted() == expected.ids.sorted()
      expect results.is_partial() == expected.is_partial

      for hit in hits_of(results) {
        marks = marks_of(hit)
        expect not marks.is_empty()
        for mark in marks {
          expect [first, second].any(typed => is_form_of(mark.lower_ascii(), typed.name))
        }
      }
    }
  }
}

// A name of one word is left out, since typing that is typing a whole name.
fn words_of(feature: Feature) -> List<Text> {
  names = feature.history.filter_map(naming => naming.name).map(name => words.split(name))
  names.filter(parts => parts.size > 1).flatten()
}

fn sections_with(typed: Str, release: Release) -> List<Section> {
  handbook.sections.filter(
    section => section.wording_in(release) is some(wording) and has_word(wording, typed)
  )
}

// "reset" is the one word that only a name with two meanings has.
fn features_meant_by(typed: Str, release: Release) -> List<Feature> {
  if typed != "reset" and not sections_with(typed, release).is_empty() { return [] }
  handbook.features.filter(feature => words_of(feature).has(typed))
}

fn names_in(section: Section, features: [Feature], release: Release) -> List<Text> {
  wording = section.wording_in(release) else return []
  var names = List<Text>()
  for feature in features {
    if feature.name_in(release) is some(name) and text_of(wording).contains(name) {
      names.push(name)
    }
  }

  names
}

fn sections_found_by(typed: Str, release: Release) -> List<Section> {
  meant = features_meant_by(typed, release)
  written = sections_with(typed, release).map(section => section.id)
  handbook.sections.filter(
    section => written.has(section.id) or not names_in(section, meant, release).is_empty()
  )
}

// A word from the section that explains the feature, which isn't a part of any name.
fn word_near(feature: Feature) -> Text {
  home = handbook.find_section(feature.home) else panic("Each feature has a home.")
  taken = handbook.features.flat_map(words_of)
  words.split(text_of(home.editions[0].wording)).last_where(
    word => not words.is_filler(word) and not taken.any(part => part.starts_with(word))
  ) else panic("Each section has an ordinary word.")
}

test "each word of each name, beside another word, finds its features if it finds nothing else" {
  set_time_limit(120s)
  for feature in handbook.features {
    other = word_near(feature)
    candidates = finds_of(other)
    for typed in Set.of(words_of(feature).filter(word => not words.is_filler(word))) {
      text = "{typed} {other}"
      found = finds_of(typed)
      asked = Query(sprig_index, text)
      for release in Release.all {
        meant = features_meant_by(typed, release)
        expected = answer_to(found, candidates, release)

        results = search.search(sprig_index, text, release)
        expect (text, release, ids_of(results).sorted()) == (text, release, expected.ids.sorted())
        noted = meant.sorted_by(one => not words.split(one.name_in(release) else "").has(typed))
        expect results.notes.map(note => note.feature.id) == noted.map(one => one.id)
        expect results.is_partial() == expected.is_partial
        for hit in hits_of(results) {
          expect asked.highlights(hit.section, release).names
            == names_in(hit.section, meant, release)
        }
      }
    }
  }
}
