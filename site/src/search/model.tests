// Compares the search with a slow and plain one, which has no index and reads every section.
import ../manual/feature { Feature }
import ../manual/release { Release }
import ../manual/section { Section, Wording }
import ../sprig/sprig { handbook }
import ./helpers { hits_of, ids_of }
import ./index { Index }
import ./query { Query }
import ./search
import ./words

// None of these is a word of a feature's name. Those have a test of their own.
type Typed = valve | probes | bed | phone | minute | heater | sun | wireless | tomato | password

fn is_form_of(word: Str, typed: Str) -> Bool {
  word.starts_with(typed) or words.stem(word) == words.stem(typed)
}

fn text_of(wording: Wording) -> Text {
  "{wording.heading.text} {wording.body.map(block => block.text).join(" ")}"
}

fn has_word(wording: Wording, typed: Str) -> Bool {
  words.split(text_of(wording)).any(word => is_form_of(word, typed))
}

test "any two words find just the sections that have both, and each hit shows one of them" {
  sprig_index = Index(handbook)
  release = Release.all[each(0..6)]
  for first in Typed.all {
    for second in Typed.all {
      results = search.search(sprig_index, "{first.name} {second.name}", release)
      hits = results.chapters.flat_map(chapter => chapter.hits)
      expected = handbook.sections.filter(section => {
        section.wording_in(release) is some(wording)
          and has_word(wording, first.name)
          and has_word(wording, second.name)
      })

      if results.is_partial {
        expect expected.is_empty()
      } else {
        expect hits.map(hit => hit.section.id).sorted()
          == expected.map(section => section.id).sorted()
      }

      for hit in hits {
        marks = (hit.heading + (hit.excerpt?.pieces else [])).filter(piece => piece.style.is_match)
        expect not marks.is_empty()
        for mark in marks {
          expect [first, second].any(typed => is_form_of(mark.text.lower_ascii(), typed.name))
        }
      }
    }
  }
}

// A name of one word is left out, since typing that is typing a whole name.
fn words_of(feature: Feature) -> List<Text> {
  names = feature.history.filter_map(naming => naming.name).map(name => words.split(name))
  names.filter(parts => parts.size > 1).flatten()
}

fn sections_with(typed: Str, release: Release) -> List<Section> {
  handbook.sections.filter(
    section => section.wording_in(release) is some(wording) and has_word(wording, typed)
  )
}

fn features_meant_by(typed: Str, release: Release) -> List<Feature> {
  if not sections_with(typed, release).is_empty() { return [] }
  handbook.features.filter(feature => words_of(feature).has(typed))
}

fn names_in(section: Section, features: [Feature], release: Release) -> List<Text> {
  wording = section.wording_in(release) else return []
  var names = List<Text>()
  for feature in features {
    if feature.name_in(release) is some(name) and text_of(wording).contains(name) {
      names.push(name)
    }
  }

  names
}

fn sections_found_by(typed: Str, release: Release) -> List<Section> {
  meant = features_meant_by(typed, release)
  if meant.is_empty() { return sections_with(typed, release) }
  handbook.sections.filter(section => not names_in(section, meant, release).is_empty())
}

fn has_both(typed: Str, other: Str, release: Release) -> Bool {
  sections_found_by(typed, release)
    .any(section => section.wording_in(release) is some(wording) and has_word(wording, other))
}

// A word from the section that explains the feature, which isn't a part of any name.
fn word_near(feature: Feature) -> Text {
  home = handbook.find_section(feature.home) else panic("Each feature has a home.")
  taken = handbook.features.flat_map(words_of)
  words.split(text_of(home.editions[0].wording)).last_where(
    word => not words.is_filler(word) and not taken.any(part => part.starts_with(word))
  ) else panic("Each section has an ordinary word.")
}

test "each word of each name, beside another word, finds its features if it finds nothing else" {
  set_time_limit(120s)
  sprig_index = Index(handbook)
  release = Release.all[each(0..6)]
  for feature in handbook.features {
    other = word_near(feature)
    candidates = sections_with(other, release)
    for typed in Set.of(words_of(feature).filter(word => not words.is_filler(word))) {
      text = "{typed} {other}"
      meant = features_meant_by(typed, release)
      found = sections_found_by(typed, release)
      both = found.filter(section => candidates.has(section))
      is_partial = both.is_empty() and not Release.all.any(one => has_both(typed, other, one))
      expected = if is_partial { found + candidates } else { both }

      results = search.search(sprig_index, text, release)
      expect (text, ids_of(results).sorted())
        == (text, expected.map(section => section.id).sorted())
      expect results.notes.map(note => note.feature.id) == meant.map(one => one.id)
      expect results.is_partial == is_partial
      asked = Query(sprig_index, text)
      for hit in hits_of(results) {
        expect asked.highlights(hit.section, release).names == names_in(hit.section, meant, release)
      }
    }
  }
}
