// Compares the search with a slow and plain one, which has no index and reads every section.
import ../manual/release { Release }
import ../manual/section { Wording }
import ../sprig/sprig { handbook }
import ./index { Index }
import ./search
import ./words

// None of these is a word of a feature's name, since the model knows nothing of names.
type Typed = valve | probes | bed | phone | minute | heater | sun | wireless | tomato | password

fn is_form_of(word: Str, typed: Str) -> Bool {
  word.starts_with(typed) or words.stem(word) == words.stem(typed)
}

fn has_word(wording: Wording, typed: Str) -> Bool {
  text = "{wording.heading.text} {wording.body.map(block => block.text).join(" ")}"
  words.split(text).any(word => is_form_of(word, typed))
}

test "any two words find just the sections that have both, and each hit shows one of them" {
  sprig_index = Index(handbook)
  release = Release.all[each(0..6)]
  for first in Typed.all {
    for second in Typed.all {
      results = search.search(sprig_index, "{first.name} {second.name}", release)
      hits = results.chapters.flat_map(chapter => chapter.hits)
      expected = handbook.sections.filter(section => {
        section.wording_in(release) is some(wording)
          and has_word(wording, first.name)
          and has_word(wording, second.name)
      })

      if results.is_partial {
        expect expected.is_empty()
      } else {
        expect hits.map(hit => hit.section.id).sorted()
          == expected.map(section => section.id).sorted()
      }

      for hit in hits {
        marks = (hit.heading + (hit.excerpt?.pieces else [])).filter(piece => piece.style.is_match)
        expect not marks.is_empty()
        for mark in marks {
          expect [first, second].any(typed => is_form_of(mark.text.lower_ascii(), typed.name))
        }
      }
    }
  }
}
