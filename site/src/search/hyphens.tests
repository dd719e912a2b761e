// Draws a hyphenated word and a way to type it, and searches a manual full of near misses.
import ../manual/release { Release }
import ./helpers { hits_of, ids_of, index_of, marks_of }
import ./index { Index }
import ./search { search }
import ./spelling

// "to" and "a" are ignored words, and "set" begins "setting".
type Part = set | setting | up | to | a | x
type Parts = List<Part> where 2 <= it.size <= 4

// Only "whole" has the word, and only from 3.0 on.
fn manual_around(parts: [Text]) -> Index {
  lines = [
    "## whole: One",
    "Plain words.",
    "[3-] Press (“{parts.join("-").upper_ascii()}”), never {parts[0]}.",
    "## apart: Nine",
    "Plain {parts.join(" ")}, {parts.join(" - ")}, {parts.join("--")}, {parts.join("_")}.",
    "## longer: Eleven",
    "Plain {parts.join("-")}-like, non-{parts.join("-")}, {parts.join("")}ish.",
  ]
  index_of(lines)
}

// Each bit of `hyphens` keeps a hyphen, and each bit of `capitals` makes a capital.
fn typing_of(parts: [Text], hyphens: u8, capitals: u32) -> Text {
  var plain = "", typed = ""
  for at, part in parts {
    plain.add(if at > 0 and (hyphens >> at) % 2 == 1 { "-{part}" } else { part })
  }

  for at in 0..plain.size {
    letter = plain[at..at + 1]
    typed.add(if (capitals >> at) % 2 == 1 { letter.upper_ascii() } else { letter })
  }

  typed
}

test "a hyphenated word means only itself, however it's typed" (
  drawn: Parts,
  hyphens: u8,
  capitals: u32,
  release: Release,
) {
  parts: List<Text> = drawn.map(part => part.name)
  index = manual_around(parts)
  word = typing_of(parts, hyphens, capitals)
  for text in [word, "plain {word}?", "{word}, plain"] {
    results = search(index, text, release)
    early = if text == word { 0 } else { 1 }
    expect results.sizes() == [early, early, 1, 1, 1, 1]
    expect spelling.suggest(index, text) is none
    if not release.is_before(:v3) {
      expect ids_of(results) == ["whole"] and not results.is_partial()
    } else if text == word {
      expect ids_of(results) == [] and not results.is_partial()
    } else {
      // Before 3.0, it's only the other word that finds the section.
      expect ids_of(results) == ["whole"] and results.is_partial()
      expect hits_of(results).flat_map(marks_of) == ["Plain"]
    }
  }

  expect hits_of(search(index, word, :v3)).flat_map(marks_of)
    == parts.map(part => part.upper_ascii())
}

test "a hyphenated word's parts find it alone, or with spaces between them" (drawn: Parts) {
  parts: List<Text> = drawn.map(part => part.name)
  index = manual_around(parts)
  for text in parts + [parts.join(" ")] {
    expect ids_of(search(index, text, :v3)).sorted() == ["apart", "longer", "whole"]
  }
}
