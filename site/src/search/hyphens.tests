// Hyphens that the manual writes, as in Wi-Fi, and those that only the reader types, as in e-mail.
import ../manual/feature { Feature, named }
import ../manual/release { Release }
import ./helpers { hits_of, ids_of, index_of, marks_of, outline, sprig_index }
import ./index { Index }
import ./search { search }
import ./spelling
import ./words

// The first two tests draw a hyphenated word, and search a manual full of near misses.

// "to" and "a" are ignored words, and "set" begins "setting".
type Part = set | setting | up | to | a | x
type Parts = List<Part> where 2 <= it.size <= 4

// Only "whole" has the word, and only from 3.0 on.
fn manual_around(parts: [Text]) -> Index {
  lines = [
    "## whole: One",
    "Plain words.",
    "[3-] Press (“{parts.join("-").upper_ascii()}”), never {parts[0]}.",
    "## apart: Nine",
    "Plain {parts.join(" ")}, {parts.join(" - ")}, {parts.join("--")}, {parts.join("_")}.",
    "## longer: Eleven",
    "Plain {parts.join("-")}-like, non-{parts.join("-")}, {parts.join("")}ish.",
  ]
  index_of(lines)
}

// Each bit of `hyphens` keeps a hyphen, and each bit of `capitals` makes a capital.
fn typing_of(parts: [Text], hyphens: u8, capitals: u32) -> Text {
  var plain = "", typed = ""
  for at, part in parts {
    plain.add(if at > 0 and (hyphens >> at) % 2 == 1 { "-{part}" } else { part })
  }

  for at in 0..plain.size {
    letter = plain[at..at + 1]
    typed.add(if (capitals >> at) % 2 == 1 { letter.upper_ascii() } else { letter })
  }

  typed
}

test "a hyphenated word means only itself, however it's typed" (
  drawn: Parts,
  hyphens: u8,
  capitals: u32,
  release: Release,
) {
  parts: List<Text> = drawn.map(part => part.name)
  index = manual_around(parts)
  word = typing_of(parts, hyphens, capitals)
  for text in [word, "plain {word}?", "{word}, plain"] {
    results = search(index, text, release)
    early = if text == word { 0 } else { 1 }
    expect results.sizes() == [early, early, 1, 1, 1, 1]
    expect spelling.suggest(index, text) is none
    if not release.is_before(:v3) {
      expect ids_of(results) == ["whole"] and not results.is_partial()
    } else if text == word {
      expect ids_of(results) == [] and not results.is_partial()
    } else {
      // Before 3.0, it's only the other word that finds the section.
      expect ids_of(results) == ["whole"] and results.is_partial()
      expect hits_of(results).flat_map(marks_of) == ["Plain"]
    }
  }

  expect hits_of(search(index, word, :v3)).flat_map(marks_of)
    == parts.map(part => part.upper_ascii())
}

test "a hyphenated word's parts find it alone, or with spaces between them" (drawn: Parts) {
  parts: List<Text> = drawn.map(part => part.name)
  index = manual_around(parts)
  for text in parts + [parts.join(" ")] {
    expect ids_of(search(index, text, :v3)).sorted() == ["apart", "longer", "whole"]
  }
}

test "a part of a hyphenated word doesn't find a section that has the whole only in other releases" {
  lines = ["# A", "## mounting: X", "[1] A north wall.", "[2-] A north-facing wall."]
  expect search(index_of(lines), "north-facing", :v1).sizes() == [0, 1, 1, 1, 1, 1]
  expect outline(search(index_of(lines), each("north facing", "north-facing wall"), :v1))
    == ["A: mounting"]
}

// The rest type hyphens where the manual has none.

// The words of Sprig's sections and titles that can be cut in two. The two left out are whole
// names.
fn sprig_words() -> List<Text> {
  all = sprig_index.vocabulary() + sprig_index.titles.flat_map(words.split)
  all.filter(
    word => word.size > 1 and word.to_int() is none and word is not "autopilot" | "pretend"
  )
}

test "any of Sprig's words means the same with a hyphen in it, and gets no spelling" (
  which: u16,
  cut: u8,
  release: Release,
) {
  all = sprig_words()
  word = all[Int(which) % all.size]
  at = 1 + Int(cut) % (word.size - 1)
  typed = "{word[..at]}-{word[at..]}"
  for (text, plain) in [(typed, word), ("bed {typed.upper_ascii()}?", "bed {word}")] {
    expect (text, search(sprig_index, text, release)) == (text, search(sprig_index, plain, release))
    expect spelling.suggest(sprig_index, text) is none
  }
}

test "a word that only a title has gets no spelling when it's typed with a hyphen" {
  index = index_of(["# Seasons and light", "## a: Reasons"])
  expect spelling.suggest(index, "sea-sons") is none
}

test "words stay apart unless just a hyphen parts them, and they spell a word that isn't a number" {
  index = index_of(["## joined: Email 35", "## apart: Each mail, 3 or 5, by post"])
  text = each("e mail", "e - mail", "e--mail", "e.mail", "eMail", "mail-post", "3-5")
  expect ids_of(search(index, text, :v1)) == ["apart"]
  expect spelling.suggest(index, "mail-psot") == "mail-post"
}

test "a word that the manual hyphenates keeps its parts" {
  index = index_of(["## film: Day time-lapse", "## other: Daytime lapse"])
  expect ids_of(search(index, "day-time-lapse", :v1)) == ["film"]
}

test "a name keeps its meaning, though a hyphen could join one of its words to another" {
  fan = Feature { id: "fan", kind: :setting, history: [named(:v1, "ventTemp"), named(:v2, "fan")] }
  index = index_of([`## fan: Set {fan}`, "## other: Prevent a tempest, or a venttemp"], [fan])
  results = search(index, each("pre-ventTemp", "ventTemp-est", "pre-vent-temp-est"), :v2)
  expect ids_of(results)[0] == "fan" and results.notes.size == 1
  expect search(index, "vent-temp", :v2) == search(index, "ventTemp", :v2)
}
