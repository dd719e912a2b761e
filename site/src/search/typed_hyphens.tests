// Types hyphens where the manual has none.
import ../manual/feature { Feature, named }
import ../manual/release { Release }
import ./helpers { ids_of, index_of, sprig_index }
import ./search { search }
import ./spelling
import ./words

// The words of Sprig's sections and titles that can be cut in two. The two left out are whole
// names.
fn sprig_words() -> List<Text> {
  all = sprig_index.vocabulary() + sprig_index.titles.flat_map(words.split)
  all.filter(
    word => word.size > 1 and word.to_int() is none and word is not "autopilot" | "pretend"
  )
}

test "any of Sprig's words means the same with a hyphen in it, and gets no spelling" (
  which: u16,
  cut: u8,
  release: Release,
) {
  all = sprig_words()
  word = all[Int(which) % all.size]
  at = 1 + Int(cut) % (word.size - 1)
  typed = "{word[..at]}-{word[at..]}"
  for (text, plain) in [(typed, word), ("bed {typed.upper_ascii()}?", "bed {word}")] {
    expect (text, search(sprig_index, text, release)) == (text, search(sprig_index, plain, release))
    expect spelling.suggest(sprig_index, text) is none
  }
}

test "a word that only a title has gets no spelling when it's typed with a hyphen" {
  index = index_of(["# Seasons and light", "## a: Reasons"])
  expect spelling.suggest(index, "sea-sons") is none
}

test "words stay apart unless just a hyphen parts them, and they spell a word that isn't a number" {
  index = index_of(["## joined: Email 35", "## apart: Each mail, 3 or 5, by post"])
  text = each("e mail", "e - mail", "e--mail", "e.mail", "eMail", "mail-post", "3-5")
  expect ids_of(search(index, text, :v1)) == ["apart"]
  expect spelling.suggest(index, "mail-psot") == "mail-post"
}

test "a word that the manual hyphenates keeps its parts" {
  index = index_of(["## film: Day time-lapse", "## other: Daytime lapse"])
  expect ids_of(search(index, "day-time-lapse", :v1)) == ["film"]
}

test "a name keeps its meaning, though a hyphen could join one of its words to another" {
  fan = Feature { id: "fan", kind: :setting, history: [named(:v1, "ventTemp"), named(:v2, "fan")] }
  index = index_of([`## fan: Set {fan}`, "## other: Prevent a tempest, or a venttemp"], [fan])
  results = search(index, each("pre-ventTemp", "ventTemp-est", "pre-vent-temp-est"), :v2)
  expect ids_of(results)[0] == "fan" and results.notes.size == 1
  expect search(index, "vent-temp", :v2) == search(index, "ventTemp", :v2)
}
