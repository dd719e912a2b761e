// Searching for a feature by any of its names, whole or in part.
import ../manual/feature { Feature, named }
import ../manual/release { Release }
import ../manual/section { Section }
import ../sprig/sprig { handbook }
import ./helpers {
  hits_of, ids_of, index_of, marks_in, marks_of, outline, outline_in_sprig, sprig_index, text_of,
}
import ./query { Query }
import ./search { search }
import ./spelling
import ./words

test "a name can be mixed with other words, or only partly typed" {
  expect outline_in_sprig("dryLevel cucumbers", :v5)
    == ["Watering: dry-beds", "Troubleshooting: stays-dry", "Getting started: settings-file"]
  expect search(sprig_index, "dryLevel cucumbers", :v5).full_size() == 1
  expect outline_in_sprig("holiday", :v5) == ["Watering: away", "Alerts: push"]
}

test "a name's sections are added to those that a release has in other words, and displace none" {
  fan = Feature { id: "fan", kind: :setting, history: [named(:v1, "blower")] }
  lines = ["# A", "## trees: X", "Oak.", "[2-] Elm.", "## fan: X", `Set {fan}.`]
  results = search(index_of(lines, [fan]), "oak elm blower", :v1)
  expect outline(results) == ["A: fan trees"] and results.sizes() == [2, 2, 2, 2, 2, 2]
  expect results.better_releases == [:v2, :v3, :v4, :v5, :v6]
}

test "a name that's only ignored words still lists its sections, as partial matches" {
  to_do = Feature { id: "list", kind: :feature, history: [named(:v1, "To do")] }
  lines = ["# A", "## list: X", `Open {list}.`, "## trees: X", "Oak."]
  results = search(index_of(lines, [to_do]), "oak to do", :v1)
  expect outline(results) == ["A: trees list"] and results.full_size() == 1
}

test "a known identifier means just its feature, but its words with spaces are searched for too" {
  expect outline_in_sprig("ventTemp", :v5)[0] == "Heat and air: vents"
  expect outline_in_sprig("vent temp", :v5)[0] == "Heat and air: vents frost"
}

// The proof says that every section with the name is found. This adds that there always is one.
test "each of Sprig's names, in each release, leads to its name there, highlighted" {
  for feature in handbook.features {
    for typed in feature.history.filter_map(naming => naming.name) {
      // Where two features have had a name, they share the first two places.
      bearers = if typed == "sprig reset" { 2 } else { 1 }
      for release in Release.all {
        name = feature.name_in(release) else continue
        best = search(sprig_index, typed, release).chapters[0].hits[..bearers]
        expect best.any(
          hit => hit.section.id == feature.home and marks_in(hit.excerpt?.pieces else []).has(name)
        )
      }
    }
  }
}

test "so does each name in lower case with spaces, or run together in a question" {
  release = Release.all[each(0..6)]
  for feature in handbook.features {
    name = feature.name_in(release) else continue
    for parts in feature.history.filter_map(naming => words.split(try naming.name)) {
      for typed in [parts.join(" "), "What is {parts.join("").upper_ascii()} for?"] {
        home =
          hits_of(search(sprig_index, typed, release)).filter(hit => hit.section.id == feature.home)
        expect (typed, home.flat_map(marks_of).has(name)) == (typed, true)
      }
    }
  }
}

test "only a whole word of a name stands for it, and not an ignored one" {
  history = [named(:v1, "Link to Wi-Fi bridge"), named(:v2, "Relay")]
  lines = ["# A", "## relay: X", `Start the {relay}.`, "## other: X", "Start here."]
  index = index_of(lines, [Feature { id: "relay", kind: :feature, history }])
  expect outline(search(index, each("bridge start", "wifi start", "start link bridge"), :v2))
    == ["A: relay"]
  expect search(index, each("bridges start", "bri start", "to start"), :v2).notes.is_empty()
}

test "a part of a name means its feature in just the releases where no section has all the words" {
  history = [named(:v1, "coldFrameLid"), named(:v2, "hatch")]
  lines = ["# A", "## lid: X", `Set {lid}.`, "## cold: Cold", "[3] Frames.", "## frames: Frames"]
  index = index_of(lines, [Feature { id: "lid", kind: :setting, history }])
  expect outline(search(index, "cold fra", :v2)) == ["A: lid"]
  expect outline(search(index, "cold fra", :v3)) == ["A: cold"]
}

test "a name is recognized whatever is typed around it" (
  before: Text,
  after: Text,
  release: Release,
) {
  text = "{before} ventTemp {after}"
  expect search(sprig_index, text, release).notes.any(note => note.feature.id == "vent")
  expect (spelling.suggest(sprig_index, text) else text).contains(" ventTemp ")
}

// The claim on names needs them set apart, and a hyphen doesn't do that.
test "no word of the manual hides a name, though a hyphen would make that word of its start or end" {
  set_time_limit(120s)
  vocabulary = sprig_index.vocabulary()
  for feature in handbook.features {
    for name in feature.history.filter_map(naming => naming.name) {
      parts = words.split(name)
      (first, last) = (parts[0], parts[parts.size - 1])
      before = vocabulary.filter_map(word => "{try word.strip_suffix(first)}-{name}")
      after = vocabulary.filter_map(word => "{name}-{try word.strip_prefix(last)}")
      for text in before + after {
        expect (text, Query(sprig_index, text).typed_whole.has(feature)) == (text, true)
      }
    }
  }
}

// The rest draws two of Sprig's names and a word, and reads every section to see what they should
// find.

// None of these begins a word of a name, or matches a chapter's title.
type Word = tomato | password | phone | zebra

// A name of the feature, in the form that means nothing else.
data Typed { feature: Feature, text: Text, size: Int }

fn typed_of(number: u8) -> Typed {
  features = handbook.features.filter(feature => feature.is_code() and feature.kind != :command)
  feature = features[Int(number) % features.size]
  names = feature.history.filter_map(naming => naming.name)
  text = names[Int(number) / features.size % names.size]
  Typed { feature, text, size: words.split(text).count(word => not words.is_filler(word)) }
}

fn Typed.is_in(self, section: Section, release: Release) -> Bool {
  wording = section.wording_in(release) else return false
  @feature.name_in(release) is some(name) and text_of(wording).contains(name)
}

fn count_words(names: [Typed], word: Word, section: Section, release: Release) -> Int {
  wording = section.wording_in(release) else return 0
  has_word = words.split(text_of(wording)).any(other => other.starts_with(word.name))
  names.filter(name => name.is_in(section, release)).sum(name => name.size)
    + if has_word { 1 } else { 0 }
}

test "each name's sections are listed, and are ranked and counted by the words that they have" (
  first: u8,
  second: u8,
  word: Word,
  release: Release,
) {
  names = [typed_of(first), typed_of(second)]
  results = search(sprig_index, "{names[0].text} {word.name} {names[1].text}", release)
  for section in handbook.sections {
    if names.any(name => name.is_in(section, release)) { expect ids_of(results).has(section.id) }
  }

  counts = results.chapters.map(
    chapter => chapter.hits.map(hit => -count_words(names, word, hit.section, release))
  )
  expect counts.all(chapter => chapter == chapter.sorted())
  expect counts.map(chapter => chapter[0]) == counts.map(chapter => chapter[0]).sorted()
  expect results.full_size()
    == counts.flatten().count(count => -count == names.sum(name => name.size) + 1)
}
