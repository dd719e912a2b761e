import ../manual/feature { Feature, named }
import ../sprig/sprig { handbook }
import ./helpers {
  hits_of, ids_of, index_of, marks_in, marks_of, outline, outline_in_sprig, sprig_index,
}
import ./words

test "one match in a heading outranks many in a body, and takes its chapter to the top" {
  lines = [
    "# A", "## once: X", "A fan.", "## often: X", "Fan, fan, fan, fans.",
    "# B", "## body: X", "A fan.", "## heading: Fans", "They spin.", "## neither: X", "No.",
  ]
  expect outline(search(index_of(lines), "fan", :v1)) == ["B: heading body", "A: often once"]
}

test "a section needs every word, unless none has them all" {
  lines = ["# A", "## both: X", "Fan and vent.", "## one: X", "Vent only."]
  expect outline(search(index_of(lines), "how do I vent the fan?", :v1)) == ["A: both"]
  expect not search(index_of(lines), "vent fan", :v1).is_partial()
  expect outline(search(index_of(lines), "vent fan zebra", :v1)) == ["A: both"]
  expect search(index_of(lines), "vent fan zebra", :v1).is_partial()
}

test "a query with no words, or with unknown ones, finds nothing" {
  results = search(sprig_index, each("", " ", "?!", "温室", "zebra", "zebra yak"), :v3)
  expect results.chapters.is_empty() and not results.is_partial()
}

test "a word finds its forms, even where an ending changes its spelling" {
  for (text, id) in [("use phone app", "phone-app"), ("try webhook", "webhooks")] {
    results = search(sprig_index, text, :v5)
    expect (ids_of(results), results.is_partial()) == ([id], false)
  }
}

test "a word doesn't find another that only differs by a silent e" {
  expect outline_in_sprig("notes", :v3) == ["Records and backups: journal"]
  expect outline_in_sprig("fill", :v3) == ["Troubleshooting: stays-dry"]
}

test "a section is found only from when it's added until it's removed" {
  expect outline_in_sprig("webhook", :v3) == []
  expect outline_in_sprig("webhook", :v4) == ["Alerts: webhooks"]
  expect outline_in_sprig("moon", :v3) == ["Light and seasons: moon"]
  expect outline_in_sprig("moon", :v4) == []
}

test "a sentence that a later release adds doesn't match in an earlier one" {
  expect outline_in_sprig("forecast", :v5) == []
  expect outline_in_sprig("forecast", :v6) == ["Watering: rain"]
}

test "the section that explains a setting comes before those that only mention it" {
  expected: List<Text> = [
    "Watering: dry-beds",
    "Troubleshooting: stays-dry",
    "Getting started: settings-file",
  ]
  expect outline_in_sprig("dryLevel", :v6) == expected
  expect outline_in_sprig("watering.start_below", :v1)[0] == "Watering: dry-beds"
}

test "a name can be mixed with other words, or only partly typed" {
  expect outline_in_sprig("dryLevel cucumbers", :v5)
    == ["Watering: dry-beds", "Troubleshooting: stays-dry", "Getting started: settings-file"]
  expect search(sprig_index, "dryLevel cucumbers", :v5).full_size() == 1
  expect outline_in_sprig("holiday", :v5) == ["Watering: away", "Alerts: push"]
}

test "a name's sections are added to those that a release has in other words, and displace none" {
  fan = Feature { id: "fan", kind: :setting, history: [named(:v1, "blower")] }
  lines = ["# A", "## trees: X", "Oak.", "[2-] Elm.", "## fan: X", `Set {fan}.`]
  results = search(index_of(lines, [fan]), "oak elm blower", :v1)
  expect outline(results) == ["A: fan trees"] and results.sizes() == [2, 2, 2, 2, 2, 2]
  expect results.better_releases == [:v2, :v3, :v4, :v5, :v6]
}

test "a name that's only ignored words still lists its sections, as partial matches" {
  to_do = Feature { id: "list", kind: :feature, history: [named(:v1, "To do")] }
  lines = ["# A", "## list: X", `Open {list}.`, "## trees: X", "Oak."]
  results = search(index_of(lines, [to_do]), "oak to do", :v1)
  expect outline(results) == ["A: trees list"] and results.full_size() == 1
}

test "a known identifier means just its feature, but its words with spaces are searched for too" {
  expect outline_in_sprig("ventTemp", :v5)[0] == "Heat and air: vents"
  expect outline_in_sprig("vent temp", :v5)[0] == "Heat and air: vents frost"
}

test "when two features have had a name, the one that has it now comes first" {
  expect outline_in_sprig("sprig reset", :v2)[0] == "Troubleshooting: restarting erasing"
  expect outline_in_sprig("sprig reset", :v6) == ["Troubleshooting: erasing restarting"]
}

// The proof says that every section with the name is found. This adds that there always is one.
test "each of Sprig's names, in each release, leads to its name there, highlighted" {
  for feature in handbook.features {
    for typed in feature.history.filter_map(naming => naming.name) {
      // Where two features have had a name, they share the first two places.
      bearers = if typed == "sprig reset" { 2 } else { 1 }
      for release in Release.all {
        name = feature.name_in(release) else continue
        best = search(sprig_index, typed, release).chapters[0].hits[..bearers]
        expect best.any(
          hit => hit.section.id == feature.home and marks_in(hit.excerpt?.pieces else []).has(name)
        )
      }
    }
  }
}

test "so does each name in lower case with spaces, or run together in a question" {
  release = Release.all[each(0..6)]
  for feature in handbook.features {
    name = feature.name_in(release) else continue
    for parts in feature.history.filter_map(naming => words.split(try naming.name)) {
      for typed in [parts.join(" "), "What is {parts.join("").upper_ascii()} for?"] {
        home =
          hits_of(search(sprig_index, typed, release)).filter(hit => hit.section.id == feature.home)
        expect (typed, home.flat_map(marks_of).has(name)) == (typed, true)
      }
    }
  }
}

test "only a whole word of a name stands for it, and not an ignored one" {
  history = [named(:v1, "Link to Wi-Fi bridge"), named(:v2, "Relay")]
  lines = ["# A", "## relay: X", `Start the {relay}.`, "## other: X", "Start here."]
  index = index_of(lines, [Feature { id: "relay", kind: :feature, history }])
  expect outline(search(index, each("bridge start", "wifi start", "start link bridge"), :v2))
    == ["A: relay"]
  expect search(index, each("bridges start", "bri start", "to start"), :v2).notes.is_empty()
}

test "a named chapter takes the place of partial matches" {
  expect outline_in_sprig(each("Records and backups", "record backup"), :v3)
    == ["Records and backups: history exporting backups upgrading journal"]
}

test "a hyphenated word in a title can be typed whole or in parts" {
  lines = ["# Wi-Fi setup", "## radio: X", "# Winter fire setup", "## stove: X"]
  expect outline(search(index_of(lines), each("wifi set", "Wi-Fi setup"), :v1))
    == ["Wi-Fi setup: radio"]
  expect search(index_of(lines), "wi fi setup", :v1).size() == 2
}

test "a part of a hyphenated word doesn't find a section that has the whole only in other releases" {
  lines = ["# A", "## mounting: X", "[1] A north wall.", "[2-] A north-facing wall."]
  expect search(index_of(lines), "north-facing", :v1).sizes() == [0, 1, 1, 1, 1, 1]
  expect outline(search(index_of(lines), each("north facing", "north-facing wall"), :v1))
    == ["A: mounting"]
}

test "other chapters' sections need every word, even in a release that lacks the named chapter" {
  lines = ["# Roof vents", "[2-] ## motors: X", "# B", "## snow: The roof", "[2-] Shut the vents."]
  expect search(index_of(lines), "roof vents", :v1).sizes() == [0, 2, 2, 2, 2, 2]
}

test "a part of a name means its feature in just the releases where no section has all the words" {
  history = [named(:v1, "coldFrameLid"), named(:v2, "hatch")]
  lines = ["# A", "## lid: X", `Set {lid}.`, "## cold: Cold", "[3] Frames.", "## frames: Frames"]
  index = index_of(lines, [Feature { id: "lid", kind: :setting, history }])
  expect outline(search(index, "cold fra", :v2)) == ["A: lid"]
  expect outline(search(index, "cold fra", :v3)) == ["A: cold"]
}
