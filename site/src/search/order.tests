// Each rule of the order by itself. In a made-up manual, the section that should win comes last, so
// it would lose a tie.
import ../manual/feature { Feature, named }
import ./helpers { ids_of, index_of, outline, outline_in_sprig }
import ./search { search }

fn order_of(text: Str, lines: [Str], features: List<Feature> = []) -> List<Text> {
  ids_of(search(index_of(lines, features), text, :v2))
}

fn renamed(id: Str, from: Str, to: Str) -> Feature {
  Feature { id, kind: :setting, home: id, history: [named(:v1, from), named(:v2, to)] }
}

test "a feature that was named outranks its words in a heading" {
  lines = ["## words: Fan speed", "## name: X", `Set {fan}.`]
  expect order_of("fan speed", lines, [renamed("fan", "fanSpeed", "airflow")]) == ["name", "words"]
}

test "each further word in a heading outranks any number in a body" {
  lines = ["## one: Fans", "Fan vent. ".repeat(20), "## both: Fans and vents"]
  expect order_of("fan vent", lines) == ["both", "one"]
}

test "a whole word outranks one that's only begun" {
  lines = ["## begun: X", "Ventilation.", "## whole: X", "Vents."]
  expect order_of("vent", lines) == ["whole", "begun"]
}

test "a rare word outranks a common one" {
  lines = ["## common: X", "Fan fan tank.", "## other: X", "Fan.", "## rare: X", "Fan tank tank."]
  expect order_of("fan tank", lines) == ["rare", "common"]
}

test "each repeat of a word counts for less" {
  lines = ["## lopsided: X", "Fan fan fan tank.", "## even: X", "Fan fan tank tank."]
  expect order_of("fan tank", lines) == ["even", "lopsided"]
}

test "of two features that have had a name, the one that has it now wins, even with fewer matches" {
  features = [renamed("old", "reset", "restart"), renamed("new", "wipe", "reset")]
  lines = ["## old: X", `Run {old}, which resets and resets.`, "## new: X", `Run {new}.`]
  expect order_of("reset", lines, features) == ["new", "old"]
}

test "sections that tie stay in reading order" {
  expect order_of("fan", ["## b: Fans", "## c: Fans", "## a: Fans"]) == ["b", "c", "a"]
}

test "one match in a heading outranks many in a body, and takes its chapter to the top" {
  lines = [
    "# A", "## once: X", "A fan.", "## often: X", "Fan, fan, fan, fans.",
    "# B", "## body: X", "A fan.", "## heading: Fans", "They spin.", "## neither: X", "No.",
  ]
  expect outline(search(index_of(lines), "fan", :v1)) == ["B: heading body", "A: often once"]
}

test "the section that explains a setting comes before those that only mention it" {
  expected: List<Text> = [
    "Watering: dry-beds",
    "Troubleshooting: stays-dry",
    "Getting started: settings-file",
  ]
  expect outline_in_sprig("dryLevel", :v6) == expected
  expect outline_in_sprig("watering.start_below", :v1)[0] == "Watering: dry-beds"
}

test "when two features have had a name, the one that has it now comes first" {
  expect outline_in_sprig("sprig reset", :v2)[0] == "Troubleshooting: restarting erasing"
  expect outline_in_sprig("sprig reset", :v6) == ["Troubleshooting: erasing restarting"]
}
