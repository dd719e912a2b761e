// A whole name lists its sections, whatever else is typed.
import test_tabs { css, open_tab, role }

with test_tabs

fn captions(counts: [Int]) -> List<Text> { counts.map(count => "{count} found") }

test "a setting is found beside one that the release lacks" {
  tab = open_tab("/?release=v5&q=ventTemp+SMSGatewayURL")
  expect tab.texts(css(".hit h3")) == ["Opening the roof vents", "Editing the settings file"]
  expect tab.texts(css(".hit mark")) == ["cooling_setpoint", "cooling_setpoint"]
  expect tab.texts(css(".headline"))
    == ["In 5.0, this setting is called cooling_setpoint", "Sprig 5.0 doesn’t have this setting"]
  expect tab.texts(role(:status))
    == ["No section has all of those words. Found 2 sections with some of them in Sprig 5.0."]
  expect tab.texts(css("#results > p")) == ["More of those words match in 1.0, 2.0, 3.0, 4.0."]
  expect tab.texts(css(".caption")) == captions([3, 3, 3, 3, 2, 2])
  expect tab.texts(css("#elsewhere li > :first-child")) == ["Getting alerts by text message"]
}

test "two names list the sections of both, and those with more of the words come first" {
  tab = open_tab("/?release=v5&q=Autopilot+ventTemp")
  expect tab.texts(css(".hit h3")) == [
    "Opening the roof vents",
    "Editing the settings file",
    "Leaving the greenhouse in Autopilot",
    "Getting push notifications",
  ]
  expect tab.texts(role(:status))
    == ["No section has all of those words. Found 4 sections with some of them in Sprig 5.0."]
  expect tab.count(css("#results > p")) == 0
  expect tab.texts(css(".caption")) == captions([3, 3, 3, 3, 4, 4])
}

test "a line from the settings file finds the section that explains it too" {
  tab = open_tab("/?release=v2")
  tab.type("Search", "cooling_setpoint = 35")
  expect tab.texts(css(".hit h3")) == ["Editing the settings file", "Opening the roof vents"]
  expect tab.texts(role(:status)) == ["Found 2 sections in Sprig 2.0, 1 with all of those words."]
  expect tab.count(css("#results > p")) == 0
  expect tab.texts(css(".caption")) == captions([2, 2, 2, 2, 2, 2])
}

test "the summary counts the sections that have every word" {
  tab = open_tab("/?release=v3&q=moisture_threshold+tomatoes")
  headings = tab.texts(css(".hit h3"))
  expect headings[0] == "Deciding when a bed is dry"
  expect headings[1..].sorted() == ["A bed stays dry", "Editing the settings file"]
  expect tab.texts(role(:status)) == ["Found 3 sections in Sprig 3.0, 1 with all of those words."]
}
