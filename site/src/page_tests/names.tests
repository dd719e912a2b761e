// Searching for a feature's old or future name, whole or in part, and the note that it gets.
import test_tabs { css, open_tab, role }
import ./helpers { captions }

with test_tabs

test "an old name finds today's, with every name between and the reasons for the changes" {
  tab = open_tab("/?release=v5")
  tab.type("Search", "ventTemp")
  expect tab.texts(css(".note p")) == [
    "In 5.0, this setting is called cooling_setpoint",
    "ventTemp is an older name for it, used in 1.0.",
    "Renamed in 5.0. It starts the fans too.",
  ]
  expect tab.texts(css(".lineage li")) == [
    "1.0 ventTemp",
    "2.0–3.0 ventOpenTemp",
    "4.0 vent_setpoint",
    "5.0 cooling_setpoint",
    "6.0 climate.cool_above",
  ]
  expect tab.texts(css(".lineage [aria-current]")) == ["5.0 cooling_setpoint"]
  expect tab.texts(css(".hit h3")) == ["Opening the roof vents", "Editing the settings file"]
  expect tab.texts(css(".hit mark")) == ["cooling_setpoint", "cooling_setpoint"]
}

test "a future name finds the one that an old release uses" {
  tab = open_tab("/?release=v2&q=climate.cool_above")
  expect tab.texts(css(".headline")) == ["In 2.0, this setting is called ventOpenTemp"]
  expect tab.texts(css(".detail")) == ["climate.cool_above is a later name for it, used in 6.0."]
  expect tab.texts(css(".hit mark")) == ["ventOpenTemp", "ventOpenTemp"]
}

test "a setting that hasn't come yet gets a note and no results" {
  tab = open_tab("/?release=v2&q=rain_skip_depth")
  expect tab.texts(css(".headline")) == ["Sprig 2.0 doesn’t have this setting"]
  expect tab.texts(css(".detail"))
    == ["rain_skip_depth is its name in 4.0–5.0. It first appears in 3.0."]
  expect tab.count(css(".hit")) == 0
}

test "a setting that was removed gets a note that says why" {
  tab = open_tab("/?release=v6&q=smsgatewayurl")
  expect tab.texts(css(".note p")) == [
    "Sprig 6.0 doesn’t have this setting",
    "SMSGatewayURL was its name in 1.0–4.0. It was removed after 4.0.",
    "Removed in 5.0. Push notifications took the place of text messages.",
  ]
}

test "a name that came back lists both of its runs" {
  tab = open_tab("/?q=frost+guard")
  expect tab.texts(css(".detail"))
    == ["Frost guard is an older name for it, used in 1.0–2.0 and 5.0–6.0."]
}

test "a word of an old name finds its feature among other words" {
  tab = open_tab("/?release=v5&q=holiday+watering")
  expect tab.texts(css(".hit h3")) == ["Leaving the greenhouse in Autopilot"]
  expect tab.texts(role(:status)) == ["Found 1 section in Sprig 5.0."]
  expect tab.texts(css(".headline")) == ["In 5.0, this feature is called Autopilot"]
  expect tab.texts(css(".detail")) == ["Holiday mode is an older name for it, used in 1.0–2.0."]
  expect tab.texts(css(".hit mark")) == ["Autopilot", "Autopilot", "waters", "water"]
  expect tab.texts(css(".caption")) == captions([1, 1, 1, 1, 1, 1])
}

test "a word of a name counts toward a partial match" {
  tab = open_tab("/?release=v3&q=going+on+holiday")
  expect tab.texts(css(".hit h3")) == ["Leaving the greenhouse in Away mode"]
  expect tab.texts(css(".headline")) == ["In 3.0, this feature is called Away mode"]
  expect tab.texts(role(:status))
    == ["No section has all of those words. Found 1 section with some of them in Sprig 3.0."]
}

test "a word of a later name finds its feature among other words" {
  tab = open_tab("/?release=v2&q=snapshot+settings")
  expect tab.texts(css(".hit h3")) == ["Backing up your settings", "Upgrading to a new release"]
  expect tab.texts(css(".headline")) == ["In 2.0, this command is called sprig save"]
  expect tab.texts(css(".caption")) == captions([1, 2, 2, 2, 2, 2])
}

test "a feature that's typed whole and in part gets one note, about the whole name" {
  tab = open_tab("/?release=v5")
  tab.type("Search", each("holiday Autopilot", "Autopilot holiday"))
  expect tab.texts(css(".detail")) == ["Autopilot is the right name in 5.0–6.0."]
  expect tab.texts(role(:status)) == ["Found 2 sections in Sprig 5.0."]
}

test "a word of a whole name, or of a query that's all one part, stands for no other feature" {
  tab = open_tab("/?release=v2")
  tab.type("Search", each("cooling setpoint", "cooling_setpoint roof", "cool setpoint"))
  expect tab.texts(css(".headline")) == ["In 2.0, this setting is called ventOpenTemp"]
  expect not tab.texts(css(".hit h3")).has("Heating at night")
}

test "the settings file's old name finds its new one" {
  tab = open_tab("/?release=v5&q=sprig.ini")
  expect tab.texts(css(".hit h3")) == ["Editing the settings file"]
  expect tab.texts(role(:status)) == ["Found 1 section in Sprig 5.0."]
  expect tab.texts(css(".hit mark")) == ["sprig.toml"]
  expect tab.texts(css(".note p")) == [
    "In 5.0, this file is called sprig.toml",
    "sprig.ini is an older name for it, used in 1.0–3.0.",
  ]
  expect tab.texts(css(".topic")) == ["Editing the settings file"]
  expect tab.texts(css(".caption")) == captions([1, 1, 1, 1, 1, 1])
}

test "the settings file's new name, or a word of it, finds its old one" {
  tab = open_tab("/?release=v3")
  tab.type("Search", each("sprig.toml", "toml"))
  expect tab.texts(css(".hit h3")) == ["Editing the settings file"]
  expect tab.texts(css(".headline")) == ["In 3.0, this file is called sprig.ini"]
}

test "a setting is found beside one that the release lacks" {
  tab = open_tab("/?release=v5&q=ventTemp+SMSGatewayURL")
  expect tab.texts(css(".hit h3")) == ["Opening the roof vents", "Editing the settings file"]
  expect tab.texts(css(".hit mark")) == ["cooling_setpoint", "cooling_setpoint"]
  expect tab.texts(css(".headline"))
    == ["In 5.0, this setting is called cooling_setpoint", "Sprig 5.0 doesn’t have this setting"]
  expect tab.texts(role(:status))
    == ["No section has all of those words. Found 2 sections with some of them in Sprig 5.0."]
  expect tab.texts(css("#results > p")) == ["More of those words match in 1.0, 2.0, 3.0, 4.0."]
  expect tab.texts(css(".caption")) == captions([3, 3, 3, 3, 2, 2])
  expect tab.texts(css("#elsewhere li > :first-child")) == ["Getting alerts by text message"]
}

test "two names list the sections of both, and those with more of the words come first" {
  tab = open_tab("/?release=v5&q=Autopilot+ventTemp")
  expect tab.texts(css(".hit h3")) == [
    "Opening the roof vents",
    "Editing the settings file",
    "Leaving the greenhouse in Autopilot",
    "Getting push notifications",
  ]
  expect tab.texts(role(:status))
    == ["No section has all of those words. Found 4 sections with some of them in Sprig 5.0."]
  expect tab.count(css("#results > p")) == 0
  expect tab.texts(css(".caption")) == captions([3, 3, 3, 3, 4, 4])
}

test "a line from the settings file finds the section that explains it too" {
  tab = open_tab("/?release=v2")
  tab.type("Search", "cooling_setpoint = 35")
  expect tab.texts(css(".hit h3")) == ["Editing the settings file", "Opening the roof vents"]
  expect tab.texts(role(:status)) == ["Found 2 sections in Sprig 2.0, 1 with all of those words."]
  expect tab.count(css("#results > p")) == 0
  expect tab.texts(css(".caption")) == captions([2, 2, 2, 2, 2, 2])
}

test "the summary counts the sections that have every word" {
  tab = open_tab("/?release=v3&q=moisture_threshold+tomatoes")
  headings = tab.texts(css(".hit h3"))
  expect headings[0] == "Deciding when a bed is dry"
  expect headings[1..].sorted() == ["A bed stays dry", "Editing the settings file"]
  expect tab.texts(role(:status)) == ["Found 3 sections in Sprig 3.0, 1 with all of those words."]
}
