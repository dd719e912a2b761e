// What the page says about names that have changed.
import test_tabs { css, open_tab, role }

with test_tabs

test "an old name finds today's, with every name between and the reasons for the changes" {
  tab = open_tab("/?release=v5")
  tab.type("Search", "ventTemp")
  expect tab.texts(css(".note p")) == [
    "In 5.0, this setting is called cooling_setpoint",
    "ventTemp is an older name for it, used in 1.0.",
    "Renamed in 5.0. It starts the fans too.",
  ]
  expect tab.texts(css(".lineage li")) == [
    "1.0 ventTemp",
    "2.0–3.0 ventOpenTemp",
    "4.0 vent_setpoint",
    "5.0 cooling_setpoint",
    "6.0 climate.cool_above",
  ]
  expect tab.texts(css(".lineage [aria-current]")) == ["5.0 cooling_setpoint"]
  expect tab.texts(css(".hit h3")) == ["Opening the roof vents", "Editing the settings file"]
  expect tab.texts(css(".hit mark")) == ["cooling_setpoint", "cooling_setpoint"]
}

test "a future name finds the one that an old release uses" {
  tab = open_tab("/?release=v2&q=climate.cool_above")
  expect tab.texts(css(".headline")) == ["In 2.0, this setting is called ventOpenTemp"]
  expect tab.texts(css(".detail")) == ["climate.cool_above is a later name for it, used in 6.0."]
  expect tab.texts(css(".hit mark")) == ["ventOpenTemp", "ventOpenTemp"]
}

test "a setting that hasn't come yet gets a note and no results" {
  tab = open_tab("/?release=v2&q=rain_skip_depth")
  expect tab.texts(css(".headline")) == ["Sprig 2.0 doesn’t have this setting"]
  expect tab.texts(css(".detail"))
    == ["rain_skip_depth is its name in 4.0–5.0. It first appears in 3.0."]
  expect tab.count(css(".hit")) == 0
}

test "a setting that was removed gets a note that says why" {
  tab = open_tab("/?release=v6&q=smsgatewayurl")
  expect tab.texts(css(".note p")) == [
    "Sprig 6.0 doesn’t have this setting",
    "SMSGatewayURL was its name in 1.0–4.0. It was removed after 4.0.",
    "Removed in 5.0. Push notifications took the place of text messages.",
  ]
}

test "a name that passed to another command gets a note for each meaning" {
  tab = open_tab("/?release=v6&q=sprig+reset")
  expect tab.texts(css(".alert"))
    == ["Take care: “sprig reset” means different things in different releases."]
  expect tab.texts(css(".topic")) == ["Erasing everything", "Restarting a stuck controller"]
  expect tab.texts(css(".headline")) == [
    "In 6.0, this command is called sprig reset",
    "In 6.0, this command is called sprig restart",
  ]
}

test "that name gets its warning beside another name of one of its commands" {
  tab = open_tab("/?release=v3")
  tab.type("Search", each("sprig wipe or sprig reset", "sprig reset or sprig restart"))
  expect tab.texts(css(".alert"))
    == ["Take care: “sprig reset” means different things in different releases."]
}

test "a name that came back lists both of its runs" {
  tab = open_tab("/?q=frost+guard")
  expect tab.texts(css(".detail"))
    == ["Frost guard is an older name for it, used in 1.0–2.0 and 5.0–6.0."]
}

test "a word of an old name finds its feature among other words" {
  tab = open_tab("/?release=v5&q=holiday+watering")
  expect tab.texts(css(".hit h3")) == ["Leaving the greenhouse in Autopilot"]
  expect tab.texts(role(:status)) == ["Found 1 section in Sprig 5.0."]
  expect tab.texts(css(".headline")) == ["In 5.0, this feature is called Autopilot"]
  expect tab.texts(css(".detail")) == ["Holiday mode is an older name for it, used in 1.0–2.0."]
  expect tab.texts(css(".hit mark")) == ["Autopilot", "Autopilot", "waters", "water"]
  expect tab.texts(css(".caption")) == List.filled(6, "1 found")
}

test "a word of a name counts toward a partial match" {
  tab = open_tab("/?release=v3&q=going+on+holiday")
  expect tab.texts(css(".hit h3")) == ["Leaving the greenhouse in Away mode"]
  expect tab.texts(css(".headline")) == ["In 3.0, this feature is called Away mode"]
  expect tab.texts(role(:status))
    == ["No section has all of those words. Found 1 section with some of them in Sprig 3.0."]
}

test "a word of a later name finds its feature among other words" {
  tab = open_tab("/?release=v2&q=snapshot+settings")
  expect tab.texts(css(".hit h3")) == ["Backing up your settings", "Upgrading to a new release"]
  expect tab.texts(css(".headline")) == ["In 2.0, this command is called sprig save"]
  expect tab.texts(css(".caption")) == [1, 2, 2, 2, 2, 2].map(count => "{count} found")
}

test "a feature that's typed whole and in part gets one note, about the whole name" {
  tab = open_tab("/?release=v5")
  tab.type("Search", each("holiday Autopilot", "Autopilot holiday"))
  expect tab.texts(css(".detail")) == ["Autopilot is the right name in 5.0–6.0."]
  expect tab.texts(role(:status)) == ["Found 2 sections in Sprig 5.0."]
}

test "a word of a whole name, or of a query that's all one part, stands for no other feature" {
  tab = open_tab("/?release=v2")
  tab.type("Search", each("cooling setpoint", "cooling_setpoint roof", "cool setpoint"))
  expect tab.texts(css(".headline")) == ["In 2.0, this setting is called ventOpenTemp"]
  expect not tab.texts(css(".hit h3")).has("Heating at night")
}

test "the settings file's old name finds its new one" {
  tab = open_tab("/?release=v5&q=sprig.ini")
  expect tab.texts(css(".hit h3")) == ["Editing the settings file"]
  expect tab.texts(role(:status)) == ["Found 1 section in Sprig 5.0."]
  expect tab.texts(css(".hit mark")) == ["sprig.toml"]
  expect tab.texts(css(".note p")) == [
    "In 5.0, this file is called sprig.toml",
    "sprig.ini is an older name for it, used in 1.0–3.0.",
  ]
  expect tab.texts(css(".topic")) == ["Editing the settings file"]
  expect tab.texts(css(".caption")) == List.filled(6, "1 found")
}

test "the settings file's new name, or a word of it, finds its old one" {
  tab = open_tab("/?release=v3")
  tab.type("Search", each("sprig.toml", "toml"))
  expect tab.texts(css(".hit h3")) == ["Editing the settings file"]
  expect tab.texts(css(".headline")) == ["In 3.0, this file is called sprig.ini"]
}

test "in a release where that name means neither command, each note gives the command's own" {
  tab = open_tab("/?release=v4&q=sprig+reset")
  expect tab.texts(css(".alert"))
    == ["Take care: “sprig reset” means different things in different releases."]
  expect tab.texts(css(".hit h3")) == ["Restarting a stuck controller", "Erasing everything"]
  expect tab.texts(css(".headline code")) == ["sprig restart", "sprig wipe"]
  expect tab.texts(css(".detail")) == [
    "sprig reset is an older name for it, used in 1.0–3.0.",
    "sprig reset is a later name for it, used in 5.0–6.0.",
  ]
}
