// The results: excerpts, collapsed sections, suggestions and advice.
import test_tabs { css, open_tab, role }

with test_tabs

test "typing gives highlighted excerpts, grouped by chapter, with headings first" {
  tab = open_tab("/")
  tab.type("Search", "tank")
  expect tab.texts(role(:status)) == ["Found 2 sections in Sprig 3.0."]
  expect tab.texts(css("#results h2")) == ["Watering", "Sensors"]
  expect tab.texts(css(".hit h3")) == ["Drawing from a water tank", "Adding wireless sensors"]
  expect tab.texts(css(".excerpt"))[1]
    == "Run sprig pair and press the button on the sensor within a minute. Glass hardly weakens the signal, but a full water tank blocks it completely."
  expect tab.texts(css(".hit mark")) == ["tank", "tank", "tank", "tank"]
}

test "Clear empties the field and goes back to it" {
  tab = open_tab("/?q=tank")
  tab.click("Clear")
  expect tab.value("Search") == "" and tab.is_focused("Search") and tab.count(css(".hit")) == 0
}

test "a section that never changed is collapsed, unless it's the best match" {
  tab = open_tab("/?q=leaf+button")
  expect tab.texts(css(".hit:not(.collapsed) h3")).sorted()
    == ["A bed stays dry", "Joining your network"]
  expect tab.texts(css(".collapsed h3")) == ["Watering by hand"]
  expect tab.texts(css(".tag")) == ["Wording of 3.0–4.0", "Never changed", "Wording of 3.0"]
  expect tab.count(css(".excerpt")) == 2
  tab.type("Search", "slugs")
  expect tab.texts(css(".tag")) == ["Never changed"] and tab.count(css(".excerpt")) == 1
}

test "a collapsed section opens and closes, and the switch starts them all over" {
  tab = open_tab("/?q=leaf+button")
  for (control, excerpts) in [
    ("Never changed: Watering by hand", 3),
    ("Never changed: Watering by hand", 2),
    ("Collapse unchanged", 3),
    ("Collapse unchanged", 2),
  ] {
    tab.click(control)
    expect tab.count(css(".excerpt")) == excerpts
  }
}

test "the best result is open, though it was closed in an earlier search" {
  tab = open_tab("/?q=leaf+button")
  for _ in 0..2 { tab.click("Never changed: Watering by hand") }

  tab.type("Search", "leaf button hand")
  expect tab.texts(css(".hit h3")) == ["Watering by hand"] and tab.count(css(".excerpt")) == 1
}

test "a section starts over whenever it becomes the best result, or stops being that" {
  set_time_limit(120s)
  tab = open_tab("/")
  button = "Never changed: Watering by hand"
  for clicks in [1, 2, 0] {
    for (text, is_best) in [("leaf button hand", true), ("leaf button", false)] {
      tab.type("Search", text)
      expect tab.attribute(button, "aria-expanded") == "{is_best}"
      for _ in 0..clicks { tab.click(button) }
    }
  }
}

test "a misspelled name gets a suggestion, which can be taken" {
  tab = open_tab("/?q=moisture_treshold")
  tab.click("moisture_threshold")
  expect tab.texts(css(".headline")) == ["In 3.0, this setting is called soilDryLevel"]
  expect tab.count(css(".advice")) == 0
}

test "with no results, the page says whether another release has any" {
  tab = open_tab("/?q=webhook")
  expect tab.texts(css(".advice")) == ["There are matches only in 4.0, 5.0, 6.0."]
  tab.click("Look in the 4.0 manual")
  expect tab.texts(role(:status)) == ["Found 1 section in Sprig 4.0."]
  tab.back()
  expect tab.is_checked("3.0 Cedar")
  tab.type("Search", each("zebra", "???", "温室"))
  expect tab.texts(css(".advice"))
    == ["Nor does anything in the other releases. Try another word, or the name of a setting."]
}

test "an excerpt has an ellipsis at just the end that was cut" {
  tab = open_tab("/?release=v4&q=clay")
  expect tab.has_text(css(".cut-after"), "Clay and") and tab.count(css(".cut-before")) == 0
  tab.type("Search", "path")
  expect tab.has_text(css(".cut-before"), "down the path.") and tab.count(css(".cut-after")) == 0
}
