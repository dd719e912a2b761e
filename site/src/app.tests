import test_tabs { css, open_tab, role }

with test_tabs

test "typing gives highlighted excerpts, grouped by chapter, with headings first" {
  tab = open_tab("/")
  tab.type("Search", "tank")
  expect tab.texts(role(:status)) == ["Found 2 sections in Sprig 3.0."]
  expect tab.texts(css("#results h2")) == ["Watering", "Sensors"]
  expect tab.texts(css(".hit h3")) == ["Drawing from a water tank", "Adding wireless sensors"]
  expect tab.texts(css(".excerpt"))[1]
    == "Run sprig pair and press the button on the sensor within a minute. Glass hardly weakens the signal, but a full water tank blocks it completely."
  expect tab.texts(css(".hit mark")) == ["tank", "tank", "tank", "tank"]
}

test "picking another release answers the same query for that one" {
  tab = open_tab("/?q=tank")
  tab.click("1.0 Alder")
  expect tab.texts(role(:status)) == ["Nothing in the 1.0 manual matches."]
  expect tab.count(css(".hit")) == 0
  tab.click("5.0 Elder")
  expect tab.texts(css(".excerpt code")) == ["reservoir_reserve", "sprig adopt"]
}

test "the query and the release survive a reload" {
  tab = open_tab("/")
  tab.click("2.0 Birch")
  tab.type("Search", "vents & fans?")
  tab.reload()
  expect tab.value("Search") == "vents & fans?" and tab.is_checked("2.0 Birch")
}

test "the page says when it found only some of the words" {
  tab = open_tab("/?q=slugs+zebra")
  expect tab.texts(role(:status))
    == ["No section has all of those words. Found 1 section with some of them in Sprig 3.0."]
}

test "Clear empties the field and goes back to it" {
  tab = open_tab("/?q=tank")
  tab.click("Clear")
  expect tab.value("Search") == "" and tab.is_focused("Search") and tab.count(css(".hit")) == 0
}
