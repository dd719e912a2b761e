// The page before anything is typed.
import test_tabs { css, open_tab }

with test_tabs

test "the contents are those of the chosen release, and say what it added and changed" {
  tab = open_tab("/?release=v1")
  expect tab.count(css("#contents h2")) == 8 and tab.count(css("#contents .badge")) == 0
  tab.click("3.0 Cedar")
  expect tab.texts(css("li:has(.success) a"))
    == ["Skipping outdoor beds after rain", "Writing a garden journal"]

  light = css("#contents section:nth-child(4) > ul > li > *")
  expect tab.texts(light) == ["Running grow lamps", "Changed", "Sowing by the Moon calendar"]
  tab.click("4.0 Damson")
  expect tab.texts(light) == ["Running grow lamps", "Drawing the shade cloth", "New"]
}

test "the contents collapse the sections that never changed" {
  tab = open_tab("/")
  expect not tab.is_visible("Slugs in the case")
  tab.click("4 more that never changed")
  tab.click("Slugs in the case")
  expect tab.texts(css("#section-text h2")) == ["Slugs in the case"]
}

test "an example fills in the search" {
  tab = open_tab("/")
  tab.click("Search for cooling_setpoint")
  expect tab.value("Search") == "cooling_setpoint" and tab.count(css(".lineage li")) == 5
  tab.back()
  expect tab.value("Search") == "" and tab.is_visible("Try a search")
}

test "the table of names follows each feature across the releases, and searches for any of them" {
  tab = open_tab("/")
  tab.click("Every name in every release")
  expect tab.count(css("tbody tr:has(button)")) == 28
  expect tab.texts(css("td"))[12..18]
    == ["–", "–", "rainSkipMm", "rain_skip_depth", "rain_skip_depth", "watering.skip_after_rain"]
  expect tab.texts(css(".fresh"))[..4]
    == ["dryLevel", "soilDryLevel", "moisture_threshold", "watering.start_below"]
  tab.click("5.0 Elder")
  expect tab.texts(css("td.chosen-release"))[0] == "moisture_threshold"
  tab.click("rainSkipMm")
  expect tab.texts(css(".headline")) == ["In 5.0, this setting is called rain_skip_depth"]
}

test "a link in the contents opens the chosen release's wording" {
  tab = open_tab("/?release=v4")
  tab.click("Opening the roof vents")
  expect tab.texts(css("#section-text p code")) == ["vent_setpoint"]
}
