// Searching for a chapter's title.
import test_tabs { css, open_tab, role }
import ./helpers { captions }

with test_tabs

test "a chapter's title finds its sections in reading order, collapsed as usual" {
  tab = open_tab("/?release=v3")
  tab.type("Search", each("troubleshooting", "troubleshoot"))
  expect tab.texts(css(".hit h3")) == [
    "Reading the status light",
    "A bed stays dry",
    "A valve keeps dripping",
    "After a power cut",
    "Restarting a stuck controller",
    "Erasing everything",
    "Slugs in the case",
  ]
  expect tab.texts(css("#results mark")) == ["Troubleshooting"]
  expect tab.texts(role(:status)) == ["Found 7 sections in Sprig 3.0."]
  expect tab.count(css(".advice")) == 0
  expect tab.texts(css(".caption")) == captions([7, 7, 7, 7, 7, 7])
  expect tab.texts(css(".excerpt"))[0] == "Steady green means that all is well."
  expect tab.texts(css(".collapsed h3"))
    == ["A valve keeps dripping", "After a power cut", "Slugs in the case"]
}

test "a chapter that's found by its title has just this release's sections, and others follow it" {
  tab = open_tab("/?release=v3&q=getting+started")
  expect tab.texts(css(".hit h3")) == [
    "What Sprig does",
    "Mounting the controller",
    "Joining your network",
    "Editing the settings file",
    "Opening the dashboard",
    "Getting alerts by email",
  ]
  expect tab.texts(css("#results h2")) == ["Getting started", "Alerts"]
  expect tab.texts(css("#results h2 mark")) == ["Getting started"]
  expect tab.texts(css("#elsewhere li > :first-child")).has("Using the phone app")
}

test "sections that only their chapter's title finds come last in it" {
  tab = open_tab("/?release=v3&q=water")
  expect tab.texts(role(:status)) == ["Found 13 sections in Sprig 3.0."]
  expect tab.texts(css("#results h2 mark")) == ["Watering"]
  expect tab.texts(css("#results section:first-of-type h3")).last_items(2)
    == ["Connecting valves and drip lines", "Limiting how long the pump runs"]
}
