// Searching for words that no section of the chosen release has all of.
import test_tabs { css, open_tab, role }
import ./helpers { captions }

with test_tabs

fn one_partial_match(number: Str) -> List<Text> {
  ["No section has all of those words. Found 1 section with some of them in Sprig {number}."]
}

test "the sections that other releases find are partial matches in one that has them all" {
  tab = open_tab("/?release=v3")
  tab.type("Search", "frost protection")
  expect tab.texts(css(".hit h3")) == ["Cold snap protection", "Getting alerts by email"]
  expect tab.texts(css(".hit mark")) == ["protection", "protection", "protection"]
  expect tab.texts(role(:status))
    == ["No section has all of those words. Found 2 sections with some of them in Sprig 3.0."]
  expect tab.texts(css("#results > p")) == ["More of those words match in 1.0, 2.0, 5.0, 6.0."]
  expect tab.count(css("#elsewhere li")) == 0
  expect tab.texts(css(".caption")) == captions([2, 2, 2, 2, 2, 2])

  tab.click("2.0 Birch")
  expect tab.texts(css(".hit h3")) == ["Frost guard", "Getting alerts by email"]
  expect tab.texts(role(:status)) == ["Found 2 sections in Sprig 2.0."]
  expect tab.count(css("#results > p")) == 0
}

test "the words of two names of a setting find its section in every release" {
  tab = open_tab("/?release=v3&q=sample+rate")
  expect tab.texts(css(".hit h3")) == ["Choosing how often to measure"]
  expect tab.texts(role(:status)) == one_partial_match("3.0")
  expect tab.texts(css("#results > p")) == ["More of those words match in 1.0, 2.0."]
  expect tab.texts(css(".caption")) == captions([1, 1, 1, 1, 1, 1])
}

test "a release that lacks the section still counts none" {
  tab = open_tab("/?release=v5&q=low+reservoir")
  expect tab.texts(css(".hit h3")) == ["Drawing from a water tank"]
  expect tab.texts(role(:status)) == one_partial_match("5.0")
  expect tab.texts(css("#results > p")) == ["More of those words match in 2.0, 3.0, 4.0."]
  expect tab.texts(css(".caption")) == captions([0, 1, 1, 1, 1, 1])
}

test "a word of an old name that the release has in other senses gets no note" {
  tab = open_tab("/?release=v5&q=away+watering")
  expect tab.texts(css(".hit h3")) == ["Leaving the greenhouse in Autopilot"]
  expect tab.texts(role(:status)) == one_partial_match("5.0")
  expect tab.texts(css("#results > p")) == ["More of those words match in 3.0, 4.0."]
  expect tab.count(css(".note")) == 0
}

test "a sentence that a later release adds isn't quoted, and finds nothing by itself" {
  tab = open_tab("/?release=v5&q=rain+forecast")
  expect tab.texts(css(".hit h3")) == ["Skipping outdoor beds after rain"]
  expect tab.texts(role(:status)) == one_partial_match("5.0")
  expect tab.texts(css(".excerpt")) == [
    "With a rain gauge attached, Sprig leaves outdoor beds alone for a day once the rainfall passes rain_skip_depth, in millimeters. Beds under glass are watered as usual.",
  ]
  expect tab.texts(css("#results > p")) == ["More of those words match in 6.0."]
  expect tab.texts(css(".caption")) == captions([0, 0, 1, 1, 1, 1])

  tab.type("Search", "forecast")
  expect tab.texts(role(:status)) == ["Nothing in the 5.0 manual matches."]
  expect tab.texts(css("#results > p")) == ["There are matches only in 6.0."]
  expect tab.is_visible("Look in the 6.0 manual")
}

test "the advice and the list of other releases lead to the nearest partial match" {
  tab = open_tab("/?release=v2&q=rain+forecast")
  expect tab.texts(css("#results > p")) == ["There are matches only in 3.0, 4.0, 5.0, 6.0."]
  expect tab.is_visible("Look in the 3.0 manual")
  expect tab.texts(css("#elsewhere li > *"))
    == ["Skipping outdoor beds after rain", "Arrives in 3.0"]
  tab.click("Skipping outdoor beds after rain")
  expect tab.texts(css("dialog .alert"))
    == ["This is the manual for 3.0. Yours, 2.0, doesn’t have this section."]
}

test "a misspelled word still gets its suggestion" {
  tab = open_tab("/?release=v5&q=rain+forecast+wether")
  expect tab.texts(css(".hit h3")) == ["Skipping outdoor beds after rain"]
  expect tab.texts(css("#results > p"))
    == ["More of those words match in 6.0.", "Did you mean rain forecast weather?"]
}

test "nothing matches if the release lacks one of the sections that the others find" {
  tab = open_tab("/?release=v3&q=phone+app")
  expect tab.texts(role(:status)) == ["Nothing in the 3.0 manual matches."]
  expect tab.texts(css("#results > p")) == ["There are matches only in 5.0, 6.0."]
  expect tab.texts(css(".caption")) == captions([0, 0, 0, 0, 4, 4])
}

test "a name without spaces still means only its feature, so it takes other words to match" {
  tab = open_tab("/?release=v1&q=--dry-run")
  expect tab.texts(role(:status)) == ["Nothing in the 1.0 manual matches."]
  expect tab.texts(css(".headline")) == ["Sprig 1.0 doesn’t have this flag"]

  tab.type("Search", "sprig upgrade --dry-run")
  expect tab.texts(css(".hit h3")) == ["Upgrading to a new release"]
  expect tab.texts(role(:status)) == one_partial_match("1.0")
  expect tab.texts(css(".headline")) == ["Sprig 1.0 doesn’t have this flag"]
}

test "the page says when it found only some of the words" {
  tab = open_tab("/?q=slugs+zebra")
  expect tab.texts(role(:status))
    == ["No section has all of those words. Found 1 section with some of them in Sprig 3.0."]
}
