// Punctuation can cut a letter or two off a word, and those mustn't match every word they begin.
import test_tabs { css, open_tab, role }

with test_tabs

test "the end of a contraction is ignored, with either apostrophe" {
  tab = open_tab("/?release=v3")
  tab.type("Search", each("I've got slugs", "I’ve got slugs"))
  expect tab.texts(css(".hit h3")) == ["Slugs in the case"]
  expect tab.texts(role(:status))
    == ["No section has all of those words. Found 1 section with some of them in Sprig 3.0."]
}

test "a letter after a degree sign begins no word" {
  tab = open_tab("/?release=v3")
  tab.type("Search", "°C")
  expect tab.texts(css(".hit h3")) == ["Opening the roof vents", "Cold snap protection"]
  expect tab.texts(css(".hit mark")) == ["C", "C"]
}

test "any other short word still matches what it begins" {
  tab = open_tab("/?release=v3&q=roof+ve")
  expect tab.texts(css(".hit h3")) == ["Opening the roof vents"]
  expect tab.texts(role(:status)) == ["Found 1 section in Sprig 3.0."]
}

test "an ignored word is searched for only if there's no other" {
  tab = open_tab("/?release=v3&q=what")
  expect tab.texts(css(".hit h3"))
    == ["What Sprig does", "Writing a garden journal", "Cold snap protection"]
  expect tab.count(css(".note")) == 0 and tab.texts(css(".hit mark")).last() == "whatever"
  tab.type("Search", "what slugs")
  expect tab.texts(css(".hit h3")) == ["Slugs in the case"]
  expect tab.texts(role(:status)) == ["Found 1 section in Sprig 3.0."]
}
