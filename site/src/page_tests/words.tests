// What typed words match: those with hyphens, apostrophes or degree signs, and ignored ones.
import test_tabs { css, open_tab, role }
import ./helpers { captions }

with test_tabs

test "Wi-Fi finds just the section that has it, with or without its hyphen" {
  tab = open_tab("/?release=v3")
  tab.type("Search", each("Wi-Fi", "WiFi", "wifi"))
  expect tab.texts(css(".hit h3")) == ["Joining your network"]
  expect tab.texts(css(".hit mark")) == ["Wi", "Fi"]
  expect tab.texts(css(".caption")) == captions([0, 0, 1, 1, 1, 1])
  tab.click("Joining your network")
  expect tab.texts(css("#section-text mark")) == ["Wi", "Fi"]
}

test "a release without Wi-Fi finds nothing, and lists the section for other releases" {
  tab = open_tab("/?release=v1&q=Wi-Fi")
  expect tab.texts(role(:status)) == ["Nothing in the 1.0 manual matches."]
  expect tab.texts(css("#elsewhere li > :first-child")) == ["Joining your network"]
}

test "a hyphenated word is one word among others" {
  tab = open_tab("/?release=v5")
  tab.type("Search", each("wifi password", "WiFiPassword", "wi-fi-password"))
  expect tab.texts(css(".hit h3")) == ["Joining your network"]
  expect tab.texts(role(:status)) == ["Found 1 section in Sprig 5.0."]
}

test "another hyphenated word is found without its hyphen too" {
  tab = open_tab("/?release=v6&q=timelapse")
  expect tab.texts(css(".hit h3")) == ["Watching for pests with a camera"]
}

test "a part of a hyphenated word finds it, and only that part is highlighted" {
  part = each("north", "facing")
  tab = open_tab("/?release=v3&q={part}")
  expect tab.texts(css(".hit h3")) == ["Mounting the controller"]
  expect tab.texts(css(".hit mark")) == [part]
}

test "a hyphen that the manual doesn't write still makes one word" {
  tab = open_tab("/?release=v3&q=e-mail")
  expect tab.texts(css(".hit h3")) == ["Getting alerts by email"]
  expect tab.texts(role(:status)) == ["Found 1 section in Sprig 3.0."]
  expect tab.count(css(".advice")) == 0
}

test "a name with a hyphen still means its feature" {
  tab = open_tab("/?release=v3")
  tab.type("Search", each("--dry-run", "dryrun"))
  expect tab.texts(css(".hit h3")) == ["Upgrading to a new release"]
  expect tab.texts(css(".headline")) == ["In 3.0, this flag is called --pretend"]
}

// Punctuation can cut a letter or two off a word, and those mustn't match every word they begin.
test "the end of a contraction is ignored, with either apostrophe" {
  tab = open_tab("/?release=v3")
  tab.type("Search", each("I've got slugs", "I’ve got slugs"))
  expect tab.texts(css(".hit h3")) == ["Slugs in the case"]
  expect tab.texts(role(:status))
    == ["No section has all of those words. Found 1 section with some of them in Sprig 3.0."]
}

test "a letter after a degree sign begins no word" {
  tab = open_tab("/?release=v3")
  tab.type("Search", "°C")
  expect tab.texts(css(".hit h3")) == ["Opening the roof vents", "Cold snap protection"]
  expect tab.texts(css(".hit mark")) == ["C", "C"]
}

test "any other short word still matches what it begins" {
  tab = open_tab("/?release=v3&q=roof+ve")
  expect tab.texts(css(".hit h3")) == ["Opening the roof vents"]
  expect tab.texts(role(:status)) == ["Found 1 section in Sprig 3.0."]
}

test "an ignored word is searched for only if there's no other" {
  tab = open_tab("/?release=v3&q=what")
  expect tab.texts(css(".hit h3"))
    == ["What Sprig does", "Writing a garden journal", "Cold snap protection"]
  expect tab.count(css(".note")) == 0 and tab.texts(css(".hit mark")).last() == "whatever"
  tab.type("Search", "what slugs")
  expect tab.texts(css(".hit h3")) == ["Slugs in the case"]
  expect tab.texts(role(:status)) == ["Found 1 section in Sprig 3.0."]
}
