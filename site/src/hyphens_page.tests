// Searching for a word that the manual writes with a hyphen.
import test_tabs { css, open_tab, role }

with test_tabs

test "Wi-Fi finds just the section that has it, with or without its hyphen" {
  tab = open_tab("/?release=v3")
  tab.type("Search", each("Wi-Fi", "WiFi", "wifi"))
  expect tab.texts(css(".hit h3")) == ["Joining your network"]
  expect tab.texts(css(".hit mark")) == ["Wi", "Fi"]
  expect tab.texts(css(".caption")) == [0, 0, 1, 1, 1, 1].map(count => "{count} found")
  tab.click("Joining your network")
  expect tab.texts(css("#section-text mark")) == ["Wi", "Fi"]
}

test "a release without Wi-Fi finds nothing, and lists the section for other releases" {
  tab = open_tab("/?release=v1&q=Wi-Fi")
  expect tab.texts(role(:status)) == ["Nothing in the 1.0 manual matches."]
  expect tab.texts(css("#elsewhere li > :first-child")) == ["Joining your network"]
}

test "a hyphenated word is one word among others" {
  tab = open_tab("/?release=v5")
  tab.type("Search", each("wifi password", "WiFiPassword", "wi-fi-password"))
  expect tab.texts(css(".hit h3")) == ["Joining your network"]
  expect tab.texts(role(:status)) == ["Found 1 section in Sprig 5.0."]
}

test "another hyphenated word is found without its hyphen too" {
  tab = open_tab("/?release=v6&q=timelapse")
  expect tab.texts(css(".hit h3")) == ["Watching for pests with a camera"]
}

test "a part of a hyphenated word finds it, and only that part is highlighted" {
  part = each("north", "facing")
  tab = open_tab("/?release=v3&q={part}")
  expect tab.texts(css(".hit h3")) == ["Mounting the controller"]
  expect tab.texts(css(".hit mark")) == [part]
}

test "a hyphen that the manual doesn't write still makes one word" {
  tab = open_tab("/?release=v3&q=e-mail")
  expect tab.texts(css(".hit h3")) == ["Getting alerts by email"]
  expect tab.texts(role(:status)) == ["Found 1 section in Sprig 3.0."]
  expect tab.count(css(".advice")) == 0
}

test "a name with a hyphen still means its feature" {
  tab = open_tab("/?release=v3")
  tab.type("Search", each("--dry-run", "dryrun"))
  expect tab.texts(css(".hit h3")) == ["Upgrading to a new release"]
  expect tab.texts(css(".headline")) == ["In 3.0, this flag is called --pretend"]
}
