// What the page says about the releases that weren't chosen: their sections, and their counts.
import test_tabs { css, open_tab }
import ../manual/release { Release }
import ./helpers { captions }

with test_tabs

test "sections from the future are listed apart from the results" {
  tab = open_tab("/?release=v3&q=phone")
  expect tab.texts(css(".hit h3")) == ["Getting alerts by text message"]
  expect tab.texts(css("#elsewhere li > :first-child")) == [
    "Joining your network",
    "Using the phone app",
    "Getting push notifications",
    "Writing a garden journal",
  ]
  reworded = "You have this section, but it’s the 5.0 wording that matches"
  expect tab.texts(css("#elsewhere small"))
    == [reworded, "Arrives in 5.0", "Arrives in 5.0", reworded]
}

test "a section that's worded just as it is in the other release isn't said to differ" {
  tab = open_tab("/?release=v5&q=save")
  expect tab.texts(css("#elsewhere li > *")) == [
    "Backing up your settings",
    "You have this section too, in the same words as 3.0",
    "Upgrading to a new release",
    "You have this section, but it’s the 3.0 wording that matches",
  ]
  tab.click("Backing up your settings")
  expect tab.texts(css("dialog [aria-selected=true]")) == ["3.0–5.0 yours"]
}

test "a section that was removed says when" {
  tab = open_tab("/?release=v6&q=moon")
  expect tab.texts(css("#elsewhere li > *")) == ["Sowing by the Moon calendar", "Removed after 3.0"]
  tab.click("3.0 Cedar")
  expect tab.texts(css("#elsewhere p"))
    == ["No other release has a matching section that you’re missing in 3.0."]
}

test "a feature's note and its section's entry agree on when it arrives or was removed" {
  tab = open_tab("/?release=v3&q=maxCO2Level")
  expect tab.count(css(".hit")) == 0
  expect tab.texts(css(".detail")) == ["maxCO2Level is its name in 5.0. It first appears in 5.0."]
  expect tab.texts(css("#elsewhere li > *"))
    == ["Enriching the air with carbon dioxide", "Arrives in 5.0"]

  tab.visit("/?release=v5&q=SMSGatewayURL")
  expect tab.count(css(".hit")) == 0
  expect tab.texts(css(".detail"))
    == ["SMSGatewayURL was its name in 1.0–4.0. It was removed after 4.0."]
  expect tab.texts(css("#elsewhere li > *"))
    == ["Getting alerts by text message", "Removed after 4.0"]
}

test "the picker counts the results in each release, and shows nicknames when there's no search" {
  tab = open_tab("/?q=phone")
  expect tab.texts(css(".caption")) == captions([1, 1, 1, 1, 4, 4])
  tab.click("Clear")
  expect tab.texts(css(".caption")) == ["Alder", "Birch", "Cedar", "Damson", "Elder", "Fig"]
}

test "each count is what picking that release then finds" {
  set_time_limit(120s)
  tab = open_tab("/")
  tab.type(
    "Search",
    each(
      "alert",
      "dryLevel",
      "holiday",
      "setpoint",
      "moon zebra",
      "rain phone",
      "cold",
      "wifi",
      "going on holiday",
      "snapshot settings",
      "getting started",
      "frost protection",
      "rain forecast",
      "ventTemp SMSGatewayURL",
    ),
  )
  promised = tab.texts(css(".caption"))
  for at, release in Release.all {
    tab.click("{release.number} {release.nickname}")
    expect "{tab.count(css(".hit"))} found" == promised[at]
    expect tab.texts(css(".caption")) == promised
  }
}
