// Opening a section and reading it.
import test_tabs { css, open_tab, role }

with test_tabs

test "a result opens its whole section, which has the excerpt in it" {
  tab = open_tab("/?release=v4&q=dryLevel")
  excerpt = tab.texts(css(".excerpt"))[0]
  tab.click("Deciding when a bed is dry")
  expect tab.texts(css("#section-text p"))[0] == excerpt
  expect tab.texts(css("#section-text mark")) == ["moisture_threshold"]
  expect tab.count(css("#section-text li")) == 3
  expect tab.has_text(css("#section-text"), "moisture_threshold = 50")
  expect tab.texts(role(:tab)) == ["1.0", "2.0–3.0", "4.0–5.0 yours", "6.0"]
  expect tab.count(css(".alert")) == 0
}

test "each excerpt that's drawn is in the section that its link opens" {
  tab = open_tab(
    each("/?release=v1&q=temperature", "/?release=v5&q=vent", "/?release=v6&q=water+dry")
  )
  tab.click("Collapse unchanged")
  excerpts = tab.texts(css(".excerpt"))
  expect excerpts.size >= 3
  for at, heading in tab.texts(css(".hit h3")) {
    tab.click(role(:link, heading))
    expect tab.texts(css("#section-text h2")) == [heading]
    expect tab.has_text(css("#section-text"), excerpts[at])
    tab.click("Close")
  }
}

test "Close, Escape and Back all return to the same search" {
  tab = open_tab("/")
  tab.click("5.0 Elder")
  tab.type("Search", "slugs")
  tab.click("Slugs in the case")
  expect tab.count(role(:dialog)) == 1
  match each(0..3) {
    0 => tab.click("Close")
    1 => tab.press("escape")
    else => tab.back()
  }

  expect tab.count(role(:dialog)) == 0
  expect tab.value("Search") == "slugs" and tab.is_checked("5.0 Elder")
}

test "another release's wording comes with a warning, and doesn't change the reader's release" {
  tab = open_tab("/?release=v2&q=pumpMinutes")
  tab.click("Limiting how long the pump runs")
  tab.click(role(:tab, "4.0–5.0"))
  expect tab.texts(css(".alert"))
    == ["This is the manual for 4.0–5.0. Yours, 2.0, says something different."]
  expect tab.texts(css("#section-text mark")) == ["maxRunSeconds"]
  tab.click("Close")
  tab.click("Limiting how long the pump runs")
  expect tab.texts(css("#section-text mark")) == ["pumpMinutes"]
}

test "a match from another release opens at the wording that matched" {
  tab = open_tab("/?release=v1&q=forecast")
  tab.click("Skipping outdoor beds after rain")
  tab.reload()
  expect tab.texts(css(".alert"))
    == ["This is the manual for 6.0. Yours, 1.0, doesn’t have this section."]
  expect tab.texts(css("#section-text mark")) == ["forecast"]
}

test "an address that was edited by hand still shows something sensible" {
  tab = open_tab("/?release=v6&section=moon")
  expect tab.texts(css(".alert"))
    == ["This is the manual for 1.0–3.0. Yours, 6.0, doesn’t have this section."]
  tab.click("Close")
  expect tab.count(role(:dialog)) == 0
  tab.visit("/?q=slugs&section=nonsense&release=v9&as_of=x")
  expect tab.count(role(:dialog)) == 0 and tab.count(css(".hit")) == 1
}

test "a wording is compared with the one before it" {
  tab = open_tab("/?release=v6&section=wireless")
  tab.click("What changed from 4.0 to 5.0")
  expect tab.texts(css("del")) == ["pair", "pair"] and tab.texts(css("ins")) == ["adopt", "adopt"]
  tab.click(role(:tab, "4.0"))
  expect tab.texts(css("dialog summary")) == ["What changed from 3.0 to 4.0"]
  expect tab.texts(css("del")) == ["eight"] and tab.texts(css("ins")) == ["thirty-two"]
  tab.click(role(:tab, "2.0–3.0"))
  expect tab.texts(css("#section-changes")) == ["This section first appeared in 2.0."]
  tab.visit("/?section=slugs")
  expect tab.texts(css("#section-changes")) == ["This section is the same in all six releases."]
}
