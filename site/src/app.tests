// The page as a whole: its address, the release that it remembers, and random use. The tests of
// its parts are in page_tests.
import test_tabs { css, open_tab, role }

with test_tabs

test "picking another release answers the same query for that one" {
  tab = open_tab("/?q=tank")
  tab.click("1.0 Alder")
  expect tab.texts(role(:status)) == ["Nothing in the 1.0 manual matches."]
  expect tab.count(css(".hit")) == 0
  tab.click("5.0 Elder")
  expect tab.texts(css(".excerpt code")) == ["reservoir_reserve", "sprig adopt"]
}

test "the query and the release survive a reload" {
  tab = open_tab("/")
  tab.click("2.0 Birch")
  tab.type("Search", "vents & fans?")
  tab.reload()
  expect tab.value("Search") == "vents & fans?" and tab.is_checked("2.0 Birch")
}

test "the release that was picked is remembered, and someone else's link doesn't replace it" {
  tab = open_tab("/")
  expect tab.address() == "/?release=v3"
  tab.click("2.0 Birch")
  expect open_tab("/?release=v6&q=tank").is_checked("6.0 Fig")
  later = open_tab("/")
  expect later.is_checked("2.0 Birch") and later.address() == "/?release=v2"
}

test "picking the release that a link led to is remembered too" {
  tab = open_tab("/?release=v6&q=tank")
  tab.click("6.0 Fig")
  expect open_tab("/").address() == "/?release=v6"
  tab.press_in("6.0 Fig", "left")
  expect open_tab("/").address() == "/?release=v5"
}

test "two tabs can each stay on a release of their own" {
  (first, second) = (open_tab("/"), open_tab("/"))
  first.click("1.0 Alder")
  expect second.is_checked("3.0 Cedar")
  second.click("5.0 Elder")
  expect first.is_checked("1.0 Alder")
}

test "aimless use never breaks the page" {
  set_time_limit(120s)
  tab = open_tab(each("/", "/?q=sprig+reset", "/?q=vent&section=vents"))
  tab.run_random_steps(60)
}
