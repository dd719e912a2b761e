// Aimless clicking and a small screen.
import test_tabs { css, open_tab }

test "aimless use never breaks the page" with test_tabs {
  set_time_limit(120s)
  tab = open_tab(each("/", "/?q=sprig+reset", "/?q=vent&section=vents"))
  tab.run_random_steps(60)
}

test "every screen fits a phone" with test_tabs {
  set_time_limit(120s)
  tab = open_tab("/")
  tab.resize(340, 700)
  expect not tab.overflows_horizontally(css("html"))
  tab.click("Every name in every release")
  expect not tab.overflows_horizontally(css("html"))
  tab.type("Search", "climate.cool_above")
  expect not tab.overflows_horizontally(css("html"))
  tab.click("Opening the roof vents")
  expect not tab.overflows_horizontally(css("dialog"))
}

test "a long suggestion is shown whole on a phone" with test_tabs {
  tab = open_tab("/?release=v3")
  tab.resize(390, 800)
  tab.type("Search", "climate.co2_ceiling_and_watering.longest_run_and_moisture_treshold")
  expect tab.texts(css(".advice"))
    == ["Did you mean climate.co2_ceiling_and_watering.longest_run_and_moisture_threshold?"]
  expect not tab.overflows_horizontally(css("html"))
  expect not tab.overflows_horizontally(css(".advice button"))
}

test "nothing that's typed widens a phone's page, wherever it could break" with test_tabs {
  set_time_limit(120s)
  tab = open_tab("/?release=v3")
  tab.resize(340, 700)
  for filling in ["heater ", "heater_", "Heater", "x", "温室"] {
    tab.visit("/?release=v3&q=tnak+{filling.repeat(40).percent_encode()}")
    expect tab.count(css(".advice button")) == 1
    expect (filling, tab.overflows_horizontally(css("html"))) == (filling, false)
  }
}
