// The page on a small screen.
import test_tabs { css, open_tab, role }
import ./helpers { open_with }

with test_tabs

test "every screen fits a phone" {
  set_time_limit(120s)
  tab = open_tab("/")
  tab.resize(340, 700)
  expect not tab.overflows_horizontally(css("html"))
  tab.click("Every name in every release")
  expect not tab.overflows_horizontally(css("html"))
  tab.type("Search", "climate.cool_above")
  expect not tab.overflows_horizontally(css("html"))
  tab.click("Opening the roof vents")
  expect not tab.overflows_horizontally(css("dialog"))
}

test "a long suggestion is shown whole on a phone" {
  tab = open_tab("/?release=v3")
  tab.resize(390, 800)
  tab.type("Search", "climate.co2_ceiling_and_watering.longest_run_and_moisture_treshold")
  expect tab.texts(css(".advice"))
    == ["Did you mean climate.co2_ceiling_and_watering.longest_run_and_moisture_threshold?"]
  expect not tab.overflows_horizontally(css("html"))
  expect not tab.overflows_horizontally(css(".advice button"))
}

test "nothing that's typed widens a phone's page, wherever it could break" {
  set_time_limit(120s)
  tab = open_tab("/?release=v3")
  tab.resize(340, 700)
  for filling in ["heater ", "heater_", "Heater", "x", "温室"] {
    tab.visit("/?release=v3&q=tnak+{filling.repeat(40).percent_encode()}")
    expect tab.count(css(".advice button")) == 1
    expect (filling, tab.overflows_horizontally(css("html"))) == (filling, false)
  }
}

test "a phone shows all three tabs, and a long line doesn't widen its page" {
  set_time_limit(120s)
  tab = open_with("v6", "{"x".repeat(296)} = 1\n{"dryLevel=".repeat(40)}")
  tab.resize(390, 800)
  boxes = tab.bounding_boxes(role(:tab))
  expect boxes.size == 3 and boxes.all(one => one.x >= 0.0 and one.x + one.width <= 390.0)
  expect not tab.overflows_horizontally(css("html"))
}
