// The two examples that README.md opens with.
import test_tabs { css, open_tab, role }
import ./helpers { copy_from, open_with, summary_of }

with test_tabs

test "README.md's search comes out as it's shown" {
  tab = open_tab("/?release=v2")
  tab.type("Search", "reservoir_reserve")
  expect tab.texts(css(".note p")) == [
    "In 2.0, this setting is called tankLowMark",
    "reservoir_reserve is a later name for it, used in 5.0–6.0.",
  ]
  expect tab.texts(role(:status)) == ["Found 1 section in Sprig 2.0."]
  expect tab.texts(css(".hit h3")) == ["Drawing from a water tank"]
  expect tab.texts(css(".excerpt")) == [
    "Fit a float sensor to your tank or rain barrel. When the water drops to the percentage in tankLowMark, Sprig stops the pump so that it never runs dry, and sends you an alert.",
  ]
  expect tab.texts(css(".hit mark")) == ["tankLowMark"]
}

test "README.md's translation comes out as it's shown" {
  tab = open_with("v6", "dryLevel = 35\npumpMinutes = 10\nSMSGatewayURL = example")
  expect summary_of(tab) == "Changed 2 lines, held 1, flagged 0."
  expect copy_from(tab)
    == "watering.start_below = 35\nwatering.longest_run = 600\n# SMSGatewayURL = example"
}
