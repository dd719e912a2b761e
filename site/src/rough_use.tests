// Odd input, aimless clicking and a small screen.
import test_tabs { css, open_tab }
import ./manual/release { Release }
import ./search/helpers { sprig_index }
import ./search/query { Query }
import ./search/search
import ./search/spelling
import ./search/words
import ./sprig/sprig { handbook }

test "a name is recognized whatever is typed around it" (
  before: Text,
  after: Text,
  release: Release,
) {
  text = "{before} ventTemp {after}"
  expect search.search(sprig_index, text, release).notes.any(note => note.feature.id == "vent")
  expect (spelling.suggest(sprig_index, text) else text).contains(" ventTemp ")
}

// The claim on names needs them set apart, and a hyphen doesn't do that.
test "no word of the manual hides a name, though a hyphen would make that word of its start or end" {
  set_time_limit(120s)
  vocabulary = sprig_index.vocabulary()
  for feature in handbook.features {
    for name in feature.history.filter_map(naming => naming.name) {
      parts = words.split(name)
      (first, last) = (parts[0], parts[parts.size - 1])
      before = vocabulary.filter_map(word => "{try word.strip_suffix(first)}-{name}")
      after = vocabulary.filter_map(word => "{name}-{try word.strip_prefix(last)}")
      for text in before + after {
        expect (text, Query(sprig_index, text).named.has(feature)) == (text, true)
      }
    }
  }
}

test "aimless use never breaks the page" with test_tabs {
  set_time_limit(120s)
  tab = open_tab(each("/", "/?q=sprig+reset", "/?q=vent&section=vents"))
  tab.run_random_steps(60)
}

test "every screen fits a phone" with test_tabs {
  set_time_limit(120s)
  tab = open_tab("/")
  tab.resize(340, 700)
  expect not tab.overflows_horizontally(css("html"))
  tab.click("Every name in every release")
  expect not tab.overflows_horizontally(css("html"))
  tab.type("Search", "climate.cool_above")
  expect not tab.overflows_horizontally(css("html"))
  tab.click("Opening the roof vents")
  expect not tab.overflows_horizontally(css("dialog"))
}

test "a long suggestion is shown whole on a phone" with test_tabs {
  tab = open_tab("/?release=v3")
  tab.resize(390, 800)
  tab.type("Search", "climate.co2_ceiling_and_watering.longest_run_and_moisture_treshold")
  expect tab.texts(css(".advice"))
    == ["Did you mean climate.co2_ceiling_and_watering.longest_run_and_moisture_threshold?"]
  expect not tab.overflows_horizontally(css("html"))
  expect not tab.overflows_horizontally(css(".advice button"))
}

test "nothing that's typed widens a phone's page, wherever it could break" with test_tabs {
  set_time_limit(120s)
  tab = open_tab("/?release=v3")
  tab.resize(340, 700)
  for filling in ["heater ", "heater_", "Heater", "x", "温室"] {
    tab.visit("/?release=v3&q=tnak+{filling.repeat(40).percent_encode()}")
    expect tab.count(css(".advice button")) == 1
    expect (filling, tab.overflows_horizontally(css("html"))) == (filling, false)
  }
}
