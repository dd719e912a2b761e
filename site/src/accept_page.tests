// Accepting a translation's changes, and undoing that.
import test_tabs { BrowserTab, css, role }
import ./translate_page { box, copy_from, open_with, summary_of }

with test_tabs

const accept = "Accept changes"

const typed = """
  # set up in May
  dryLevel = 35
  pumpMinutes = 10  # big beds
  venttemp = 24
  lampHours = 4
  SMSGatewayURL = secret
  """

const accepted = """
  # set up in May
  watering.start_below = 35
  watering.longest_run = 600  # big beds
  venttemp = 24
  lampHours = 4
  SMSGatewayURL = secret
  """

fn open_accepted() -> BrowserTab {
  tab = open_with("v6", typed)
  tab.click(accept)
  tab
}

fn listed_in(tab: BrowserTab) -> List<Text> { tab.texts(css(".entry .which")) }

fn alerts_of(tab: BrowserTab) -> List<Text> { tab.texts(role(:alert)) }

test "accepting puts the changed lines in the box, and leaves a report of what's still to do" {
  tab = open_with("v6", typed)
  expect summary_of(tab) == "Changed 2 lines, held 2, flagged 1."
  tab.click(accept)
  expect tab.value(box) == accepted and tab.value("Written for") == ""
  expect summary_of(tab) == "Changed 0 lines, held 2, flagged 1."
  expect listed_in(tab) == ["Line 5 Held", "Line 6 Held", "Line 4 Flagged"]
  expect not tab.is_visible(accept) and alerts_of(tab) == []
}

test "a mended line can be accepted in its turn" {
  tab = open_accepted()
  mended = accepted.replace("venttemp", "ventTemp")
  tab.type(box, mended)
  expect summary_of(tab) == "Changed 1 line, held 2, flagged 0."
  tab.click(accept)
  expect tab.value(box) == accepted.replace("venttemp", "climate.cool_above")
}

test "what's accepted can be translated for another release" {
  tab = open_accepted()
  tab.click("1.0 Alder")
  expect tab.value(box) == accepted
  expect summary_of(tab) == "Changed 2 lines, held 1, flagged 1."
  tab.click(accept)
  expect tab.value(box) == typed
}

test "a line that's changed and flagged is accepted, and is still flagged" {
  tab = open_with("v4", "dryLevel = 35\nmoisture_threshold = 40")
  expect summary_of(tab) == "Changed 1 line, held 0, flagged 2."
  tab.click(accept)
  expect tab.value(box) == "moisture_threshold = 35\nmoisture_threshold = 40"
  expect summary_of(tab) == "Changed 0 lines, held 0, flagged 2."
}

test "lines that are held together both stay as they were typed" {
  held = "sprig backup june.sprig && \\\n  sprig upgrade --dry-run"
  tab = open_with("v1", "sprig backup may.sprig\n{held}")
  tab.click(accept)
  expect tab.value(box) == "sprig save may.sprig\n{held}"
  expect summary_of(tab) == "Changed 0 lines, held 2, flagged 0."
}

test "a text is accepted up to the limit" {
  set_time_limit(120s)
  tab = open_with("v6", "dryLevel = 3500\n".repeat(3571))
  tab.click(accept)
  expect tab.value(box) == "watering.start_below = 3500\n".repeat(3571)
  expect tab.value(box).size == 99_988 and alerts_of(tab) == []
}

test "past the limit nothing changes, and a message gives it" {
  set_time_limit(120s)
  text = "dryLevel = 3500\n".repeat(3572)
  tab = open_with("v6", text)
  tab.click(accept)
  expect alerts_of(tab) == [
    "Nothing was changed, since your text would have been too long. The limit is 100,000 characters.",
  ]
  expect tab.value(box) == text and tab.is_focused(accept)
  tab.click("5.0 Elder")
  expect alerts_of(tab) == []
}

test "there's nothing to accept without a changed line" {
  set_time_limit(120s)
  expect open_with("v6", "dryLevel = 35").is_visible(accept)
  tab = open_with("v6", each("", "lampHours = 4", "dryLevel {"x".repeat(100_000)}"))
  expect not tab.is_visible(accept)
}

test "an accepted restart doesn't become an erase" {
  tab = open_with("v3", "sprig restart")
  tab.type("Written for", "5.0")
  tab.click(accept)
  expect tab.value(box) == "sprig reset" and copy_from(tab) == "sprig reset"
  expect tab.value("Written for") == "v3"
  expect alerts_of(tab)
    == ["“Written for” is now 3.0, so that the accepted sprig reset keeps its meaning."]
  expect summary_of(tab) == "Changed 0 lines, held 0, flagged 0."
  tab.click("6.0 Fig")
  expect copy_from(tab) == "sprig restart"
}

test "a held sprig reset stays held, and a line that would be confused with it waits" {
  tab = open_with("v6", "logDays = 1\nsprig wipe\nsprig reset")
  tab.click(accept)
  expect tab.value(box) == "history_retention = 1\nsprig wipe\nsprig reset"
  expect listed_in(tab) == ["Line 3 Held", "Line 2 Changed"] and tab.value("Written for") == ""
  why = "accepted, since a new sprig reset would be confused with the one on a held line. Mend the held line first."
  expect alerts_of(tab) == ["Line 2 wasn’t {why}"]

  tab.type(box, "sprig wipe\nsprig wipe\nsprig reset")
  expect alerts_of(tab) == []
  tab.click(accept)
  expect alerts_of(tab) == ["Line 1 and 1 other weren’t {why}"]

  tab.type("Written for", "2.0")
  expect alerts_of(tab) == []
  tab.click(accept)
  expect tab.value(box) == "sprig reset\nsprig reset\nsprig restart"
  expect listed_in(tab) == [] and tab.value("Written for") == "v6"
}
