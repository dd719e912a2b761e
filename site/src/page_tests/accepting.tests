// Accepting a translation's changes, and undoing that.
import test_tabs { BrowserTab, css }
import ./helpers {
  accept, alerts_of, box, copy_from, is_kept_to_itself, open_with, search_and_return, summary_of,
  translate_tab,
}

with test_tabs

const typed = """
  # set up in May
  dryLevel = 35
  pumpMinutes = 10  # big beds
  venttemp = 24
  lampHours = 4
  SMSGatewayURL = secret
  """

const accepted = """
  # set up in May
  watering.start_below = 35
  watering.longest_run = 600  # big beds
  venttemp = 24
  lampHours = 4
  SMSGatewayURL = secret
  """

fn open_accepted() -> BrowserTab {
  tab = open_with("v6", typed)
  tab.click(accept)
  tab
}

fn listed_in(tab: BrowserTab) -> List<Text> { tab.texts(css(".entry .which")) }

test "accepting puts the changed lines in the box, and leaves a report of what's still to do" {
  tab = open_with("v6", typed)
  expect summary_of(tab) == "Changed 2 lines, held 2, flagged 1."
  tab.click(accept)
  expect tab.value(box) == accepted and tab.value("Written for") == ""
  expect summary_of(tab) == "Changed 0 lines, held 2, flagged 1."
  expect listed_in(tab) == ["Line 5 Held", "Line 6 Held", "Line 4 Flagged"]
  expect tab.is_visible("Undo") and not tab.is_visible(accept) and alerts_of(tab) == []
}

test "a mended line can be accepted in its turn, and Undo takes back only that" {
  tab = open_accepted()
  mended = accepted.replace("venttemp", "ventTemp")
  tab.type(box, mended)
  expect summary_of(tab) == "Changed 1 line, held 2, flagged 0." and not tab.is_visible("Undo")
  tab.click(accept)
  expect tab.value(box) == accepted.replace("venttemp", "climate.cool_above")
  tab.click("Undo")
  expect tab.value(box) == mended and not tab.is_visible("Undo")
}

test "what's accepted can be translated for another release" {
  tab = open_accepted()
  tab.click("1.0 Alder")
  expect tab.value(box) == accepted and not tab.is_visible("Undo")
  expect summary_of(tab) == "Changed 2 lines, held 1, flagged 1."
  tab.click(accept)
  expect tab.value(box) == typed
}

test "a line that's changed and flagged is accepted, and is still flagged" {
  tab = open_with("v4", "dryLevel = 35\nmoisture_threshold = 40")
  expect summary_of(tab) == "Changed 1 line, held 0, flagged 2."
  tab.click(accept)
  expect tab.value(box) == "moisture_threshold = 35\nmoisture_threshold = 40"
  expect summary_of(tab) == "Changed 0 lines, held 0, flagged 2."
}

test "lines that are held together both stay as they were typed" {
  held = "sprig backup june.sprig && \\\n  sprig upgrade --dry-run"
  tab = open_with("v1", "sprig backup may.sprig\n{held}")
  tab.click(accept)
  expect tab.value(box) == "sprig save may.sprig\n{held}"
  expect summary_of(tab) == "Changed 0 lines, held 2, flagged 0."
}

test "a text is accepted up to the limit" {
  set_time_limit(120s)
  tab = open_with("v6", "dryLevel = 3500\n".repeat(3571))
  tab.click(accept)
  expect tab.value(box) == "watering.start_below = 3500\n".repeat(3571)
  expect tab.value(box).size == 99_988 and alerts_of(tab) == []
}

test "past the limit nothing changes, and a message gives it" {
  set_time_limit(120s)
  text = "dryLevel = 3500\n".repeat(3572)
  tab = open_with("v6", text)
  tab.click(accept)
  expect alerts_of(tab) == [
    "Nothing was changed, since your text would have been too long. The limit is 100,000 characters.",
  ]
  expect tab.value(box) == text and tab.is_focused(accept) and not tab.is_visible("Undo")
  tab.click("5.0 Elder")
  expect alerts_of(tab) == []
}

test "there's nothing to accept without a changed line" {
  set_time_limit(120s)
  expect open_with("v6", "dryLevel = 35").is_visible(accept)
  tab = open_with("v6", each("", "lampHours = 4", "dryLevel {"x".repeat(100_000)}"))
  expect not tab.is_visible(accept)
}

test "an accepted restart doesn't become an erase" {
  tab = open_with("v3", "sprig restart")
  tab.type("Written for", "5.0")
  tab.click(accept)
  expect tab.value(box) == "sprig reset" and copy_from(tab) == "sprig reset"
  expect tab.value("Written for") == "v3"
  expect alerts_of(tab)
    == ["“Written for” is now 3.0, so that the accepted sprig reset keeps its meaning."]
  expect summary_of(tab) == "Changed 0 lines, held 0, flagged 0."
  tab.click("6.0 Fig")
  expect copy_from(tab) == "sprig restart"
}

test "a held sprig reset stays held, and a line that would be confused with it waits" {
  tab = open_with("v6", "logDays = 1\nsprig wipe\nsprig reset")
  tab.click(accept)
  expect tab.value(box) == "history_retention = 1\nsprig wipe\nsprig reset"
  expect listed_in(tab) == ["Line 3 Held", "Line 2 Changed"] and tab.value("Written for") == ""
  why = "accepted, since a new sprig reset would be confused with the one on a held line. Mend the held line first."
  expect alerts_of(tab) == ["Line 2 wasn’t {why}"]

  tab.type(box, "sprig wipe\nsprig wipe\nsprig reset")
  expect alerts_of(tab) == []
  tab.click(accept)
  expect alerts_of(tab) == ["Line 1 and 1 other weren’t {why}"] and not tab.is_visible("Undo")

  tab.type("Written for", "2.0")
  expect alerts_of(tab) == []
  tab.click(accept)
  expect tab.value(box) == "sprig reset\nsprig reset\nsprig restart"
  expect listed_in(tab) == [] and tab.value("Written for") == "v6"
}

test "Undo outlasts reading and searching, and what it keeps is never stored" {
  tab = open_with("v6", typed)
  always(
    () => is_kept_to_itself(tab),
    () => {
      tab.click(accept)
      tab.click("Running grow lamps")
      tab.click("Close")
      search_and_return(tab)
      tab.click("Undo")
    },
  )

  expect tab.value(box) == typed and not tab.is_visible("Undo")
  expect summary_of(tab) == "Changed 2 lines, held 2, flagged 1."
}

test "Undo gives back Written for too" {
  tab = open_with("v3", "sprig restart\nsprig reset")
  tab.type("Written for", "5.0")
  tab.click(accept)
  expect tab.value(box) == "sprig reset\nsprig wipe" and tab.value("Written for") == "v3"
  tab.click("Undo")
  expect tab.value(box) == "sprig restart\nsprig reset" and tab.value("Written for") == "v5"
  expect alerts_of(tab) == []
}

test "any edit ends the offer, even one that's taken back" {
  set_time_limit(120s)
  tab = open_accepted()
  tab.press_in(box, "left")
  expect tab.is_visible("Undo")
  tab.press(each("x", "enter", "tab", "backspace"))
  expect tab.value(box) != accepted and not tab.is_visible("Undo")
  tab.type(box, accepted)
  expect tab.value(box) == accepted and not tab.is_visible("Undo")
}

test "a key that leaves the text as it is doesn't end the offer" {
  set_time_limit(120s)
  tab = open_accepted()
  tab.press_in(box, each("ctrl+z", "shift+tab"))
  expect tab.value(box) == accepted
  tab.click("Undo")
  expect tab.value(box) == typed
}

test "another Written for ends the offer" {
  tab = open_accepted()
  tab.type("Written for", "2.0")
  expect not tab.is_visible("Undo")
  tab.type("Written for", "Not sure")
  expect not tab.is_visible("Undo")
}

test "so does another release, even during a search, but not a press on the same one or on Copy" {
  tab = open_accepted()
  tab.click("6.0 Fig")
  tab.click("Copy")
  expect tab.is_visible("Undo")
  tab.type("Search", "tank")
  tab.click("1.0 Alder")
  tab.click("6.0 Fig")
  tab.click("Clear")
  tab.click(translate_tab)
  expect tab.value(box) == accepted and not tab.is_visible("Undo")
}

test "a press that accepts nothing leaves the offer" {
  text = "logDays = 1\nsprig wipe\nsprig reset"
  tab = open_with("v6", text)
  tab.click(accept)
  tab.click(accept)
  tab.click("Undo")
  expect tab.value(box) == text
}

// A search that leads to another release isn't a choice in the picker.
fn open_accepted_and_look_in_v4() -> BrowserTab {
  tab = open_with("v6", "moisture_threshold = 35")
  tab.click(accept)
  tab.type("Search", "SMSGatewayURL")
  tab.click("Look in the 4.0 manual")
  tab.click("Clear")
  tab.click(translate_tab)
  tab
}

test "if Undo leaves nothing to accept, the report's first line gets the focus" {
  tab = open_accepted_and_look_in_v4()
  tab.press_in("Undo", "enter")
  expect tab.value(box) == "moisture_threshold = 35" and not tab.is_visible(accept)
  expect tab.is_focused(css("#report .first-line"))
}

test "after two acceptances in a row, Undo takes back just the second" {
  tab = open_accepted_and_look_in_v4()
  tab.click(accept)
  tab.click("Undo")
  expect tab.value(box) == "watering.start_below = 35" and not tab.is_visible("Undo")
}

test "on a phone, accepting is done and undone from the keyboard, and doesn't widen the page" {
  set_time_limit(120s)
  tab = open_with("v6", typed)
  tab.resize(390, 800)
  for key in ["escape", "tab", "tab", "tab"] { tab.press(key) }
  for key in ["enter", "space"] {
    expect tab.is_focused(accept) and not tab.overflows_horizontally(css("html"))
    tab.press(key)
    expect tab.value(box) == accepted
    expect tab.is_focused("Undo") and not tab.overflows_horizontally(css("html"))
    tab.press(key)
    expect tab.value(box) == typed
  }

  expect tab.is_focused(accept)
}
