// Editing the box, around the buttons that fill it.
import test_tabs { BrowserTab, open_tab }
import ./translate_page { box, open_with, translate_tab }

with test_tabs

const accept = "Accept changes"

fn paste_over(tab: BrowserTab, text: Str) {
  tab.press_in(box, "ctrl+a")
  tab.paste(box, text)
}

fn empty_box(tab: BrowserTab) {
  tab.press_in(box, "ctrl+a")
  tab.press("backspace")
}

test "Ctrl+Z and redo stop at Accept changes and at Undo, and work on what's typed afterward" {
  set_time_limit(120s)
  second = "dryLevel = 35\npumpMinutes = 10"
  tab = open_with("v6", "dryLevel = 20\nventTemp = 30")
  paste_over(tab, second)
  tab.click(accept)
  tab.focus(each("Undo", box))
  for key in ["ctrl+z", "ctrl+z", "ctrl+shift+z"] {
    tab.press(key)
    expect tab.value(box) == "watering.start_below = 35\nwatering.longest_run = 600"
    expect tab.is_visible("Undo")
  }

  tab.click("Undo")
  tab.press("ctrl+z")
  expect tab.value(box) == second
  tab.press_in(box, "x")
  expect tab.value(box) == "{second}x"
  tab.press("ctrl+z")
  expect tab.value(box) == second
  tab.press("ctrl+shift+z")
  expect tab.value(box) == "{second}x"
}

test "Ctrl+Z stops at Try an example" {
  set_time_limit(120s)
  tab = open_with("v6", "dryLevel = 20")
  empty_box(tab)
  tab.click("Try an example")
  example = tab.value(box)
  tab.press("ctrl+z")
  expect tab.value(box) == example and example.starts_with("# Tuned in May")
  expect tab.is_focused(box)
}

test "Ctrl+Z doesn't reach past a press to an earlier search, but still works in the field" {
  set_time_limit(120s)
  tab = open_tab("/?release=v6")
  tab.type("Search", "tank")
  tab.press("ctrl+a")
  tab.press("backspace")
  tab.click(translate_tab)
  tab.paste(box, "dryLevel = 35")
  tab.click(accept)
  tab.focus(each("Undo", box))
  for _ in 0..3 { tab.press("ctrl+z") }
  expect tab.value("Search") == "" and tab.value(box) == "watering.start_below = 35"
  tab.press_in("Search", "ctrl+z")
  expect tab.value("Search") == "tank"
}

test "Ctrl+Z goes past a press that left the box as it was" {
  set_time_limit(120s)
  tab = open_with("v6", "dryLevel = 35")
  paste_over(tab, "sprig wipe\nsprig reset")
  tab.click(accept)
  tab.press("ctrl+z")
  expect tab.value(box) == "dryLevel = 35"
}
