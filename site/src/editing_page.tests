// Editing the box, around the buttons that fill it.
import random
import test_tabs { BrowserTab, open_tab }
import ./translate_page { box, open_with, translate_tab }

with test_tabs

const accept = "Accept changes"

fn paste_over(tab: BrowserTab, text: Str) {
  tab.press_in(box, "ctrl+a")
  tab.paste(box, text)
}

fn empty_box(tab: BrowserTab) {
  tab.press_in(box, "ctrl+a")
  tab.press("backspace")
}

test "Ctrl+Z and redo stop at Accept changes and at Undo, and work on what's typed afterward" {
  set_time_limit(120s)
  second = "dryLevel = 35\npumpMinutes = 10"
  tab = open_with("v6", "dryLevel = 20\nventTemp = 30")
  paste_over(tab, second)
  tab.click(accept)
  tab.focus(each("Undo", box))
  for key in ["ctrl+z", "ctrl+z", "ctrl+shift+z"] {
    tab.press(key)
    expect tab.value(box) == "watering.start_below = 35\nwatering.longest_run = 600"
    expect tab.is_visible("Undo")
  }

  tab.click("Undo")
  tab.press("ctrl+z")
  expect tab.value(box) == second
  tab.press_in(box, "x")
  expect tab.value(box) == "{second}x"
  tab.press("ctrl+z")
  expect tab.value(box) == second
  tab.press("ctrl+shift+z")
  expect tab.value(box) == "{second}x"
}

test "Ctrl+Z stops at Try an example" {
  set_time_limit(120s)
  tab = open_with("v6", "dryLevel = 20")
  empty_box(tab)
  tab.click("Try an example")
  example = tab.value(box)
  tab.press("ctrl+z")
  expect tab.value(box) == example and example.starts_with("# Tuned in May")
  expect tab.is_focused(box)
}

test "Ctrl+Z doesn't reach past a press to an earlier search, but still works in the field" {
  set_time_limit(120s)
  tab = open_tab("/?release=v6")
  tab.type("Search", "tank")
  tab.press("ctrl+a")
  tab.press("backspace")
  tab.click(translate_tab)
  tab.paste(box, "dryLevel = 35")
  tab.click(accept)
  tab.focus(each("Undo", box))
  for _ in 0..3 { tab.press("ctrl+z") }
  expect tab.value("Search") == "" and tab.value(box) == "watering.start_below = 35"
  tab.press_in("Search", "ctrl+z")
  expect tab.value("Search") == "tank"
}

test "Ctrl+Z goes past a press that left the box as it was" {
  set_time_limit(120s)
  tab = open_with("v6", "dryLevel = 35")
  paste_over(tab, "sprig wipe\nsprig reset")
  tab.click(accept)
  tab.press("ctrl+z")
  expect tab.value(box) == "dryLevel = 35"
}

type Step = paste | key | search | accept | undo | example | step_back | step_forward

const texts: List<Text> = ["sprig wipe", "sprig reset", "# b\nsprig restart", "logDays = 1\n"]

// A button that isn't there is skipped.
fn take_step(tab: BrowserTab, step: Step, edit rng: random.Rng) {
  match step {
    :paste => paste_over(tab, texts[rng.below(texts.size)])
    :key => tab.press_in(box, ["space", "enter", "tab"][rng.below(3)])
    :search => {
      tab.type("Search", "ta")
      tab.click("Clear")
      tab.click(translate_tab)
    }
    :accept => if tab.is_visible(accept) { tab.click(accept) }
    :undo => if tab.is_visible("Undo") { tab.click("Undo") }
    :example => {
      empty_box(tab)
      tab.click("Try an example")
    }
    :step_back => tab.press("ctrl+z")
    :step_forward => tab.press("ctrl+shift+z")
  }
}

test "whatever came before, Ctrl+Z and redo only give a text that the box has had since a press" {
  set_time_limit(120s)
  steps = Step.all[..] + [Step.paste, :accept, :accept, :step_back, :step_back, :step_back]
  var rng = random.new(u64(each(0..3)))
  tab = open_with("v6", "dryLevel = 20")
  var had: List<Text> = ["", "dryLevel = 20"]
  for _ in 0..80 {
    step = steps[rng.below(steps.size)]
    (before, was_offered) = (tab.value(box), tab.is_visible("Undo"))
    take_step(tab, step, edit rng)
    now = tab.value(box)
    match step {
      :step_back | :step_forward => {
        expect had.has(now)
        if now == before { expect tab.is_visible("Undo") == was_offered }
      }
      :example => had = [now]
      :accept | :undo if now != before => had = [now]
      else => had.push(now)
    }
  }
}
