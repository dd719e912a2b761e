// Editing the translator's box: what that does to "Written for", and Ctrl+Z and redo.
import random
import test_tabs { BrowserTab, open_tab, role }
import ./helpers {
  accept, alerts_of, box, copy_from, open_with, paste_over, search_and_return, summary_of,
  translate_tab,
}

with test_tabs

fn empty_box(tab: BrowserTab) {
  tab.press_in(box, "ctrl+a")
  tab.press("backspace")
}

const lapsed = "“Written for” is now “Not sure”, since you’ve edited the text. The page chose 6.0 only for what you accepted."

// The new sprig reset is an erase, so the page moves "Written for" from 2.0 to 6.0.
fn open_moved(text: Str) -> BrowserTab {
  tab = open_with("v6", text)
  tab.type("Written for", "2.0")
  tab.click(accept)
  expect tab.value("Written for") == "v6"
  tab
}

fn uncomment_reset(tab: BrowserTab) {
  tab.press_in(box, "ctrl+end")
  for key in ["home", "delete", "delete"] { tab.press(key) }
}

test "the next script's restart doesn't erase, and a choice of one's own then lasts" {
  set_time_limit(120s)
  tab = open_moved("sprig wipe")
  paste_over(tab, "# nightly\nsprig reset")
  expect tab.value("Written for") == "" and alerts_of(tab) == [lapsed]
  expect summary_of(tab) == "Changed 0 lines, held 1, flagged 0."
  expect copy_from(tab) == "# nightly\n# sprig reset"
  tab.type("Written for", "2.0")
  expect copy_from(tab) == "# nightly\nsprig restart"
  tab.press_in(box, "enter")
  tab.press("x")
  expect tab.value("Written for") == "v2" and alerts_of(tab) == []
}

test "nor does it if the script is the very text that was accepted" {
  set_time_limit(120s)
  tab = open_moved("sprig wipe")
  paste_over(tab, "sprig reset")
  expect copy_from(tab) == "# sprig reset" and alerts_of(tab) == [lapsed]
}

test "the page's Written for outlasts a search and another release, but not an edit after them" {
  set_time_limit(120s)
  tab = open_moved("sprig wipe\n# sprig reset")
  search_and_return(tab)
  tab.click("5.0 Elder")
  expect tab.value("Written for") == "v6"
  uncomment_reset(tab)
  expect tab.value("Written for") == "" and alerts_of(tab) == [lapsed]
  expect summary_of(tab) == "Changed 0 lines, held 2, flagged 0."
}

test "a choice of one's own that Undo gives back lasts through an edit" {
  set_time_limit(120s)
  tab = open_moved("sprig wipe\n# sprig reset")
  tab.click("Undo")
  uncomment_reset(tab)
  expect tab.value("Written for") == "v2" and alerts_of(tab) == []
  expect copy_from(tab) == "sprig reset\nsprig restart"
}

test "accepting again doesn't make the page's choice one's own, and nor does undoing that" {
  set_time_limit(120s)
  tab = open_moved("sprig wipe\nsprig save a")
  tab.click("5.0 Elder")
  tab.click(accept)
  if each(false, true) { tab.click("Undo") }
  expect tab.value("Written for") == "v6"
  tab.press_in(box, "x")
  expect tab.value("Written for") == "" and alerts_of(tab) == [lapsed]
}

test "the message shows when there's no report, and stays through the next edits" {
  set_time_limit(120s)
  tab = open_moved("sprig wipe")
  empty_box(tab)
  expect tab.value("Written for") == "" and alerts_of(tab) == [lapsed]
  tab.paste(box, "logDays")
  tab.press("space")
  expect alerts_of(tab) == [lapsed]
  tab.click(accept)
  expect alerts_of(tab) == []
}

test "Ctrl+Z doesn't bring back the page's Written for, and the message lasts until another pick" {
  set_time_limit(120s)
  tab = open_moved("sprig wipe")
  tab.press_in(box, "x")
  tab.press("ctrl+z")
  expect tab.value(box) == "sprig reset" and tab.value("Written for") == ""
  expect not tab.is_visible("Undo") and copy_from(tab) == "# sprig reset"
  search_and_return(tab)
  expect alerts_of(tab) == [lapsed]
  tab.click("6.0 Fig")
  expect alerts_of(tab) == [lapsed]
  tab.click("5.0 Elder")
  expect alerts_of(tab) == []
}

test "Ctrl+Z and redo stop at Accept changes and at Undo, and work on what's typed afterward" {
  set_time_limit(120s)
  second = "dryLevel = 35\npumpMinutes = 10"
  tab = open_with("v6", "dryLevel = 20\nventTemp = 30")
  paste_over(tab, second)
  tab.click(accept)
  tab.focus(each("Undo", box))
  for key in ["ctrl+z", "ctrl+z", "ctrl+shift+z"] {
    tab.press(key)
    expect tab.value(box) == "watering.start_below = 35\nwatering.longest_run = 600"
    expect tab.is_visible("Undo")
  }

  tab.click("Undo")
  tab.press("ctrl+z")
  expect tab.value(box) == second
  tab.press_in(box, "x")
  expect tab.value(box) == "{second}x"
  tab.press("ctrl+z")
  expect tab.value(box) == second
  tab.press("ctrl+shift+z")
  expect tab.value(box) == "{second}x"
}

test "Ctrl+Z stops at Try an example" {
  set_time_limit(120s)
  tab = open_with("v6", "dryLevel = 20")
  empty_box(tab)
  tab.click("Try an example")
  example = tab.value(box)
  tab.press("ctrl+z")
  expect tab.value(box) == example and example.starts_with("# Tuned in May")
  expect tab.is_focused(box)
}

test "Ctrl+Z doesn't reach past a press to an earlier search, but still works in the field" {
  set_time_limit(120s)
  tab = open_tab("/?release=v6")
  tab.type("Search", "tank")
  tab.press("ctrl+a")
  tab.press("backspace")
  tab.click(translate_tab)
  tab.paste(box, "dryLevel = 35")
  tab.click(accept)
  tab.focus(each("Undo", box))
  for _ in 0..3 { tab.press("ctrl+z") }
  expect tab.value("Search") == "" and tab.value(box) == "watering.start_below = 35"
  tab.press_in("Search", "space")
  expect tab.value("Search") == " "
  tab.press("ctrl+z")
  expect tab.value("Search") == ""
}

test "Ctrl+Z goes past a press that left the box as it was" {
  set_time_limit(120s)
  tab = open_with("v6", "dryLevel = 35")
  paste_over(tab, "sprig wipe\nsprig reset")
  tab.click(accept)
  tab.press("ctrl+z")
  expect tab.value(box) == "dryLevel = 35"
}

test "Ctrl+Z and redo give back whole files that end in a line break" {
  set_time_limit(120s)
  first = "dryLevel = 20\nventTemp = 30\n"
  second = "dryLevel = 35\npumpMinutes = 10{each("", "\n")}"
  tab = open_with("v6", first)
  paste_over(tab, second)
  for (key, text) in [
    ("ctrl+z", first),
    ("ctrl+shift+z", second),
    ("ctrl+z", first),
    ("ctrl+z", ""),
    ("ctrl+shift+z", first),
    ("ctrl+y", second),
  ] {
    tab.press(key)
    expect tab.value(box) == text
  }
}

test "Ctrl+Z and redo outlast a search, a pick and a choice, and an edit ends redo" {
  set_time_limit(120s)
  tab = open_with("v6", "dryLevel = 35")
  paste_over(tab, "ventTemp = 24")
  search_and_return(tab)
  tab.click("5.0 Elder")
  tab.type("Written for", "2.0")
  tab.press_in(box, "ctrl+z")
  expect tab.value(box) == "dryLevel = 35"
  tab.press("ctrl+y")
  expect tab.value(box) == "ventTemp = 24"
  for key in ["ctrl+z", "0", "ctrl+y"] { tab.press(key) }

  expect tab.value(box) == "dryLevel = 350" and tab.value("Written for") == "v2"
}

test "Ctrl+Z takes back a paste that made the text too long" {
  set_time_limit(120s)
  tab = open_with("v6", "dryLevel = 35")
  tab.paste(box, "x".repeat(100_000))
  expect alerts_of(tab) == ["That’s too long to translate. The limit is 100,000 characters."]
  tab.press("ctrl+z")
  expect tab.value(box) == "dryLevel = 35" and alerts_of(tab) == []
  expect summary_of(tab) == "Changed 1 line, held 0, flagged 0."
}

type Step =
  | paste
  | key
  | search
  | pick
  | choose
  | accept
  | undo
  | example
  | step_back
  | step_forward

const texts: List<Text> = ["sprig wipe", "sprig reset", "# b\nsprig restart", "logDays = 1\n"]

// A button that isn't there is skipped.
fn take_step(tab: BrowserTab, step: Step, edit rng: random.Rng) {
  match step {
    :paste => paste_over(tab, texts[rng.below(texts.size)])
    :key => tab.press_in(box, ["space", "enter", "tab"][rng.below(3)])
    :search => search_and_return(tab)
    :pick => tab.click(["3.0 Cedar", "5.0 Elder", "6.0 Fig"][rng.below(3)])
    :choose => tab.type("Written for", if tab.value("Written for") == "v2" { "5.0" } else { "2.0" })
    :accept => if tab.is_visible(accept) { tab.click(accept) }
    :undo => if tab.is_visible("Undo") { tab.click("Undo") }
    :example => {
      empty_box(tab)
      tab.click("Try an example")
    }
    :step_back => tab.press("ctrl+z")
    :step_forward => tab.press("ctrl+shift+z")
  }
}

test "whatever came before, Ctrl+Z and redo only give a text that the box has had since a press" {
  set_time_limit(120s)
  steps = Step.all[..] + [Step.paste, :accept, :accept, :step_back, :step_back, :step_back]
  var rng = random.new(u64(each(0..3)))
  tab = open_with("v6", "dryLevel = 20")
  var had: List<Text> = ["", "dryLevel = 20"]
  for _ in 0..80 {
    step = steps[rng.below(steps.size)]
    (before, was_offered) = (tab.value(box), tab.is_visible("Undo"))
    take_step(tab, step, edit rng)
    now = tab.value(box)
    match step {
      :step_back | :step_forward => {
        expect had.has(now)
        if now == before { expect tab.is_visible("Undo") == was_offered }
      }
      :example => had = [now]
      :accept | :undo if now != before => had = [now]
      else => had.push(now)
    }
  }
}

test "whatever came before, an edit leaves Written for as one's own choice, or else Not sure" {
  set_time_limit(120s)
  steps = Step.all[..] + [Step.paste, :paste, :paste, :pick, :undo]
  var rng = random.new(u64(each(0..3)))
  tab = open_with("v6", "sprig wipe")
  var own = "", own_before_accepting = "", lapses = 0
  for _ in 0..80 {
    should_accept = tab.is_visible(accept) and rng.below(4) > 0
    step = if should_accept { Step.accept } else { steps[rng.below(steps.size)] }
    (text, shown) = (tab.value(box), tab.value("Written for"))
    take_step(tab, step, edit rng)
    (is_altered, now) = (tab.value(box) != text, tab.value("Written for"))
    if step == :choose {
      own = now
    } else if step == :accept and is_altered {
      own_before_accepting = own
      if now != shown { own = "" }
    } else if step == :undo and is_altered {
      own = own_before_accepting
    } else if is_altered or step is :paste | :key | :example {
      expect now == own
      if now != shown {
        expect tab.has_text(role(:alert), "“Written for” is now “Not sure”")
        lapses += 1
      }
    } else {
      expect now == shown
    }
  }

  expect lapses > 0
}
