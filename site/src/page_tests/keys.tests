// Going through the results by keyboard.
import test_tabs { css, open_tab }

with test_tabs

test "the arrows go through the results of every chapter, and back to the field" {
  tab = open_tab("/?q=tank")
  for (key, focused) in [
    ("down", "Drawing from a water tank"),
    ("down", "Adding wireless sensors"),
    ("up", "Drawing from a water tank"),
    ("up", "Search"),
  ] {
    tab.press(key)
    expect tab.is_focused(focused)
  }
}

test "Enter goes to the best result and then opens it, and a shortcut leads back to the field" {
  tab = open_tab("/?q=tank")
  tab.press("enter")
  tab.press("enter")
  expect tab.texts(css("#section-text h2")) == ["Drawing from a water tank"]
  tab.press("escape")
  expect tab.is_focused("Drawing from a water tank")
  tab.press(each("/", "ctrl+k"))
  expect tab.is_focused("Search") and tab.value("Search") == "tank"
}

test "with no results, the keys leave the focus in the field" {
  tab = open_tab("/?q=zebra")
  tab.press(each("down", "up", "enter"))
  expect tab.is_focused("Search")
}

test "Shift and an arrow leave the focus in the field" {
  tab = open_tab("/?q=tank")
  tab.press(each("shift+up", "shift+down"))
  expect tab.is_focused("Search")
  tab.press("down")
  expect tab.is_focused("Drawing from a water tank")
}

test "the arrows are left to the browser while any modifier is held, in the field or on a result" {
  tab = open_tab("/?q=tank")
  for focused in ["Search", "Drawing from a water tank"] {
    for modifier in ["shift", "ctrl", "alt", "meta", "ctrl+shift"] {
      for arrow in ["up", "down"] {
        tab.press("{modifier}+{arrow}")
        expect (modifier, arrow, tab.is_focused(focused)) == (modifier, arrow, true)
      }
    }

    tab.press("down")
  }
}
