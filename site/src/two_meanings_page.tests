// Searching for "reset", which only `sprig reset` has, and that has been the name of two commands.
import test_tabs { css, open_tab, role }

with test_tabs

const warning = "Take care: “sprig reset” means different things in different releases."

const notes_in_v5: List<Text> = [
  "In 5.0, this command is called sprig reset",
  "In 5.0, this command is called sprig restart",
]

test "the word stands for both commands among other words" {
  tab = open_tab("/?release=v5&q=reset+controller")
  expect tab.texts(css(".hit h3")) == ["Restarting a stuck controller", "Erasing everything"]
  expect tab.texts(role(:status)) == ["Found 2 sections in Sprig 5.0."]
  expect tab.texts(css(".alert")) == [warning] and tab.texts(css(".headline")) == notes_in_v5
  expect tab.texts(css(".caption")) == List.filled(6, "2 found")
}

test "so it does alone, in any of its forms" {
  tab = open_tab("/?release=v5")
  tab.type("Search", each("reset", "resetting"))
  expect tab.texts(css(".hit h3")) == ["Erasing everything", "Restarting a stuck controller"]
  expect tab.texts(css(".hit mark")) == ["sprig reset", "sprig restart"]
  expect tab.texts(css(".alert")) == [warning] and tab.texts(css(".headline")) == notes_in_v5
  expect tab.texts(css(".caption")) == [3, 3, 3, 2, 2, 2].map(count => "{count} found")
}

test "the warning and both notes stay when the other words fit just one command" {
  tab = open_tab("/?release=v5&q=reset+password")
  expect tab.texts(css(".hit h3")) == ["Erasing everything"]
  expect tab.texts(css(".alert")) == [warning] and tab.texts(css(".headline")) == notes_in_v5
}

test "partial matches get the warning too" {
  tab = open_tab("/?release=v3&q=factory+reset")
  expect tab.texts(css(".hit h3")).sorted()
    == ["Editing the settings file", "Erasing everything", "Restarting a stuck controller"]
  expect tab.texts(role(:status))
    == ["No section has all of those words. Found 3 sections with some of them in Sprig 3.0."]
  expect tab.texts(css(".alert")) == [warning]
}

test "a word that other names have, or that only begins alike, gets no warning" {
  tab = open_tab("/?release=v5")
  tab.type("Search", each("sprig", "reservoir"))
  expect tab.count(css(".hit")) > 0 and tab.count(css(".alert")) == 0
}
