// Searching for `sprig reset`, which has been the name of two commands, or just for "reset".
import test_tabs { css, open_tab, role }
import ./helpers { captions, warning }

with test_tabs

const notes_in_v5: List<Text> = [
  "In 5.0, this command is called sprig reset",
  "In 5.0, this command is called sprig restart",
]

test "a name that passed to another command gets a note for each meaning" {
  tab = open_tab("/?release=v6&q=sprig+reset")
  expect tab.texts(css(".alert")) == [warning]
  expect tab.texts(css(".topic")) == ["Erasing everything", "Restarting a stuck controller"]
  expect tab.texts(css(".headline")) == [
    "In 6.0, this command is called sprig reset",
    "In 6.0, this command is called sprig restart",
  ]
}

test "that name gets its warning beside another name of one of its commands" {
  tab = open_tab("/?release=v3")
  tab.type("Search", each("sprig wipe or sprig reset", "sprig reset or sprig restart"))
  expect tab.texts(css(".alert")) == [warning]
}

test "in a release where that name means neither command, each note gives the command's own" {
  tab = open_tab("/?release=v4&q=sprig+reset")
  expect tab.texts(css(".alert")) == [warning]
  expect tab.texts(css(".hit h3")) == ["Restarting a stuck controller", "Erasing everything"]
  expect tab.texts(css(".headline code")) == ["sprig restart", "sprig wipe"]
  expect tab.texts(css(".detail")) == [
    "sprig reset is an older name for it, used in 1.0–3.0.",
    "sprig reset is a later name for it, used in 5.0–6.0.",
  ]
}

test "the word reset stands for both commands among other words" {
  tab = open_tab("/?release=v5&q=reset+controller")
  expect tab.texts(css(".hit h3")) == ["Restarting a stuck controller", "Erasing everything"]
  expect tab.texts(role(:status)) == ["Found 2 sections in Sprig 5.0."]
  expect tab.texts(css(".alert")) == [warning] and tab.texts(css(".headline")) == notes_in_v5
  expect tab.texts(css(".caption")) == captions([2, 2, 2, 2, 2, 2])
}

test "so it does alone, in any of its forms" {
  tab = open_tab("/?release=v5")
  tab.type("Search", each("reset", "resetting"))
  expect tab.texts(css(".hit h3")) == ["Erasing everything", "Restarting a stuck controller"]
  expect tab.texts(css(".hit mark")) == ["sprig reset", "sprig restart"]
  expect tab.texts(css(".alert")) == [warning] and tab.texts(css(".headline")) == notes_in_v5
  expect tab.texts(css(".caption")) == captions([3, 3, 3, 2, 2, 2])
}

test "the warning and both notes stay when the other words fit just one command" {
  tab = open_tab("/?release=v5&q=reset+password")
  expect tab.texts(css(".hit h3")) == ["Erasing everything"]
  expect tab.texts(css(".alert")) == [warning] and tab.texts(css(".headline")) == notes_in_v5
}

test "partial matches get the warning too" {
  tab = open_tab("/?release=v3&q=factory+reset")
  expect tab.texts(css(".hit h3")).sorted()
    == ["Editing the settings file", "Erasing everything", "Restarting a stuck controller"]
  expect tab.texts(role(:status))
    == ["No section has all of those words. Found 3 sections with some of them in Sprig 3.0."]
  expect tab.texts(css(".alert")) == [warning]
}

test "a word that other names have, or that only begins alike, gets no warning" {
  tab = open_tab("/?release=v5")
  tab.type("Search", each("sprig", "reservoir"))
  expect tab.count(css(".hit")) > 0 and tab.count(css(".alert")) == 0
}
