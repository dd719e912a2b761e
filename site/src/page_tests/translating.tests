// The tab that translates settings and scripts.
import test_tabs { BrowserTab, css, open_tab }
import ./helpers {
  accept, alerts_of, box, copy_from, is_kept_to_itself, open_with, paste_over, search_and_return,
  summary_of, translate_tab, warning,
}

with test_tabs

const settings = """
  # dryLevel tuned in May
  dryLevel = 35
  pumpMinutes = 10  # big beds

    ventTemp=24
  SMSGatewayURL = secret
  """

fn entries_of(tab: BrowserTab) -> List<Text> { tab.texts(css(".entry")) }

test "a settings file is shown for the picked release, with its changes highlighted" {
  tab = open_with("v5", settings)
  expect copy_from(tab) == """
    # dryLevel tuned in May
    moisture_threshold = 35
    maxRunSeconds = 600  # big beds

      cooling_setpoint=24
    # SMSGatewayURL = secret
    """
  expect tab.is_visible("Copied.")
  expect tab.texts(css("#translation mark"))
    == ["moisture_threshold", "maxRunSeconds", "600", "cooling_setpoint", "#"]
  expect summary_of(tab) == "Changed 3 lines, held 1, flagged 0."
  expect entries_of(tab) == [
    "Line 6 Held Sprig 5.0 doesn’t have the setting SMSGatewayURL. It was removed after 4.0. Push notifications took the place of text messages.",
    "Line 2 Changed dryLevel became moisture_threshold. Renamed in 2.0. It was being mistaken for a setting about dry air. Deciding when a bed is dry",
    "Line 3 Changed pumpMinutes became maxRunSeconds. 10 minutes is 600 seconds. Limiting how long the pump runs",
    "Line 5 Changed ventTemp became cooling_setpoint. Renamed in 5.0. It starts the fans too. Opening the roof vents",
  ]
  expect tab.count(css(".entry a")) == 3

  tab.click("1.0 Alder")
  expect copy_from(tab) == settings and tab.count(css("#translation mark")) == 0
  expect summary_of(tab) == "Changed 0 lines, held 0, flagged 0." and entries_of(tab) == []
}

test "a script's commands and files are translated, and a stray reset gets the warning" {
  tab = open_with(
    "v6",
    """
      sprig save may.sprig && ./sprig   reset
      sprig wipe
      cp /card/sprig.ini sprig.ini.bak
      $SPRIG reset
      echo "Holiday mode" my_dryLevel dryLevels
      """,
  )
  tab.type("Written for", "2.0")
  expect copy_from(tab) == """
    sprig snapshot may.sprig && ./sprig   restart
    sprig reset
    cp /card/sprig.toml sprig.ini.bak
    $SPRIG reset
    echo "Holiday mode" my_dryLevel dryLevels
    """
  expect summary_of(tab) == "Changed 3 lines, held 0, flagged 1."
  entries = entries_of(tab)
  expect entries[1]
    == "Line 2 Changed sprig wipe became sprig reset. Renamed in 5.0. Take care with old scripts: this erases every setting. Erasing everything"
  expect entries[3]
    == "Line 4 Flagged The word “reset” isn’t in a recognized name here, so it was left as it is. {warning} In 6.0, restarting is sprig restart and erasing is sprig reset. Restarting a stuck controller Erasing everything"
}

test "sprig reset goes by Written for, and is held if that doesn't settle it" {
  tab = open_with("v3", "sprig dump a.csv; sprig reset")
  for (choice, output) in [("5.0", "sprig wipe"), ("1.0", "sprig reset")] {
    tab.type("Written for", choice)
    expect copy_from(tab) == "sprig export a.csv; {output}"
  }

  for (choice, advice) in [
    ("4.0", "In 4.0 it meant neither. Check what this was written for."),
    ("Not sure", "Choose what this was written for, and it can be translated."),
  ] {
    tab.type("Written for", choice)
    expect copy_from(tab) == "# sprig dump a.csv; sprig reset"
    expect summary_of(tab) == "Changed 0 lines, held 1, flagged 0."
    expect entries_of(tab) == [
      "Line 1 Held {warning} In 3.0, restarting is sprig reset and erasing is sprig wipe. {advice} Restarting a stuck controller Erasing everything",
    ]
  }
}

test "a pump time is converted, or else held with the reason" {
  tab = open_with("v2", "watering.longest_run = 600\nmaxRunSeconds = 90\ngrep pumpMinutes log")
  reason = "Renamed in 3.0. It counts seconds instead of minutes, so multiply an older value by 60. Limiting how long the pump runs"
  expect copy_from(tab) == "pumpMinutes = 10\n# maxRunSeconds = 90\ngrep pumpMinutes log"
  expect entries_of(tab) == [
    "Line 2 Held maxRunSeconds is pumpMinutes in 2.0, but 90 seconds isn’t a whole number of minutes. {reason}",
    "Line 1 Changed watering.longest_run became pumpMinutes. 600 seconds is 10 minutes. Limiting how long the pump runs",
  ]

  tab.click("6.0 Fig")
  expect copy_from(tab)
    == "watering.longest_run = 600\nwatering.longest_run = 90\n# grep pumpMinutes log"
  expect entries_of(tab)[0]
    == "Line 3 Held pumpMinutes is watering.longest_run in 6.0, but a time is only converted on a line that’s just the name, = and up to nine digits. {reason}"
}

test "the lamps' hours are held, with their new name and the reason" {
  tab = open_with("v4", "lampHours = 4\nlight.photoperiod = 14")
  expect copy_from(tab) == "# lampHours = 4\ndayLength = 14"
  expect entries_of(tab)[0]
    == "Line 1 Held lampHours is dayLength in 4.0, but its number means something else. Renamed in 3.0. Daylight counts toward it, so the lamps run for less time. Running grow lamps"
  tab.click("2.0 Birch")
  expect copy_from(tab) == "lampHours = 4\n# light.photoperiod = 14"
}

test "1.0 holds what it lacks, the lines joined to that, and a bed's settings" {
  tab = open_with(
    "v1",
    "moisture_threshold = 35\nmaxCO2Level = 900\nsprig upgrade \\\n  --dry-run\n[cucumbers]\nmoisture_threshold = 50",
  )
  expect copy_from(tab)
    == "dryLevel = 35\n# maxCO2Level = 900\n# sprig upgrade \\\n#   --dry-run\n# [cucumbers]\n# moisture_threshold = 50"
  expect summary_of(tab) == "Changed 1 line, held 5, flagged 0."
  expect entries_of(tab)[..5] == [
    "Line 2 Held Sprig 1.0 doesn’t have the setting maxCO2Level. It first appears in 5.0.",
    "Line 3 Held A backslash joins it to line 4, which is held.",
    "Line 4 Held Sprig 1.0 doesn’t have the flag --dry-run. It first appears in 2.0. Upgrading to a new release",
    "Line 5 Held Sprig 1.0 doesn’t have headings for beds. They first appear in 2.0.",
    "Line 6 Held It’s under the bed’s heading on line 5, which is held, so it would apply to other beds. Deciding when a bed is dry",
  ]
}

test "what's below a held check is held, until the check is mended" {
  rest = "if grep -q SMSGatewayURL sprig.ini; then\n  # start over\n  sprig wipe\nfi\n\necho done"
  tab = open_with("v6", "sprig save a\n{rest}")
  expect copy_from(tab) == """
    sprig snapshot a
    # if grep -q SMSGatewayURL sprig.ini; then
      # start over
    #   sprig wipe
    # fi

    # echo done
    """
  expect summary_of(tab) == "Changed 1 line, held 4, flagged 0."
  why = "Held It’s below the check on line 2, which is held, so it could run unchecked."
  expect entries_of(tab)[1..4] == ["Line 4 {why}", "Line 5 {why}", "Line 7 {why}"]

  if each(true, false) {
    tab.click(accept)
    expect tab.value(box) == "sprig snapshot a\n{rest}"
  } else {
    paste_over(tab, "sprig save a\n{rest.replace("SMSGatewayURL", "tomatoes")}")
    expect summary_of(tab) == "Changed 3 lines, held 0, flagged 0."
  }
}

test "below a check, an entry gives the line's own reasons, then its heading, and then the check" {
  tab = open_with(
    "v1",
    """
      sprig upgrade --dry-run || exit 1
      [cucumbers]
      dryLevel = 50
      if grep -q maxCO2Level sprig.toml; then
      echo done
      """,
  )
  heading =
    "It’s under the bed’s heading on line 2, which is held, so it would apply to other beds."
  check = "It’s below the check on line 1, which is held, so it could run unchecked."
  expect summary_of(tab) == "Changed 0 lines, held 5, flagged 0."
  expect entries_of(tab)[1..] == [
    "Line 2 Held Sprig 1.0 doesn’t have headings for beds. They first appear in 2.0. {check}",
    "Line 3 Held {heading} {check} Deciding when a bed is dry",
    "Line 4 Held Sprig 1.0 doesn’t have the setting maxCO2Level. It first appears in 5.0. {heading} {check}",
    "Line 5 Held {check}",
  ]
}

test "a check that's only held by a backslash guards the very line that holds it" {
  tab = open_with("v1", "sprig backup a && \\\n  sprig upgrade --dry-run\n\necho done")
  check = "It’s below the check on line 1, which is held, so it could run unchecked."
  expect summary_of(tab) == "Changed 0 lines, held 3, flagged 0."
  expect copy_from(tab) == "# sprig backup a && \\\n#   sprig upgrade --dry-run\n\n# echo done"
  expect entries_of(tab) == [
    "Line 1 Held A backslash joins it to line 2, which is held.",
    "Line 2 Held Sprig 1.0 doesn’t have the flag --dry-run. It first appears in 2.0. {check} Upgrading to a new release",
    "Line 4 Held {check}",
  ]
}

test "a reset in an end comment is flagged and left, and one after any other # is translated" {
  tab = open_with(
    "v6",
    "echo \"job #3\"; sprig reset\necho $#; sprig reset\nsprig save a # then sprig reset",
  )
  tab.type("Written for", "2.0")
  expect copy_from(tab) == """
    echo "job #3"; sprig restart
    echo $#; sprig restart
    sprig snapshot a # then sprig reset
    """
  expect summary_of(tab) == "Changed 3 lines, held 0, flagged 1."
  expect tab.texts(css(".entry .which"))
    == ["Line 1 Changed", "Line 2 Changed", "Line 3 Changed Flagged"]
  expect entries_of(tab)[2]
    .contains("The word “reset” is in a comment here, so it was left as it is. {warning}")
}

test "a setting that's set twice and an unknown name are flagged, and still translated" {
  rest = "moisture_threshold = 40\nventtemp = 24\nDIR=/card\n[cucumbers]"
  tab = open_with("v4", "dryLevel = 35\n{rest}\nsoilDryLevel = 50")
  expect copy_from(tab) == "moisture_threshold = 35\n{rest}\nmoisture_threshold = 50"
  expect summary_of(tab) == "Changed 2 lines, held 0, flagged 3."
  expect entries_of(tab) == [
    "Line 1 Changed Flagged dryLevel became moisture_threshold. Renamed in 2.0. It was being mistaken for a setting about dry air. Line 2 sets the same thing. Deciding when a bed is dry",
    "Line 2 Flagged Line 1 sets the same thing. Deciding when a bed is dry",
    "Line 3 Flagged No release has the name venttemp.",
    "Line 6 Changed soilDryLevel became moisture_threshold. Deciding when a bed is dry",
  ]
}

test "the text outlasts reading and searching, but is never stored, and goes at a reload" {
  tab = open_with("v5", settings)
  tab.type("Written for", "1.0")
  always(
    () => is_kept_to_itself(tab),
    () => {
      tab.click("Opening the roof vents")
      expect tab.texts(css("#section-text p code")) == ["cooling_setpoint"]
      tab.click("Close")
      expect tab.value(box) == settings and tab.value("Written for") == "v1"

      search_and_return(tab)
      expect tab.value(box) == settings and tab.value("Written for") == "v1"
    },
  )

  tab.reload()
  tab.click(translate_tab)
  expect tab.value(box) == "" and tab.value("Written for") == "" and is_kept_to_itself(tab)
}

test "an empty box offers an example, and nothing to copy" {
  tab = open_tab("/")
  tab.click(translate_tab)
  expect not tab.is_visible("Copy")
  tab.click("Try an example")
  expect tab.is_focused(box) and not tab.is_visible("Try an example")
  expect copy_from(tab).contains("soilDryLevel = 35")
}

test "the translation follows each key, and the box keeps /, Enter and the arrows" {
  tab = open_with("v2", "dryLeve")
  for (key, shown) in [
    ("l", "soilDryLevel"),
    ("/", "soilDryLevel/"),
    ("enter", "soilDryLevel/|"),
    ("b", "soilDryLevel/|b"),
    ("up", "soilDryLevel/|b"),
    ("left", "soilDryLevel/|b"),
    ("a", "adryLevel/|b"),
    ("down", "adryLevel/|b"),
    ("c", "adryLevel/|bc"),
  ] {
    tab.press(key)
    expect tab.is_focused(box) and tab.texts(css(".line")).join("|") == shown
  }
}

test "the longest text is translated, and one character more gets just a message" {
  set_time_limit(120s)
  tab = open_with("v6", "dryLevel = 3500\n".repeat(6250))
  tab.click("Copy")
  expect tab.copied() == "watering.start_below = 3500\n".repeat(6250)
  expect summary_of(tab) == "Changed 6,250 lines, held 0, flagged 6,250."
  tab.click("Next page")
  expect entries_of(tab).size == 100 and tab.texts(css(".entry .which b"))[0] == "Line 101"
  expect tab.has_text(css(".entry"), "Line 1 and 6,248 others set the same thing.")
  tab.press_in(box, "x")
  expect alerts_of(tab) == ["That’s too long to translate. The limit is 100,000 characters."]
  expect tab.count(css("#translation, #report")) == 0 and not tab.is_visible("Copy")
}

test "a report's last page has what's left, and goes when the report gets shorter" {
  tab = open_with("v2", "{"dryLevel\n".repeat(100)}maxCO2Level\nventOpenTemp")
  tab.click("Next page")
  expect tab.texts(css(".entry .which b")) == ["Line 100"]
  tab.click("1.0 Alder")
  expect tab.texts(css(".entry .which b")) == ["Line 101", "Line 102"]
}
