import ../manual/release { Release }
import ./helpers { job_in, translation_of }

// Each flag in brief, after the number of its line.
fn flags_in(release: Release, text: Str) -> List<Text> {
  translated = translation_of(text, job_in(release, :v2))
  translated.lines.flat_map(one => one.flags.map(flag => match flag {
    :set_twice(setting, other, more) => "{one.number}: {setting.id} on {other} +{more}"
    :unknown(name) => "{one.number}: {name}?"
    :stray_word(word, _, _) => "{one.number}: {word}!"
  }))
}

test "lines that set one setting are flagged, by whichever of its names and however spaced" {
  expect flags_in(:v4, "dryLevel = 1\nventTemp = 2\n  moisture_threshold=3\ndryLevel =4")
    == ["1: dry on 3 +1", "3: dry on 1 +1", "4: dry on 1 +1"]
}

test "each bed has its own settings, and a heading that comes again is the same bed" {
  expect flags_in(:v4, "logDays=1\n[a]\nlogDays=2\n[b]\nlogDays=3\n[ a ]\nlogDays=4")
    == ["3: keep on 7 +0", "7: keep on 3 +0"]
}

test "a held line, a comment and a mention set nothing" {
  other = each("lampHours = 4", "# dayLength = 4", "echo dayLength = 4", "dayLength")
  expect flags_in(:v4, "dayLength = 14\n{other}") == []
  expect flags_in(:v4, "sprig.ini = 1\nsprig.toml = 2") == []
}

test "name = value is flagged if it has those spaces, and no release has the name" {
  expect flags_in(:v4, "venttemp = 24\n\tmy.dryLevel  =\t1\nlüfter = 2")
    == ["1: venttemp?", "2: my.dryLevel?", "3: lüfter?"]
  expect flags_in(:v4, each("DIR=/card", "a =1", "test a = b", "Autopilot = on", "# a = 1")) == []
  expect flags_in(:v4, "venttemp = maxCO2Level") == []
}

test "the word reset is flagged outside a name, in any case and beside any mark" {
  text = each(
    "$SPRIG reset",
    "Sprig RESET",
    "sprig $\{1:-reset}",
    "sprig \"reset\"",
    "sprig reset.sh",
    "reset; sprig reset",
    "sprig reset # then reset it",
    "sprig\u{a0}reset",
  )

  expect flags_in(:v6, text) == ["1: reset!"]
  expect flags_in(:v6, "sprig \\\nreset") == ["2: reset!"]
}

test "it isn't flagged in a name, a longer word, a comment or a held line" {
  text = each("sprig  reset", "preset", "resets", "do_reset", "# reset", "reset SMSGatewayURL")
  expect flags_in(:v6, text) == []
}
