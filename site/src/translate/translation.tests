import ../manual/release { Release }
import ./helpers { job_in, translation_of }
import ./report

fn output_in(release: Release, text: Str) -> Text { translation_of(text, job_in(release)).output() }

fn summary_in(release: Release, text: Str, written_for: Release? = none) -> Text {
  report.summary_of(translation_of(text, job_in(release, written_for)).lines)
}

test "every line break stays, and so do blank lines" {
  expect output_in(:v2, "\n\ndryLevel = 1\r\n \nlogDays\n")
    == "\n\nsoilDryLevel = 1\r\n \nlogDays\n"
  expect output_in(:v2, "") == ""
}

test "lines that a final backslash joins are held together, whichever is at fault" {
  expect output_in(:v1, "a\nb \\\n--dry-run \\\nsprig export\nc")
    == "a\n# b \\\n# --dry-run \\\n# sprig export\nc"
  expect output_in(:v1, "a \\\r\n--dry-run\r\n") == "# a \\\r\n# --dry-run\r\n"
  expect output_in(:v1, "a \\ \n--dry-run") == "a \\ \n# --dry-run"
  expect output_in(:v2, "a \\\n--dry-run") == "a \\\n--pretend"
}

test "a comment among joined lines is left alone, and a last backslash adds no line" {
  expect output_in(:v1, "a \\\n# b \\\n--dry-run") == "# a \\\n# b \\\n# --dry-run"
  expect output_in(:v1, "--dry-run \\\n# b\nc") == "# --dry-run \\\n# b\nc"
  expect output_in(:v1, "--dry-run \\\n") == "# --dry-run \\\n"
  expect output_in(:v1, "--dry-run \\\n\nc") == "# --dry-run \\\n# \nc"
}

test "1.0 holds a heading and the settings under it, but not what else is there" {
  text =
    "logDays = 1\n[a]\n\n# b\nlogDays=2\nventtemp = 3\nDIR=/card\nsprig export\nlogDays \\\n= 4"
  expect output_in(:v1, text)
    == "logDays = 1\n# [a]\n\n# b\n# logDays=2\n# venttemp = 3\nDIR=/card\nsprig dump\n# logDays \\\n# = 4"
  expect output_in(:v2, text) == text
  expect output_in(:v1, "[ -f sprig.toml ]\nlogDays = 1") == "[ -f sprig.ini ]\nlogDays = 1"
}

test "a dash between spaces doesn't make a heading a shell's test" {
  bed = "{each("[ bed 1 - tomatoes ]", "[bed 1 - tomatoes]")}\ndryLevel = 50"
  expect summary_in(:v1, bed) == "Changed 0 lines, held 2, flagged 0."
  expect summary_in(:v6, "dryLevel = 35\n{bed}") == "Changed 2 lines, held 0, flagged 0."
  expect summary_in(:v1, "[ -f sprig.toml ]\ndryLevel = 50") == "Changed 1 line, held 0, flagged 0."
}

test "any bed's name in brackets is a heading, and only the shell's own words make a test" {
  plain: List<Text> = ["bed", "1", "-", "--", "-1", "-(", "1-2", "cold-frame", "a-", "#2", "é", "!"]
  shell: List<Text> = ["-f", "-L", "-eq", "$a", "=", "!="]
  words = plain + shell
  for first in words {
    for second in words {
      for third in words {
        inside = "{first} {second} {third}"
        is_test = shell.has(first) or shell.has(second) or shell.has(third)
        expect (inside, output_in(:v1, "[ {inside} ]\nlogDays = 1").ends_with("# logDays = 1"))
          == (inside, not is_test)
        expect output_in(:v1, "[{inside}]\nlogDays = 1") == "# [{inside}]\n# logDays = 1"
      }
    }
  }
}

test "a heading that's held for another reason doesn't leave its settings to other beds" {
  expect output_in(:v5, "[a]# SMSGatewayURL\nlogDays = 1\n[b]\nlogDays = 2")
    == "# [a]# SMSGatewayURL\n# logDays = 1\n[b]\nhistory_retention = 2"
  expect output_in(:v5, "SMSGatewayURL = x\\\n[a]\nlogDays = 1")
    == "# SMSGatewayURL = x\\\n# [a]\n# logDays = 1"
}

test "a held line with && or || holds what's below it, and one without doesn't" {
  check = "sprig upgrade --dry-run"
  guard = "{check} {each("&&", "|| exit 1")}"
  expect output_in(:v1, "{guard}\nsprig backup a") == "# {guard}\n# sprig backup a"
  expect summary_in(:v1, "{guard}\nsprig backup a") == "Changed 0 lines, held 2, flagged 0."
  expect output_in(:v1, "{check}\nsprig backup a") == "# {check}\nsprig save a"
  expect summary_in(:v1, "{check}\nsprig backup a") == "Changed 1 line, held 1, flagged 0."
}

test "so does one whose first word is a shell's check" {
  indent = each("", " \t", "\u{feff}")
  for start in ["if ", "elif\t", "else;", "while ", "until ", "for((", "case ", "if("] {
    expect output_in(:v1, "{indent}{start}--dry-run\nb").ends_with("\n# b")
  }

  for start in ["iffy ", "If ", "for_all ", "case=", "then ", "echo if ", "a | ", "a & "] {
    expect output_in(:v1, "{indent}{start} --dry-run\nb").ends_with("\nb")
  }
}

test "a line is a guard whatever holds it, and only if it's held" {
  expect output_in(:v1, "a\nif\\\n--dry-run\nb") == "a\n# if\\\n# --dry-run\n# b"
  expect output_in(:v1, "[a]\ngrep logDays x &&\nb") == "# [a]\n# grep logDays x &&\n# b"
  expect output_in(:v1, "if a\n--dry-run\n# b && c\nd") == "if a\n# --dry-run\n# b && c\nd"
}

test "below a guard, a blank line is only held if a backslash joins it to another" {
  expect output_in(:v1, "if --dry-run\n \t\na \\\n\nb\n")
    == "# if --dry-run\n \t\n# a \\\n# \n# b\n"
}

test "an end comment is left as it was typed, and holds nothing" {
  text = """
    dryLevel = 35 # was 40 before lampHours went up
    watering.longest_run = 600 # was pumpMinutes
    muteBetween = "22:00-07:00" # see SMSGatewayURL
    [cucumbers] # see SMSGatewayURL
    pumpMinutes = 10 # was pumpMinutes = 5
    """
  expect output_in(:v6, text) == """
    watering.start_below = 35 # was 40 before lampHours went up
    watering.longest_run = 600 # was pumpMinutes
    quiet_hours = "22:00-07:00" # see SMSGatewayURL
    [cucumbers] # see SMSGatewayURL
    watering.longest_run = 600 # was pumpMinutes = 5
    """
  expect summary_in(:v6, text) == "Changed 3 lines, held 0, flagged 0."
}

test "nor does it make a guard or a bed's setting, but its final backslash joins lines" {
  check = "sprig upgrade --dry-run # a && b"
  expect output_in(:v1, "{check}\nsprig backup a") == "# {check}\nsprig save a"
  expect summary_in(:v1, "{check}\nsprig backup a") == "Changed 1 line, held 1, flagged 0."
  expect output_in(:v1, "[a]\necho # logDays\nb = # c") == "# [a]\necho # logDays\nb = # c"
  expect output_in(:v1, "a # b \\\n--dry-run") == "# a # b \\\n# --dry-run"
}

test "it starts at the first # after a space or a tab, outside quotes" {
  for start in ["a #", "a\t#", `"a #" #`, `'"' #`, `"'" #`, `a\' #`, `'a\' #`, `"a\\" #`, "a# #"] {
    expect output_in(:v6, "{start} logDays") == "{start} logDays"
  }

  for start in ["a#", "a $#", `"a #"`, `'a #'`, `"a\" #"`, `"it's #"`, "it's #"] {
    expect output_in(:v6, "{start} logDays") == "{start} history_retention"
  }
}

test "the limit is on characters, however many bytes they take" {
  mark = each("a", "\n", "é", "🌱")
  expect translate(mark.repeat(100_000), job_in(:v3)) is not none
  expect translate(mark.repeat(100_001), job_in(:v3)) is none
}

test "a name is translated or held whatever is on its line, and no line is lost" (
  before: Text,
  after: Text,
  release: Release,
) {
  text = "ventTemp {before} reset{after}[{before}]\n{after} = {before}"
  output = output_in(release, text)
  name = [
    "ventTemp", "ventOpenTemp", "ventOpenTemp", "vent_setpoint", "cooling_setpoint",
    "climate.cool_above",
  ][Int(release)]
  expect output.starts_with("{name} ") or output.starts_with("# ventTemp ")
  expect output.count("\n") == text.count("\n")
}
