import ../manual/release { Release }
import ./helpers { job_in }

fn line_in(release: Release, text: Str, written_for: Release? = none) -> Line {
  job = job_in(release, written_for)
  translate_line(1, text, job, job.names())
}

fn is_held_in(release: Release, text: Str) -> Bool { line_in(release, text).output() == "# {text}" }

test "every name on a line is changed, and nothing else is" {
  line = line_in(:v6, "sprig\tsave é && ./sprig   reset; Holiday mode, sprig.ini", :v2)
  expect line.output() == "sprig\tsnapshot é && ./sprig   restart; Holiday mode, sprig.toml"
  expect line.pieces().filter(one => one.style.is_match).map(one => one.text)
    == ["sprig\tsnapshot", "sprig   restart", "sprig.toml"]
}

test "a line that's right already, or is a comment, isn't changed" {
  text = each("soilDryLevel = 3", "sprig  calibrate", "# dryLevel", " \t#maxCO2Level", "")
  line = line_in(:v3, text)
  expect line.output() == text and not line.is_changed() and not line.is_held()
}

test "one name that can't be translated holds the whole line, for each reason once" {
  line = line_in(:v5, "  sprig dump SMSGatewayURL; sprig reset; echo SMSGatewayURL")
  expect line.output() == "#   sprig dump SMSGatewayURL; sprig reset; echo SMSGatewayURL"
  expect line.holds is [:missing(_), :unsettled(_)] and not line.is_changed()
}

test "a pump time is converted between minutes and seconds" {
  for (release, text, output) in [
    (Release.v2, "watering.longest_run = 600", "pumpMinutes = 10"),
    (Release.v6, "maxRunSeconds = 90", "watering.longest_run = 90"),
    (Release.v6, "pumpMinutes=999999999", "watering.longest_run=59999999940"),
    (Release.v3, "\tpumpMinutes\t=  010#dryLevel", "\tmaxRunSeconds\t=  600#soilDryLevel"),
    (Release.v1, "maxRunSeconds = 0 \r", "pumpMinutes = 0 \r"),
  ] {
    expect line_in(release, text).output() == output
  }
}

test "a pump time that needs converting is held if it has another form, or isn't whole minutes" {
  text = each(
    "pumpMinutes = 2.5",
    "pumpMinutes = 1000000000",
    "pumpMinutes = 0000000001",
    "pumpMinutes = -5",
    "pumpMinutes = \"5\"",
    "pumpMinutes = 5 5",
    "pumpMinutes = 5 \\",
    "pumpMinutes =",
    "grep pumpMinutes log",
    "export pumpMinutes=5",
  )

  expect is_held_in(:v6, text) and line_in(:v2, text).output() == text
  expect line_in(:v2, "maxRunSeconds = 90").holds is [:not_whole(_, 90)]
}

test "a # that touches a pump time can name the setting, but not give it a second time" {
  expect line_in(:v3, "pumpMinutes = 2# pumpMinutes is low").output()
    == "maxRunSeconds = 120# maxRunSeconds is low"
  expect line_in(:v2, "maxRunSeconds = 60# watering.longest_run").output()
    == "pumpMinutes = 1# pumpMinutes"
  expect is_held_in(:v3, "pumpMinutes = 2# was pumpMinutes = 5")
  expect is_held_in(:v3, "{each("dryLevel", "maxRunSeconds")} = 2# see pumpMinutes")
}

test "the lamps' hours are held just when their meaning would change" {
  expect is_held_in(each(:v1, :v3, :v6), "lampHours = 4")
  expect is_held_in(:v2, each("dayLength = 14", "light.photoperiod = 14"))
  expect line_in(:v4, "light.photoperiod = 14").output() == "dayLength = 14"
  expect line_in(:v2, "lampHours = 4").output() == "lampHours = 4"
}
