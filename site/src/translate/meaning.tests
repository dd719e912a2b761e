import ./helpers { job_in }

fn rename_of(name: Str, job: Job) -> Rename {
  :present(rename) = job.meaning_of(name) else panic("{name} has no new name.")
  rename
}

test "the names to translate are those that people type" {
  names = job_in(:v3).names()
  expect names.has(each("dryLevel", "sprig wipe", "--pretend", "sprig.toml"))
  expect not names.has("Autopilot") and names.count(name => name == "sprig reset") == 1
}

test "a name with one meaning leads to the picked release's, whatever it was written for" {
  job = job_in(:v4, written_for: each(none, Release.v1, Release.v6))
  expect rename_of(each("ventTemp", "vent_setpoint", "climate.cool_above"), job).new_name()
    == "vent_setpoint"
  expect job.meaning_of("maxCO2Level") is :missing(feature) and feature.id == "co2"
}

test "sprig reset means what it did in the release that it was written for" {
  meant = Release.all.map(written_for => match job_in(:v4, written_for).meaning_of("sprig reset") {
    :present(rename) => rename.feature.id
    else => "?"
  })

  expect meant == ["restart", "restart", "restart", "?", "erase", "erase"]
  expect job_in(each(:v1, :v4, :v6)).meaning_of("sprig reset") is :unsettled
}

test "a rename has the reasons of just the steps that it crosses, in either direction" {
  for (name, release, steps) in [
    ("ventTemp", Release.v4, ""),
    ("ventTemp", Release.v6, "v5"),
    ("cooling_setpoint", Release.v6, ""),
    ("cooling_setpoint", Release.v4, "v5"),
    ("climate.cool_above", Release.v5, ""),
  ] {
    reasons = rename_of(name, job_in(release)).reasons()
    expect reasons.map(naming => naming.release.name).join(" ") == steps
  }
}

test "a pump time changes its unit at 3.0, and the lamps' hours change their meaning" {
  expect rename_of("pumpMinutes", job_in(each(:v3, :v6))).convert(10) == 600
  back = rename_of("watering.longest_run", job_in(:v2))
  expect back.convert(600) == 10 and back.convert(90) is none
  expect rename_of("maxRunSeconds", job_in(:v6)).keeps_unit()
  expect rename_of("light.photoperiod", job_in(:v3)).keeps_unit()
  lamps = rename_of("lampHours", job_in(:v6))
  expect not lamps.keeps_unit() and not lamps.converts_time()
}
