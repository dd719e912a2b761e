// Every name that Sprig's settings, commands, files and features have had.
import ../manual/feature { Feature, named, removed }
import ../manual/release { Release }

// From this release on, a settings file can have a heading for each bed.
pub const beds_since = Release.v2

pub const features: List<Feature> = [
  Feature {
    id: "dry",
    kind: :setting,
    home: "dry-beds",
    history: [
      named(:v1, "dryLevel"),
      named(:v2, "soilDryLevel", reason: "It was being mistaken for a setting about dry air."),
      named(:v4, "moisture_threshold"),
      named(:v6, "watering.start_below"),
    ],
  },
  Feature {
    id: "run_time",
    kind: :setting,
    home: "run-time",
    history: [
      named(:v1, "pumpMinutes", unit: :minutes),
      named(
        :v3,
        "maxRunSeconds",
        reason: "It counts seconds instead of minutes, so multiply an older value by 60.",
        unit: :seconds,
      ),
      named(:v6, "watering.longest_run", unit: :seconds),
    ],
  },
  Feature {
    id: "rain",
    kind: :setting,
    home: "rain",
    history: [
      named(:v3, "rainSkipMm"), named(:v4, "rain_skip_depth"),
      named(:v6, "watering.skip_after_rain"),
    ],
  },
  Feature {
    id: "tank",
    kind: :setting,
    home: "tank",
    history: [named(:v2, "tankLowMark"), named(:v5, "reservoir_reserve")],
  },
  Feature {
    id: "away",
    kind: :feature,
    home: "away",
    history: [
      named(:v1, "Holiday mode"),
      named(:v3, "Away mode", reason: "People used it for weekends too."),
      named(:v5, "Autopilot", reason: "It looks after the vents as well as the water."),
    ],
  },
  Feature {
    id: "pulse",
    kind: :feature,
    home: "pulse",
    history: [named(:v4, "Pulse watering"), named(:v6, "Cycle and soak")],
  },
  Feature {
    id: "vent",
    kind: :setting,
    home: "vents",
    history: [
      named(:v1, "ventTemp"),
      named(:v2, "ventOpenTemp"),
      named(:v4, "vent_setpoint"),
      named(:v5, "cooling_setpoint", reason: "It starts the fans too."),
      named(:v6, "climate.cool_above"),
    ],
  },
  Feature {
    id: "wind",
    kind: :setting,
    home: "wind",
    history: [named(:v2, "windLockSpeed"), named(:v5, "storm_limit")],
  },
  Feature {
    id: "frost",
    kind: :feature,
    home: "frost",
    history: [
      named(:v1, "Frost guard"),
      named(:v3, "Cold snap protection"),
      named(:v5, "Frost guard", reason: "Nobody had stopped calling it that."),
    ],
  },
  Feature {
    id: "heat",
    kind: :setting,
    home: "heating",
    history: [
      named(:v1, "minNightTemp"), named(:v4, "heating_setpoint"), named(:v6, "climate.heat_below"),
    ],
  },
  Feature {
    id: "mist",
    kind: :setting,
    home: "misting",
    history: [named(:v2, "targetRHPercent"), named(:v4, "humidity_target")],
  },
  Feature {
    id: "co2",
    kind: :setting,
    home: "co2",
    history: [named(:v5, "maxCO2Level"), named(:v6, "climate.co2_ceiling")],
  },
  Feature {
    id: "day",
    kind: :setting,
    home: "lamps",
    history: [
      named(:v2, "lampHours", unit: :hours_of_lamps),
      named(
        :v3,
        "dayLength",
        reason: "Daylight counts toward it, so the lamps run for less time.",
        unit: :hours_of_light,
      ),
      named(:v6, "light.photoperiod", unit: :hours_of_light),
    ],
  },
  Feature { id: "shade", kind: :setting, home: "shade", history: [named(:v4, "shade_above_lux")] },
  Feature {
    id: "moon",
    kind: :feature,
    home: "moon",
    history: [
      named(:v1, "Moon calendar"),
      removed(:v4, "Three seasons of trials found that the radishes didn't care."),
    ],
  },
  Feature {
    id: "poll",
    kind: :setting,
    home: "sampling",
    history: [
      named(:v1, "pollRate"), named(:v3, "sampleInterval"), named(:v6, "sensors.read_every"),
    ],
  },
  Feature {
    id: "pair",
    kind: :command,
    home: "wireless",
    history: [named(:v2, "sprig pair"), named(:v5, "sprig adopt")],
  },
  Feature {
    id: "calibrate",
    kind: :command,
    home: "calibrating",
    history: [named(:v1, "sprig calibrate")],
  },
  Feature {
    id: "quiet",
    kind: :setting,
    home: "quiet",
    history: [named(:v2, "muteBetween"), named(:v4, "quiet_hours")],
  },
  Feature {
    id: "sms",
    kind: :setting,
    home: "sms",
    history: [
      named(:v1, "SMSGatewayURL"),
      removed(:v5, "Push notifications took the place of text messages."),
    ],
  },
  Feature {
    id: "keep",
    kind: :setting,
    home: "history",
    history: [named(:v1, "logDays"), named(:v4, "history_retention")],
  },
  Feature {
    id: "export",
    kind: :command,
    home: "exporting",
    history: [named(:v1, "sprig dump"), named(:v2, "sprig export")],
  },
  Feature {
    id: "backup",
    kind: :command,
    home: "backups",
    history: [
      named(:v1, "sprig save"),
      named(:v3, "sprig backup"),
      named(:v6, "sprig snapshot", reason: "It includes the sensors' history."),
    ],
  },
  Feature {
    id: "trial",
    kind: :flag,
    home: "upgrading",
    history: [named(:v2, "--pretend"), named(:v4, "--dry-run")],
  },
  Feature {
    id: "port",
    kind: :setting,
    home: "dashboard",
    history: [named(:v1, "HTTPPort"), named(:v3, "dashboardPort"), named(:v6, "network.listen_on")],
  },
  Feature {
    id: "restart",
    kind: :command,
    home: "restarting",
    history: [
      named(:v1, "sprig reset"),
      named(
        :v4,
        "sprig restart",
        reason: "It only turns the controller off and on, and keeps your settings.",
      ),
    ],
  },
  Feature {
    id: "erase",
    kind: :command,
    home: "erasing",
    history: [
      named(:v1, "sprig wipe"),
      named(:v5, "sprig reset", reason: "Take care with old scripts: this erases every setting."),
    ],
  },
  Feature {
    id: "file",
    kind: :file,
    home: "settings-file",
    history: [named(:v1, "sprig.ini"), named(:v4, "sprig.toml")],
  },
]
