test "compound identifiers are split into their words" {
  expect split("soilDryLevel") == ["soil", "dry", "level"]
  expect split("watering.start_below") == ["watering", "start", "below"]
  expect split("--dry-run") == ["dry", "run"]
  expect split("SMSGatewayURL") == ["sms", "gateway", "url"]
  expect split("maxCO2Level") == ["max", "co2", "level"]
  expect split("QUIET_HOURS") == ["quiet", "hours"]
}

test "anything but a letter or a digit of English only separates words" {
  expect split("“At 2 °C” — cold!") == ["at", "2", "c", "cold"]
  expect split(each("", "  ", "?!", "温室")) == []
}

test "words keep every letter and digit, and say where they were" (text: Text) {
  expect split(text).join("").bytes == text.lower_ascii().bytes.filter(is_in_word)
  for word in find_words(text) {
    expect text[word.span.start..word.span.end].lower_ascii() == word.text
  }
}

test "the forms of a word share a stem" {
  expect stem(each("calibrating", "calibrated", "calibrates")) == stem("calibrate")
  expect stem(each("dripping", "drips")) == stem("drip")
  expect stem(each("passes", "passing")) == stem("pass")
  expect stem("readings") == stem("reading")
  expect stem("batteries") == stem("battery")
  expect stem("tomatoes") == stem("tomato")
  expect stem("gases") == stem("gas") and stem("hoses") == stem("hose")
}

// Made-up words of one syllable, each with its forms as English would spell them.
fn families() -> List<List<Text>> {
  var found = List<List<Text>>()
  for onset in ["f", "th", "spr"] {
    for vowel in ["a", "e", "i", "o", "u"] {
      for last in ["d", "g", "l", "n", "p", "t"] {
        root = "{onset}{vowel}{last}"
        found.push([root, "{root}s", "{root}{last}ed", "{root}{last}ing"])
        found.push(["{root}e", "{root}es", "{root}ed", "{root}ing"])
      }

      for (last, plural) in [("ng", "s"), ("w", "s"), ("y", "s"), ("x", "es"), ("ss", "es")] {
        root = "{onset}{vowel}{last}"
        found.push([root, "{root}{plural}", "{root}ed", "{root}ing"])
      }
    }
  }

  for root in ["us", "ag", "ic"] { found.push(["{root}e", "{root}es", "{root}ed", "{root}ing"]) }
  for root in ["dr", "spr"] {
    found.push(["{root}y", "{root}ies", "{root}ied", "{root}ying"])
  }

  found
}

test "short words share a stem just when they're forms of one word" {
  var owners = Map<Text, Text>()
  for forms in families() {
    for form in forms { expect (form, stem(form)) == (form, stem(forms[0])) }

    owner = owners.get_or_insert(stem(forms[0]), forms[0])
    expect owner == forms[0]
  }
}

test "short words and numbers aren't worn down" {
  word = each("bed", "red", "gas", "ring", "6000")
  expect stem(word) == word
}

test "a hyphen joins two letters, but not a digit to anything" {
  expect find_hyphenated("Wi-Fi, 12-volt, bed-2, 3-4").map(word => word.text) == ["wifi"]
}
