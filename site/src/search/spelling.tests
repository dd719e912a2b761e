import ./helpers { index_of, sprig_index }

test "each kind of slip is corrected" {
  expect suggest(sprig_index, each("humidty", "humiddity", "humidaty", "humidtiy")) == "humidity"
}

test "a correction keeps the rest of the query, and its capitals" {
  expect suggest(sprig_index, "“soilDryLevle” FRSOT tnak?") == "“soilDryLevel” FROST tank?"
}

test "known, half-typed, short and hopeless words are left alone" {
  expect suggest(sprig_index, each("", "webhook", "humi", "drylevel", "tnk", "hmdty")) is none
}

test "the first half of a contraction isn't taken for a slip" {
  expect suggest(sprig_index, "valve doesn't close") is none
}

test "any contraction is kept as it was typed, while the slips around it are corrected" {
  verb = each("does", "did", "has", "have", "had", "are", "was", "were", "could", "would", "need")
  index = index_of(["## a: Tank {verb}"])
  mark = each("'", "’")
  for word in ["{verb}n{mark}t", "{verb.upper_ascii()}N{mark}T"] {
    expect suggest(index, "{word} tnak{mark}s {word}") == "{word} tank{mark}s {word}"
  }
}

test "of two corrections, the one in more sections is offered" {
  index = index_of(["## a: Task", "## b: Tank", "## c: Tank"])
  expect suggest(index, "tark") == "tank"
}
