import ../manual/source
import ../sprig/sprig { handbook }

test "each kind of slip is corrected" {
  expect suggest(Index(handbook), each("humidty", "humiddity", "humidaty", "humidtiy"))
    == "humidity"
}

test "a correction keeps the rest of the query, and its capitals" {
  expect suggest(Index(handbook), "“soilDryLevle” FRSOT tnak?") == "“soilDryLevel” FROST tank?"
}

test "known, half-typed, short and hopeless words are left alone" {
  expect suggest(Index(handbook), each("", "webhook", "humi", "drylevel", "tnk", "hmdty")) is none
}

test "the first half of a contraction isn't taken for a slip" {
  expect suggest(Index(handbook), "valve doesn't close") is none
}

test "any contraction is kept as it was typed, while the slips around it are corrected" {
  verb = each("does", "did", "has", "have", "had", "are", "was", "were", "could", "would", "need")
  index = Index(source.parse("## a: Tank {verb}", []))
  mark = each("'", "’")
  for word in ["{verb}n{mark}t", "{verb.upper_ascii()}N{mark}T"] {
    expect suggest(index, "{word} tnak{mark}s {word}") == "{word} tank{mark}s {word}"
  }
}

test "of two corrections, the one in more sections is offered" {
  index = Index(source.parse("## a: Task\n## b: Tank\n## c: Tank", []))
  expect suggest(index, "tark") == "tank"
}
