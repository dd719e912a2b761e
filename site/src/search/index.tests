import ./helpers { index_of }

fn sample() -> Index {
  lines = [
    "## vents: Opening vents",
    "Set `ventOpenTemp`.",
    "[4-] Fans help.",
    "## wind: Wind",
    "Ventilation stops.",
  ]
  index_of(lines)
}

fn lookup_of(typed: Str) -> Lookup { sample().look_up(words.find_words(typed)[0]) }

fn editions_with(typed: Str) -> List<Text> {
  lookup_of(typed).scores.keys().map(id => "{id.section} {id.first.number}")
}

test "a word finds its other forms, and the words that it begins" {
  expect lookup_of("vent").forms == Set.of(["vents", "vent", "ventilation"])
  expect lookup_of("vents").forms == Set.of(["vents", "vent"])
  expect lookup_of("ents").forms.is_empty()
}

test "a word is found inside an identifier, once for each edition" {
  expect editions_with("temp") == ["vents 1.0", "vents 4.0"]
  expect editions_with("fan") == ["vents 4.0"]
  expect editions_with("wind") == ["wind 1.0"]
}

test "a score says whether the word is in the heading" {
  scores = lookup_of("vent").scores
  expect scores.get(EditionId { section: "vents", first: :v1 })?.is_in_heading == true
  expect scores.get(EditionId { section: "wind", first: :v1 })?.is_in_heading == false
}

test "weights add up until they reach their limit" {
  expect add_weight(100, 2000) == 2100
  expect add_weight(max_weight - 1, each(1, 2, Int.max_value())) == max_weight
}
