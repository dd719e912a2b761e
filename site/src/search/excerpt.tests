// Writes the excerpt as the page does, but with brackets round each match.
fn quote(body: List<Block>, forms: List<Text>, names: List<Text> = []) -> Text {
  wording = Wording { heading: Block { text: "Heading" }, body }
  excerpt = pick(wording, Highlights { forms: Set.of(forms), names }) else return "none"
  var text = if excerpt.is_cut_before { "…" } else { "" }
  for piece in excerpt.pieces {
    text.add(if piece.style.is_match { "[{piece.text}]" } else { piece.text })
  }

  if excerpt.is_cut_after { text + "…" } else { text }
}

test "matches keep their own case, even inside an identifier" {
  body: List<Block> = [Block { text: "Dry at 2 °C: soilDryLevel, drying" }]
  expect quote(body, ["dry", "c"]) == "[Dry] at 2 °[C]: soil[Dry]Level, drying"
}

test "a name is marked whole, but not inside a longer name" {
  body: List<Block> = [Block { text: "dry_at, not dry_at_night or undry_at. dry_at" }]
  expect quote(body, [], names: ["dry_at"]) == "[dry_at], not dry_at_night or undry_at. [dry_at]"
}

test "the block with the most different matches is quoted, and prose before an example" {
  body: List<Block> = [
    Block { text: "fan fan fans" },
    Block { kind: :example, text: "fan = vent" },
    Block { text: "A fan or a vent." },
  ]
  expect quote(body, ["fan", "fans", "vent"]) == "A [fan] or a [vent]."
}

test "with no match in the body, the excerpt is its opening" {
  expect quote([Block { text: "First." }, Block { text: "Second." }], ["heading"]) == "First."
  expect quote([], ["heading"]) == "none"
}

test "a long block is cut between words, around the busiest place" {
  padding = "pépinière ".repeat(30)
  body: List<Block> = [Block { text: "fan {padding}fan vent {padding}end" }]
  (before, after) = ("pépinière ".repeat(6), " pépinière".repeat(11))
  expect quote(body, ["fan", "vent"]) == "…{before}[fan] [vent]{after}…"
}

test "an empty name matches nowhere, not even inside a character" {
  expect quote([Block { text: "…" }], [], names: [""]) == "…"
}

test "any text can be quoted without cutting a character in two" (text: Text, name: Text) {
  set_time_limit(120s)
  long = "{text}{name} ".repeat(9)
  expect quote([Block { text: long }], words.split(text), names: [name]) != "none"
}
