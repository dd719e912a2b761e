import ./feature { Naming }

const features: List<Feature> = [
  Feature {
    id: "dry",
    kind: :setting,
    history: [Naming { release: :v1, name: "dryLevel" }, Naming { release: :v4, name: "dry_at" }],
  },
  Feature { id: "away", kind: :feature, history: [Naming { release: :v3, name: "Away mode" }] },
]

fn parse_lines(lines: [Str]) -> Manual { parse(lines.join("\n"), features) }

test "each release is written with its own names" {
  section = parse_lines(["# Water", `[3-] ## dry: In {away}`, `- Set {dry} low.`]).sections[0]
  expect (section.id, section.chapter) == ("dry", "Water")
  expect section.editions.map(edition => edition.run.label()) == ["3.0", "4.0–6.0"]
  expect section.wording_in(:v4) == Wording {
    heading: Block { text: "In Away mode" },
    body: [Block { kind: :bullet, text: "Set dry_at low.", code: [Span { start: 4, end: 10 }] }],
  }
}

test "a line appears only in the releases that it names" {
  section = parse_lines(["## a: A", "[1-2,5-] x", "[2] y"]).sections[0]
  texts = Release.all.map(release => {
    wording = section.wording_in(release) else panic("The section is in every release.")
    wording.body.map(block => block.text).join("")
  })

  expect texts == ["x", "xy", "", "", "x", "x"]
}

test "the lines of an example make one block" {
  section = parse_lines(["## a: A", "> [bed]", `> {dry} = 35`]).sections[0]
  expect section.editions[0].wording.body
    == [Block { kind: :example, text: "[bed]\ndryLevel = 35" }]
}

test "a release can't mention a feature that it doesn't have" {
  expect parse_lines(["[2-] ## a: A", `Use {away}.`]) fails SourceError.no_such_feature("away", :v2)
  expect parse_lines(["## a: A", `Use {typo}.`]) fails SourceError.no_such_feature("typo", :v1)
}

test "mistakes in the source are refused" {
  expect parse_lines([
    "## a: A",
    each("[0] x", "[7-] x", "[4-2] x", "[a] x", "[2"),
  ]) fails SourceError.bad_releases(_)
  expect parse_lines(["## a: A", each("`open", `{dry`)]) fails SourceError.unclosed(_)
  expect parse_lines(["## No id"]) fails SourceError.bad_heading(_)
  expect parse_lines(["## a: A", "## a: B"]) fails SourceError.repeated_id("a")
  expect parse_lines(["## a: A", "# Next", "Stray"]) fails SourceError.outside_section("Stray")
}
