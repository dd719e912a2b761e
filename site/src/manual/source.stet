// Reads the manual's source, which is written once for all six releases.
//
//     # Watering                      A chapter.
//     ## dry-beds: When a bed is dry  A section, with its id and its heading.
//     Set {dry} in `sprig.conf`.      A paragraph. {dry} is that feature's name in each release.
//     - Sand: 20                      A bullet.
//     > {dry} = 35                    A line of an example.
//     [2-4] Anything above            Only in releases 2.0 to 4.0. Also [3], [3-] and [1-2,5-].
import ./feature { Feature }
import ./manual { Manual }
import ./release { Release }
import ./section { Block, BlockKind, Section, Span, Wording }

pub type SourceError =
  | bad_releases(line: Text)
  | bad_heading(line: Text)
  | outside_section(line: Text)
  | unclosed(line: Text)
  | repeated_id(id: Text)
  | no_such_feature(id: Text, release: Release)

type Line { releases: List<Release>, text: Text }

// A section's lines, before they're written out for each release.
type Draft { id: Text, chapter: Text, heading: Line, body: List<Line> = [] }

pub fn parse(source: Str, features: [Feature]) -> Manual {
  var sections = List<Section>()
  for draft in parse_drafts(source) {
    if sections.any(section => section.id == draft.id) { fail SourceError.repeated_id(draft.id) }
    wordings = Release.all.map(release => draft.wording_in(release, features))
    sections.push(Section(draft.id, draft.chapter, wordings))
  }

  Manual { sections, features }
}

fn parse_drafts(source: Str) -> List<Draft> {
  var drafts = List<Draft>(), chapter = ""
  for text in source.lines() {
    if text.is_blank() { continue }
    line = parse_line(text) else fail SourceError.bad_releases(text)

    if line.text.strip_prefix("# ") is some(title) {
      chapter = title
    } else if line.text.strip_prefix("## ") is some(rest) {
      (id, some(heading)) = rest.cut_text(": ") else fail SourceError.bad_heading(text)
      drafts.push(Draft { id, chapter, heading: Line { releases: line.releases, text: heading } })
    } else if drafts.last()?.chapter == chapter {
      drafts[drafts.size - 1].body.push(line)
    } else {
      fail SourceError.outside_section(text)
    }
  }

  drafts
}

fn parse_line(line: Str) -> Line? {
  rest = line.strip_prefix("[") else return Line { releases: Release.all, text: line }
  (ranges, text) = rest.cut_text("] ")
  var releases = List<Release>()
  for range in ranges.split(',') { releases.extend(try parse_range(range)) }

  Line { releases, text: try text }
}

fn parse_range(range: Str) -> List<Release>? {
  (from, to) = range.cut('-')
  first = try from.to_int()
  last = if to == "" { Release.all.size } else { try (to else from).to_int() }
  if not (1 <= first <= last <= Release.all.size) { return none }
  Release.all[first - 1..last]
}

fn Draft.wording_in(self, release: Release, features: [Feature]) -> Wording? {
  if not @heading.releases.has(release) { return none }

  var body = List<Block>()
  for line in @body {
    if not line.releases.has(release) { continue }
    block = parse_block(fill_in_names(line.text, release, features))
    if block.kind == :example and body.last()?.kind == BlockKind.example {
      body[body.size - 1].text.add("\n{block.text}")
    } else {
      body.push(block)
    }
  }

  Wording { heading: parse_block(fill_in_names(@heading.text, release, features)), body }
}

// This fails for a feature that the release doesn't have, so no page can tell a reader to use one.
fn fill_in_names(line: Str, release: Release, features: [Feature]) -> Text {
  parts = line.split('{').list()
  var filled: Text = parts[0]
  for part in parts[1..] {
    (id, some(after)) = part.cut('}') else fail SourceError.unclosed(line)
    missing = SourceError.no_such_feature(id, release)
    feature = features.first_where(feature => feature.id == id) else fail missing
    name = feature.name_in(release) else fail missing
    filled.add(if feature.is_code() { "`{name}`{after}" } else { "{name}{after}" })
  }

  filled
}

fn parse_block(line: Str) -> Block {
  if line.strip_prefix("> ") is some(code) {
    Block { kind: :example, text: code.replace("`", "") }
  } else if line.strip_prefix("- ") is some(item) {
    parse_prose(:bullet, item)
  } else {
    parse_prose(:paragraph, line)
  }
}

fn parse_prose(kind: BlockKind, line: Str) -> Block {
  if line.count("`") % 2 == 1 { fail SourceError.unclosed(line) }

  var text = "", code = List<Span>()
  for at, part in line.split('`').list() {
    if at % 2 == 1 {
      code.push(Span { start: text.size, end: text.size + part.size })
    }

    text.add(part)
  }

  Block { kind, text, code }
}
