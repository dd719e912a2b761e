// Compares the translation with a slow and plain one, which is written from README.md's rules and
// shares no code with it. That knows Sprig's special names by heart, and only reads ASCII.
import random
import ../manual/feature { Feature }
import ../manual/release { Release }
import ../sprig/names { features }
import ../sprig/sprig { handbook }
import ./acceptance
import ./helpers { job_in, translation_of }
import ./line { Line }
import ./report
import ./translation

fn is_name_byte(byte: u8?) -> Bool {
  (byte else ' ') is 'a'..='z' | 'A'..='Z' | '0'..='9' | '_' | '-'
}

// Cuts a line into whole names, runs of blanks and single marks.
fn tokens_of(text: Str) -> List<Text> {
  var tokens = List<Text>(), last_kind = ""
  for at, byte in text.bytes {
    is_joint = byte == '.' and is_name_byte(text.get(at - 1)) and is_name_byte(text.get(at + 1))
    kind = if is_name_byte(byte) or is_joint {
      "name"
    } else if byte is ' ' | '\t' {
      "blank"
    } else {
      ""
    }

    if kind == "" or kind != last_kind { tokens.push("") }
    tokens[tokens.size - 1].add(text[at..at + 1])
    last_kind = kind
  }

  tokens
}

fn marks_of(text: Str) -> List<Text> { tokens_of(text).filter(token => not token.is_blank()) }

// The line before its end comment. It takes a quoted stretch, or an escaped quote, at a stride.
fn code_in(text: Str) -> Text {
  var at = 0
  while at < text.size {
    rest = text[at..]
    if rest.starts_with(" #") or rest.starts_with("\t#") { return text[..at + 1] }
    if rest.starts_with("'") {
      at += 2 + (rest[1..].find('\'') else return text)
    } else if rest.starts_with(`"`) {
      at += 2 + (rest[1..].replace(`\"`, "__").find('"') else return text)
    } else {
      at += if rest.starts_with(`\"`) { 2 } else { 1 }
    }
  }

  text
}

fn feature_called(name: Str) -> Feature? {
  features.first_where(one => one.kind != :feature and not one.releases_called(name).is_empty())
}

data Draft {
  text: Text,
  output: Text = "",
  is_held: Bool = false,
  has_setting: Bool = false,
  has_reset: Bool = false,
}

fn draft_of(text: Str, release: Release, written_for: Release?) -> Draft {
  if text.trim().starts_with("#") { return Draft { text, output: text } }

  code = code_in(text)
  var draft = Draft { text }, tokens = tokens_of(text), renamed = Set<Int>()
  typed = tokens_of(code)
  for at, token in typed {
    is_command = token == "sprig" and at + 2 < typed.size and typed[at + 1].is_blank()
    name = if is_command { "sprig {typed[at + 2]}" } else { token }
    var feature = feature_called(name) else continue
    if name == "sprig reset" {
      if written_for is none or written_for == Release.v4 { draft.is_held = true }
      is_erase = written_for == Release.v5 or written_for == Release.v6
      feature =
        feature_called(if is_erase { "sprig wipe" } else { "sprig restart" }) else panic("?")
    }

    if feature.kind == :setting { draft.has_setting = true }
    now = feature.name_in(release) else ""
    if now == "" or (name == "lampHours") != (now == "lampHours") { draft.is_held = true }
    if (name == "pumpMinutes") != (now == "pumpMinutes") {
      time = time_in(text, now == "pumpMinutes")
      is_first = typed[..at].join("").is_blank()
      if time is none or (not is_first and typed[at + 1..].join("").trim().starts_with("=")) {
        draft.is_held = true
      } else if is_first {
        place = typed.find(marks_of(text)[2]) else panic("?")
        tokens[place] = "{time else 0}"
      }
    }

    tokens[if is_command { at + 2 } else { at }] = now.trim_prefix("sprig ")
    if is_command { renamed.add(at + 2) }
  }

  for at, token in tokens_of(text) {
    words = token.lower_ascii().split_in(ascii_set("-."))
    if words.has("reset") and not renamed.has(at) { draft.has_reset = true }
  }

  Draft { ..draft, output: tokens.join("") }
}

fn time_in(text: Str, to_minutes: Bool) -> Int? {
  [name, "=", digits] = marks_of(text.cut('#').0) else return none
  if feature_called(name)?.id != "run_time" or (name == "pumpMinutes") == to_minutes { return none }
  value = try digits.bytes.parse_digits(10)
  if digits.size > 9 or (to_minutes and value % 60 != 0) { return none }
  if to_minutes { value / 60 } else { value * 60 }
}

fn bed_of(text: Str) -> Text? {
  match marks_of(text.cut('#').0) {
    ["[", bed, "]"] if not bed.starts_with("-") => bed
    ["[", bed, "-", crop, "]"] => "{bed} - {crop}"
    else => none
  }
}

fn spaced_name_of(text: Str) -> Text? {
  [name, before, "=", after, _, ..] = tokens_of(code_in(text).trim()) else return none
  if is_name_byte(name[0]) and before.is_blank() and after.is_blank() { name } else { none }
}

fn setting_set_by(text: Str) -> Text? {
  [name, "=", ..] = marks_of(text) else return none
  feature = try feature_called(name)
  if feature.kind == :setting { feature.id } else { none }
}

fn is_check(text: Str) -> Bool {
  code = code_in(text)
  first = code.replace(";", " ").words().list().first() else return false
  first is "if" | "elif" | "else" | "while" | "until" | "for" | "case"
    or (not first.starts_with("#") and (code.contains("&&") or code.contains("||")))
}

// What becomes of one line.
data Outcome { output: Text, is_held: Bool = false, is_flagged: Bool = false }

fn outcome_of(one: Line) -> Outcome {
  Outcome { output: one.output(), is_held: one.is_held(), is_flagged: one.is_flagged() }
}

fn model(texts: [Text], release: Release, written_for: Release?) -> List<Outcome> {
  var drafts = texts.map(text => draft_of(text, release, written_for))
  headings = List.filled_by(
    texts.size,
    at => texts[..at + 1].find_last_where(text => bed_of(text) is not none),
  )
  for _ in texts {
    for at, text in texts {
      is_setting = drafts[at].has_setting or spaced_name_of(text) is not none
      if bed_of(text) is not none and release == :v1 { drafts[at].is_held = true }
      if headings[at] is some(above) and drafts[above].is_held and is_setting {
        drafts[at].is_held = true
      }

      for above in 0..at {
        if drafts[above].is_held and is_check(texts[above]) and not text.is_blank() {
          drafts[at].is_held = true
        }
      }

      if text.ends_with("\\")
          and at + 1 < texts.size
          and (drafts[at].is_held or drafts[at + 1].is_held) {
        drafts[at].is_held = true
        drafts[at + 1].is_held = true
      }
    }
  }

  keys = List.filled_by(texts.size, at => {
    bed = headings[at].map(above => bed_of(texts[above]) else "") else ""
    if drafts[at].is_held { none } else { setting_set_by(texts[at]).map(id => "{bed} {id}") }
  })

  List.filled_by(texts.size, at => {
    if texts[at].trim().starts_with("#") { return Outcome { output: texts[at] } }
    if drafts[at].is_held { return Outcome { output: "# {texts[at]}", is_held: true } }
    is_twice = keys[at] is not none and keys.count(other => other == keys[at]) > 1
    is_unknown = spaced_name_of(texts[at]) is some(name)
      and features.all(one => one.releases_called(name).is_empty())
    Outcome {
      output: drafts[at].output,
      is_flagged: is_twice or is_unknown or drafts[at].has_reset,
    }
  })
}

const nouns: List<Text> = [
  "dryLevel", "watering.start_below", "pumpMinutes", "maxRunSeconds", "watering.longest_run",
  "lampHours", "light.photoperiod", "maxCO2Level", "SMSGatewayURL", "sprig reset", "sprig \twipe",
  "sprig restart", "sprig.ini", "--dry-run", "Autopilot", "reset", "sprig", "x",
]

const marks: List<Text> = [
  " ",
  " ",
  "\t",
  " = ",
  "=",
  " # ",
  ".",
  "-",
  "_",
  "; ",
  "7",
  "/",
  " && ",
  "||",
  "#",
  "\t#",
  "'",
  `"`,
  `\"`,
]

const openings: List<Text> = [
  "if ", "elif ", "else; ", "while\t", "until ", "for ", "case ", "iffy ",
]

const values: List<Text> = ["0", "10", "90", "0600", "999999960", "1000000020", "2.5", ""]

// A line of one of the forms that the rules tell apart, or a jumble.
fn any_line(edit rng: random.Rng) -> Text {
  var text: Text = ["", "", "", "", "", " ", "\t", "# "][rng.below(8)]
  if rng.below(12) == 0 { text.add(openings[rng.below(openings.size)]) }
  match rng.below(8) {
    0 => text.add(["[a]", "[ b ]", "[ b - c ]", "[ -f x ]", ""][rng.below(5)])
    1..=5 => text.add(
      "{nouns[rng.below(nouns.size)]}{[" = ", "=", " ="][rng.below(3)]}{values[rng.below(values.size)]}"
    )
    else => text.add(nouns[rng.below(nouns.size)])
  }

  if rng.below(3) == 0 {
    for _ in 0..=rng.below(3) {
      text.add("{marks[rng.below(marks.size)]}{nouns[rng.below(nouns.size)]}")
    }
  }

  if rng.below(8) == 0 { "{text} \\" } else { text }
}

test "any text is translated as the plain model has it, and every change is reported" {
  set_time_limit(120s)
  release = Release.all[each(0..6)]
  var rng = random.new(u64(Int(release)))
  for _ in 0..400 {
    written_for = Release.all.get(rng.below(7))
    texts = List.filled_by(1 + rng.below(8), _ => any_line(edit rng))
    text = texts.join("\n") + "\n"
    job = job_in(release, written_for)
    translated = translation_of(text, job)
    expected = model(texts, release, written_for) + [Outcome { output: "" }]
    expect (text, translated.lines.map(outcome_of)) == (text, expected)
    expect translated.output() == expected.map(one => one.output).join("\n")

    // Just the lines below the first guard point to it, whatever else holds them.
    var guard: Int? = none
    for at, typed in texts {
      is_below = guard is not none and expected[at].is_held and not typed.is_blank()
      pointers = translated.lines[at].holds.filter_map(hold => {
        if hold is :guarded(number) { some(number) } else { none }
      })

      expect pointers == if is_below { [guard else 0] } else { [] }
      if guard is none and expected[at].is_held and is_check(typed) { guard = at + 1 }
    }

    entries = report.entries_of(translated.lines)
    for at, typed in texts {
      expect entries.any(one => one.number == at + 1)
        == (expected[at].output != typed or expected[at].is_flagged)
    }

    expect entries.is_sorted_by(one => (not one.is_held(), one.number))
    links = entries.flat_map(one => report.links_for(one, handbook, job))
    expect links.all(section => section.exists_in(release))

    // What comes out is right for the release, so there's nothing more to do to it.
    again = translation.translate(translated.output(), job_in(release, release))
    expect again?.output() == translated.output()
  }
}

test "so is every name, from each release that has it to every other" {
  for feature in features.filter(one => one.kind != :feature) {
    for from in feature.releases() {
      for to in Release.all {
        text = "{feature.name_in(from) else ""} = 120"
        output = translation.translate(text, job_in(to, from))?.output()
        expect output == model([text], to, from)[0].output
      }
    }
  }
}

test "end comments change nothing about a text's translation, but for the flag on a reset" {
  set_time_limit(120s)
  release = Release.all[each(0..6)]
  var rng = random.new(u64(Int(release)))
  for _ in 0..200 {
    job = job_in(release, Release.all.get(rng.below(7)))
    texts = List.filled_by(1 + rng.below(8), _ => any_line(edit rng))
    comments = texts.map(text => {
      is_open = text.has('"') or text.has('\'') or text.ends_with("\\") or text.is_blank()
      if is_open { "" } else { " # {any_line(edit rng).trim_suffix("\\")}" }
    })

    text = List.filled_by(texts.size, at => texts[at] + comments[at]).join("\n")
    plain = translation_of(texts.join("\n"), job)
    commented = translation_of(text, job)
    for at, one in commented.lines {
      was = plain.lines[at]
      expect (text, one.output(), one.holds) == (text, was.output() + comments[at], was.holds)
      if not comments[at].contains("reset") { expect one.flags == was.flags }
    }
  }
}

fn has_sprig_reset(text: Str) -> Bool {
  tokens = tokens_of(code_in(text)).map(token => if token.is_blank() { " " } else { token })
  not text.trim().starts_with("#") and "|{tokens.join("|")}|".contains("|sprig| |reset|")
}

fn reset_in(release: Release?) -> Str {
  match release {
    some(:v1 | :v2 | :v3) => "restarts"
    some(:v5 | :v6) => "erases"
    else => "is unsettled"
  }
}

// The box's lines after accepting, and what they're then written for.
fn model_accepted(
  texts: [Text],
  release: Release,
  written_for: Release?,
) -> (List<Text>, Release?) {
  lines = model(texts, release, written_for)
  is_at_stake = reset_in(release) != reset_in(written_for)
    and lines.any(one => not one.is_held and has_sprig_reset(one.output))
  is_clash =
    is_at_stake and lines.any(one => one.is_held and has_sprig_reset(one.output.trim_prefix("# ")))
  accepted = List.filled_by(texts.size, at => {
    Outcome { output, is_held, .. } = lines[at]
    if is_held or (is_clash and has_sprig_reset(output)) { texts[at] } else { output }
  })

  (accepted, if is_at_stake and not is_clash { release } else { written_for })
}

const commands: List<Text> = ["sprig reset", "sprig wipe", "sprig restart", "sprig reset lampHours"]

test "any text is accepted as the plain model has it, and still means what it did" {
  set_time_limit(120s)
  release = Release.all[each(0..6)]
  var rng = random.new(u64(Int(release)))
  for _ in 0..200 {
    written_for = Release.all.get(rng.below(7))
    texts = List.filled_by(1 + rng.below(8), _ => {
      if rng.below(4) == 0 { commands[rng.below(commands.size)] } else { any_line(edit rng) }
    })

    text = texts.join("\n") + "\n"
    job = job_in(release, written_for)
    before = translation_of(text, job)
    accepted = acceptance.accept(before, job, false) else panic("It would be too long.")
    (lines, now_for) = model_accepted(texts, release, written_for)
    expect (text, accepted.draft.text, accepted.draft.written_for)
      == (text, lines.join("\n") + "\n", now_for)

    // The translation is the same, with the same lines held and flagged, and no more to change.
    after = translation_of(accepted.draft.text, job_in(release, now_for))
    expect after.lines.map(outcome_of) == before.lines.map(outcome_of)
    expect after.lines.filter(one => one.is_changed()).map(one => one.number) == accepted.left

    // In 4.0, restarting and erasing each have a name that's never been the other's.
    for at, typed in texts {
      (was, now) = (draft_of(typed, :v4, written_for), draft_of(lines[at], :v4, now_for))
      if commands.has(typed) {
        expect (was.output, was.is_held) == (now.output, now.is_held)
      }
    }
  }
}
