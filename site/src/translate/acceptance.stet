// Puts a translation's changed lines in place of those that were typed.
import ../manual/release { Release }
import ./faithful
import ./line { Line }
import ./meaning { Job }
import ./translation { Translation }

// What someone has given to be translated. If `is_moved`, it wasn't they who chose `written_for`
// but `accept`, and it's only right for this very text.
pub data Draft { text: Text = "", written_for: Release? = none, is_moved: Bool = false }

// `name_at_stake` is a new name that the old "Written for" would have taken for something else.
// `left` has the numbers of the changed lines that stay as they were typed because of that.
pub data Acceptance { draft: Draft, name_at_stake: Text?, left: List<Int> }

// Returns none if the text would be too long. `was_moved` is the old draft's `is_moved`.
//
// The text will be translated again, and a name that two features have had goes by "Written for".
// So that moves to the picked release if a new name needs it to. If a line that stays needs it not
// to, no one choice suits both, and the lines with that new name have to wait.
pub fn accept(translated: Translation, job: Job, was_moved: Bool) -> Acceptance? {
  // No line is lost or added, and only a changed one is altered, to its translation.
  claim if result is some(Acceptance { draft, .. }) {
    parts = draft.text.bytes.parts('\n')
    parts.size == translated.lines.size and every at, one in translated.lines {
      parts[at] == one.text.bytes or (is_changed(one) and parts[at] == faithful.output_of(one))
    }
  }

  // Every changed line is accepted, unless a new name in it would be mistaken and it's in `left`.
  claim if result is some(Acceptance { draft, left, .. }) {
    every at, one in translated.lines {
      if is_changed(one) and (has_clear_names(one, job) or not left.has(one.number)) {
        draft.text.bytes.parts('\n')[at] == faithful.output_of(one)
      }
    }
  }

  // "Written for" only moves for such a name, and only to the picked release.
  claim if result is some(Acceptance { draft, .. }) and draft.written_for != job.written_for {
    draft.written_for == job.release
      and any one in translated.lines { is_changed(one) and not has_clear_names(one, job) }
  }

  // A choice that accepting made, now or earlier, never passes for the reader's own.
  claim if result is some(Acceptance { draft, .. }) {
    draft.is_moved == (was_moved or draft.written_for != job.written_for)
  }

  // A restart never becomes an erase. Each new name is taken for the feature that it was put in
  // for, and in a line that stays, each name is taken for what it was before.
  claim if result is some(Acceptance { draft, .. }) {
    next = Job { ..job, written_for: draft.written_for }
    every at, one in translated.lines {
      part = draft.text.bytes.parts('\n')[at]
      (is_changed(one) and part == faithful.output_of(one) and has_clear_names(one, next))
        or (part == one.text.bytes and is_read_alike(one, job, next))
    }
  }

  claim if result is some(Acceptance { draft, .. }) { draft.text.char_count() <= 100_000 }

  lines = translated.lines
  name_at_stake = lines.filter_map(one => misread_name(one, job)).first()
  moved = Job { ..job, written_for: job.release }
  should_move = name_at_stake is not none and lines.all(one => allows_move(one, job, moved))
  next = if should_move { moved } else { job }

  var kept = List<Line>(), left = List<Int>()
  for one in lines {
    is_left = misread_name(one, next) is not none
    if is_left { left.push(one.number) }
    kept.push(
      if one.is_changed() and not is_left {
        one
      } else {
        Line { number: one.number, text: one.text }
      }
    )
  }

  text = Translation { lines: kept }.output()
  if text.char_count() > translation.most_characters { return none }
  draft = Draft { text, written_for: next.written_for, is_moved: was_moved or should_move }
  Acceptance { draft, name_at_stake, left }
}

// A name that accepting would put in the line, and that `job` wouldn't take for the same feature.
fn misread_name(one: Line, job: Job) -> Text? {
  claim (result is none) == (not is_changed(one) or has_clear_names(one, job))

  if not one.is_changed() { return none }

  for made in one.edits {
    rename = made.change.rename()
    if job.feature_meant_by(rename.new_name()) != rename.feature { return rename.new_name() }
  }

  none
}

fn allows_move(one: Line, job: Job, moved: Job) -> Bool {
  claim result
    == if is_changed(one) { has_clear_names(one, moved) } else { is_read_alike(one, job, moved) }

  if one.is_changed() { return misread_name(one, moved) is none }
  one.spots.all(spot => moved.feature_meant_by(spot.name) == job.feature_meant_by(spot.name))
}

spec fn is_changed(one: Line) -> Bool { one.holds.is_empty() and not one.edits.is_empty() }

spec fn has_clear_names(one: Line, job: Job) -> Bool {
  every made in one.edits {
    rename = made.change.rename()
    rename.to.name is some(name) and job.feature_meant_by(name) == rename.feature
  }
}

spec fn is_read_alike(one: Line, job: Job, next: Job) -> Bool {
  every spot in one.spots {
    next.feature_meant_by(spot.name) == job.feature_meant_by(spot.name)
  }
}
