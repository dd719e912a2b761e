// Puts a translation's changed lines in place of those that were typed.
import ../manual/release { Release }
import ./line { Line }
import ./meaning { Job }
import ./translation { Translation }

// What someone has given to be translated.
pub data Draft { text: Text = "", written_for: Release? = none }

// `name_at_stake` is a new name that the old "Written for" would have taken for something else.
// `left` has the numbers of the changed lines that stay as they were typed because of that.
pub data Acceptance { draft: Draft, name_at_stake: Text?, left: List<Int> }

// Returns none if the text would be too long.
//
// The text will be translated again, and a name that two features have had goes by "Written for".
// So that moves to the picked release if a new name needs it to. If a line that stays needs it not
// to, no one choice suits both, and the lines with that new name have to wait.
pub fn accept(translated: Translation, job: Job) -> Acceptance? {
  lines = translated.lines
  name_at_stake = lines.filter_map(one => misread_name(one, job)).first()
  moved = Job { ..job, written_for: job.release }
  should_move = name_at_stake is not none and lines.all(one => allows_move(one, job, moved))
  next = if should_move { moved } else { job }

  var kept = List<Line>(), left = List<Int>()
  for one in lines {
    is_left = misread_name(one, next) is not none
    if is_left { left.push(one.number) }
    kept.push(
      if one.is_changed() and not is_left {
        one
      } else {
        Line { number: one.number, text: one.text }
      }
    )
  }

  text = Translation { lines: kept }.output()
  if text.char_count() > translation.most_characters { return none }
  Acceptance { draft: Draft { text, written_for: next.written_for }, name_at_stake, left }
}

// A name that accepting would put in the line, and that `job` wouldn't take for the same feature.
fn misread_name(one: Line, job: Job) -> Text? {
  if not one.is_changed() { return none }

  for made in one.edits {
    rename = made.change.rename()
    if job.feature_meant_by(rename.new_name()) != rename.feature { return rename.new_name() }
  }

  none
}

fn allows_move(one: Line, job: Job, moved: Job) -> Bool {
  if one.is_changed() { return misread_name(one, moved) is none }
  one.spots.all(spot => moved.feature_meant_by(spot.name) == job.feature_meant_by(spot.name))
}
