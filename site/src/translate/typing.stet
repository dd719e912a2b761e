// The steps of Ctrl+Z and redo. A browser's own are changes to be played back, and can make a text
// that the box never had: after the page has filled it, and in Chromium after a final line break.
// These are whole texts.
import extra/undo

pub type Direction = back | forward

// `latest` is the newest of those texts. It's needed here because the field has written over the
// box's by the time that it tells of an edit.
//
// `run_end` is where a key would go on from the last one, and so be a part of the same step.
pub type Typing {
  latest: Text,
  steps: undo.History<Text> = undo.History<Text>.new(),
  run_end: Size? = none,
}

// There's no going back past `text`.
pub fn Typing.new(text: Str) -> Typing { Typing { latest: text } }

// Takes the box's text after an edit.
pub fn Typing.add(edit self, text: Str) {
  if text == @latest { return }

  (start, end) = difference(@latest, text)
  is_key = text[start..end].char_count() == 1 and text.size == @latest.size + end - start
  before = replace(edit @latest, text)
  if not (is_key and @run_end == start) { @steps.record(before) }
  @run_end = if is_key { end } else { none }
}

// Changes the box's text, and returns where the caret goes, or none if there's no step to take.
pub fn Typing.step(edit self, direction: Direction, edit text: Text) -> Size? {
  has_stepped = match direction {
    :back => @steps.undo(edit @latest)
    :forward => @steps.redo(edit @latest)
  }

  if not has_stepped { return none }

  @run_end = none
  before = replace(edit text, @latest)
  difference(before, text).1
}

// The start and the end of what's new in `after`.
fn difference(before: Str, after: Str) -> (Size, Size) {
  start = after.common_prefix(before).size
  (start, after.size - after[start..].common_suffix(before[start..]).size)
}
