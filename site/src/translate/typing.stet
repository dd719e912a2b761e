// The steps of Ctrl+Z and redo. A browser's own are changes to be played back, and can make a text
// that the box never had: after the page has filled it, and in Chromium after a final line break.
// These are whole texts.
import extra/undo

pub type Direction = back | forward

// `run_end` is where a key would go on from the last one, and so be a part of the same step.
pub type Typing {
  pub readonly text: Text,
  steps: undo.History<Text> = undo.History<Text>.new(),
  run_end: Size? = none,
}

// There's no going back past `text`.
pub fn Typing.new(text: Str) -> Typing { Typing { text } }

// Takes the box's text after an edit.
pub fn Typing.add(edit self, text: Str) {
  if text == @text { return }

  (start, end) = difference(@text, text)
  is_key = text[start..end].char_count() == 1 and text.size == @text.size + end - start
  before = replace(edit @text, text)
  if not (is_key and @run_end == start) { @steps.record(before) }
  @run_end = if is_key { end } else { none }
}

// Returns where the caret goes, or none if there's no step to take.
pub fn Typing.step(edit self, direction: Direction) -> Size? {
  before = copy @text
  has_stepped = match direction {
    :back => @steps.undo(edit @text)
    :forward => @steps.redo(edit @text)
  }

  if not has_stepped { return none }

  @run_end = none
  difference(before, @text).1
}

// The start and the end of what's new in `after`.
fn difference(before: Str, after: Str) -> (Size, Size) {
  start = after.common_prefix(before).size
  (start, after.size - after[start..].common_suffix(before[start..]).size)
}
