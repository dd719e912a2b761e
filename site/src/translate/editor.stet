// The translator's box, and what each edit, press or choice does to it.
import ../manual/release { Release }
import ./acceptance { Draft }
import ./meaning { Job }
import ./translation { Translation }
import ./typing { Direction, Typing }

// What the page has to say. The first three are about the last press of "Accept changes". The last
// says that an edit has ended the "Written for" that such a press chose.
pub type Notice =
  | too_long
  | moved(name: Text, release: Release)
  | left(name: Text, numbers: List<Int>)
  | lapsed(release: Release)

// The page's field writes straight to `draft.text`, and then calls `note_edit`.
//
// There are two ways back. The Undo button gives `before_accepting`, and is offered while there is
// one. Ctrl+Z goes through `typing`.
pub type Editor {
  pub draft: Draft = Draft {},
  pub readonly notice: Notice? = none,
  before_accepting: Draft? = none,
  typing: Typing = Typing(""),
}

pub fn Editor.new() -> Editor { Editor {} }

pub fn Editor.offers_undo(self) -> Bool { @before_accepting is not none }

// Pasting the same text counts too, since another script can be spelled just like the accepted one.
pub fn Editor.note_edit(edit self) {
  // A "Written for" that the page chose ends here, and one that the reader chose stays.
  claim @draft == if old @draft.is_moved { Draft { text: old @draft.text } } else { old @draft }
  claim not @offers_undo()

  @typing.add(@draft.text)
  @before_accepting = none

  // The notice of that outlasts further edits, or the next key would take it away.
  if @notice is not some(:lapsed(_)) { @notice = none }
  if @draft.is_moved {
    @notice = @draft.written_for.map(release => Notice.lapsed(release))
    @draft = Draft { text: @draft.text }
  }
}

// Ctrl+Z or redo, which is an edit like any other. Returns where the caret goes, or none if there's
// no step to take.
pub fn Editor.step(edit self, direction: Direction) -> Size? {
  caret = try @typing.step(direction, edit @draft.text)
  @note_edit()
  caret
}

pub fn Editor.choose_written_for(edit self, release: Release?) {
  @draft.written_for = release
  @draft.is_moved = false
  @end_undo_and_notice()
}

// Picking another release does just this.
pub fn Editor.end_undo_and_notice(edit self) {
  @before_accepting = none
  @notice = none
}

// Returns whether the box changed. If it didn't, an earlier offer of Undo stands.
pub fn Editor.accept(edit self, translated: Translation, job: Job) -> Bool {
  accepted = acceptance.accept(translated, job, @draft.is_moved) else {
    @notice = :too_long
    return false
  }

  @notice = accepted.name_at_stake.map(name => {
    if accepted.left.is_empty() {
      Notice.moved(name, job.release)
    } else {
      Notice.left(name, accepted.left)
    }
  })

  if accepted.draft == @draft { return false }

  @before_accepting = @draft
  @fill(accepted.draft)
  true
}

// This does nothing unless Undo is offered.
pub fn Editor.undo_acceptance(edit self) {
  earlier = @before_accepting.take() else return
  @fill(earlier)
  @notice = none
}

pub fn Editor.show_example(edit self, text: Str) { @fill(Draft { ..@draft, text }) }

// Every button that changes the box does so here, where Ctrl+Z then stops.
fn Editor.fill(edit self, take draft: Draft) {
  @typing = Typing(draft.text)
  @draft = draft
}
