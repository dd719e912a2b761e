import ./helpers { job_in, translation_of }

fn Editor.type_over(edit self, text: Str) {
  @draft.text = text
  @note_edit()
}

fn Editor.accept_in(edit self, release: Release) -> Bool {
  job = job_in(release, @draft.written_for)
  @accept(translation_of(@draft.text, job), job)
}

// The new sprig reset is an erase, so accepting moves "Written for" from 2.0 to 6.0.
fn moved() -> Editor {
  var editor = Editor()
  editor.type_over("sprig wipe")
  editor.choose_written_for(:v2)
  expect editor.accept_in(:v6) and editor.notice == Notice.moved("sprig reset", :v6)
  editor
}

test "Undo gives back the draft, and Ctrl+Z reaches past neither button" {
  var editor = moved()
  expect editor.step(:back) is none and editor.offers_undo()
  editor.undo_acceptance()
  expect editor.draft == Draft { text: "sprig wipe", written_for: :v2 }
  expect editor.step(:back) is none and not editor.offers_undo() and editor.notice is none
}

test "the notice of a lapse outlasts edits and the example, but not a choice, a pick or a press" {
  var editor = moved()
  editor.type_over("")
  editor.show_example("logDays")
  editor.type_over("sprig save a")
  expect editor.notice == Notice.lapsed(:v6)
  match each(0..3) {
    0 => editor.choose_written_for(:v2)
    1 => editor.end_undo_and_notice()
    else => expect editor.accept_in(:v6)
  }

  expect editor.notice is none
}
