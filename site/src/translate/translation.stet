// Translates a settings file or a script to the picked release.
import ./faithful
import ./flags
import ./forms
import ./line { Line }
import ./meaning { Job }

pub const most_characters = 100_000

// A text that ends in a line break has an empty last line.
pub data Translation { lines: List<Line> } where not lines.is_empty()

// Returns none if the text is too long.
pub fn translate(text: Str, job: Job) -> Translation? {
  claim (result is none) == (text.char_count() > 100_000)
  claim if result is some(Translation { lines }) {
    lines.size == text.bytes.parts('\n').size and every at, one in lines {
      one.number == at + 1
        and one.text.bytes == text.bytes.parts('\n')[at]
        and faithful.is_faithful(one, job, job.names())
    }
  }

  claim if result is some(Translation { lines }) {
    faithful.are_held_together(lines, lines.size) and faithful.keep_beds_apart(lines, job)
  }

  claim if result is some(Translation { lines }) { faithful.stop_at_guards(lines) }

  if text.char_count() > most_characters { return none }

  names = job.names()
  parts = text.split('\n').list()
  var lines = List.filled_by(parts.size, at => line.translate_line(at + 1, parts[at], job, names))
  hold_by_context(edit lines, job)
  flags.add_to(edit lines, job)
  Translation { lines }
}

// Holds the lines that are unsafe because of those around them. It goes from the top, so that it
// knows whether a heading is held by the time it comes to the settings under it.
fn hold_by_context(edit lines: List<Line>, job: Job) {
  claim faithful.only_add_remarks(lines, old lines)
  claim faithful.are_held_together(lines, lines.size) and faithful.keep_beds_apart(lines, job)
  claim faithful.stop_at_guards(lines)

  var heading: Int? = none
  var guard: Int? = none
  var first_joined = 0
  for at in 0..lines.size {
    invariant 0 <= first_joined <= at and (at < lines.size or first_joined == at)
    invariant faithful.are_held_together(lines, first_joined)
    invariant first_joined == 0
      or first_joined == lines.size
      or not forms.is_continued(lines[first_joined - 1].text)
      or (first_joined + 1 == lines.size and lines[first_joined].text.is_empty())
    invariant if heading is some(above) {
      0 <= above < at and forms.heading_of(lines[above].text) is not none
    }

    invariant every done in (heading else -1) + 1..at { forms.heading_of(lines[done].text) is none }
    invariant every done in 0..at {
      if forms.heading_of(lines[done].text) is not none and job.release.is_before(job.beds_since) {
        lines[done].is_held()
      }
    }

    invariant every done in 0..at {
      every above in 0..min(done, first_joined) {
        if faithful.is_under(lines, done, above)
            and lines[above].is_held()
            and faithful.names_a_setting(lines[done], job) {
          lines[done].is_held()
        }
      }
    }

    invariant if guard is some(above) { 0 <= above < first_joined }
    invariant every done in 0..first_joined {
      if guard is some(above) and above <= done {
        done == above or lines[done].is_held() or forms.is_blank_or_comment(lines[done].text)
      } else {
        not faithful.is_guard(lines[done])
      }
    }

    if forms.heading_of(lines[at].text) is not none {
      heading = at
      if job.release.is_before(job.beds_since) { lines[at].holds.push(:heading(job.beds_since)) }
    } else if heading is some(above) and lines[above].is_held() {
      hold_if_setting(edit lines[at], above + 1, job)
    }

    // What follows the last line break is only a line if there's something in it.
    is_last = at + 1 == lines.size or (at + 2 == lines.size and lines[at + 1].text.is_empty())
    if is_last or not forms.is_continued(lines[at].text) {
      hold_together(edit lines, first_joined, at + 1)
      if guard is none { guard = find_guard(lines, first_joined, at + 1) }
      if guard is some(above) {
        hold_guarded(edit lines, max(first_joined, above + 1), at + 1, above + 1)

        // A blank line may be joined to one of those.
        hold_together(edit lines, first_joined, at + 1)
      }

      first_joined = at + 1
    }
  }
}

// Without its heading, a bed's setting would apply to other beds.
fn hold_if_setting(edit one: Line, heading_number: Int, job: Job) {
  claim faithful.only_adds_remarks(one, old one)
  claim if faithful.names_a_setting(one, job) { one.is_held() }

  if forms.is_comment(one.text) { return }

  settings = one.spots.filter_map(spot => job.setting_called(spot.name))
  if not settings.is_empty() or forms.assignment_of(one.text)?.is_spaced == true {
    one.holds.push(:under_heading(heading_number, settings))
  }
}

fn find_guard(lines: [Line], start: Size, end: Size) -> Size? {
  start + try lines[start..end].find_where(one => one.is_held() and forms.is_check(one.text))
}

// Without the check above it, a command would run whether it should or not.
fn hold_guarded(edit lines: List<Line>, start: Size, end: Size, guard_number: Int) {
  claim faithful.only_add_remarks(lines, old lines)
  claim every at in 0..lines.size {
    is_guarded = start <= at < end and not forms.is_blank_or_comment(lines[at].text)
    lines[at].is_held() == ((old lines)[at].is_held() or is_guarded)
  }

  for at in start..end {
    if not forms.is_blank_or_comment(lines[at].text) {
      lines[at].holds.push(:guarded(guard_number))
    }
  }
}

fn hold_together(edit lines: List<Line>, start: Size, end: Size) {
  claim faithful.only_add_remarks(lines, old lines)
  claim every at in 0..lines.size {
    is_dragged = start <= at < end
      and not forms.is_comment(lines[at].text)
      and any other in start..end { (old lines)[other].is_held() }
    lines[at].is_held() == ((old lines)[at].is_held() or is_dragged)
  }

  cause = lines[start..end].first_where(one => one.is_held())?.number else return
  for at in start..end {
    if not lines[at].is_held() and not forms.is_comment(lines[at].text) {
      lines[at].holds.push(:joined(cause))
    }
  }
}

pub fn Translation.output(self) -> Text {
  claim result.bytes.parts('\n').size == @lines.size
  claim every at, one in @lines { result.bytes.parts('\n')[at] == faithful.output_of(one) }

  var output = @lines[0].output()
  for at in 1..@lines.size {
    invariant output.bytes.parts('\n').size == at
    invariant every done in 0..at {
      output.bytes.parts('\n')[done] == faithful.output_of(@lines[done])
    }

    output.add("\n{@lines[at].output()}")
  }

  output
}
