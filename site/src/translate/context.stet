// Holds the lines that are unsafe because of those around them: a bed's heading, a backslash or a
// guard. A heading, a guard and a group are kept as positions in `lines`, and only a Hold has a
// line's number.
import ../manual/section { Span }
import ./faithful
import ./forms
import ./line { Line }
import ./meaning { Job }

part proofs/context

// A line that one rule holds can set off another rule further down. So this goes from the top, and
// applies all three to each group of joined lines. Their order is that of a line's reasons.
pub fn add_holds(edit lines: List<Line>, job: Job) {
  claim faithful.only_add_remarks(lines, old lines)
  claim faithful.are_held_together(lines, lines.size) and faithful.keep_beds_apart(lines, job)
  claim faithful.stop_at_guards(lines)

  var heading: Size? = none
  var guard: Size? = none
  var done = 0
  while done < lines.size {
    invariant is_between_groups(lines, done) and faithful.are_held_together(lines, done)
    invariant is_last_heading(lines, done, heading) and are_beds_apart(lines, done, done, job)
    invariant is_stopped_at(lines, done, guard)

    group = group_at(lines, done)
    hold_for_beds(edit lines, group, edit heading, job)
    hold_together(edit lines, group)
    hold_below_guard(edit lines, group, edit guard)
    done = group.end
  }
}

// The line at `start`, and those that backslashes join to it.
fn group_at(lines: [Line], start: Size) -> Span {
  proved require start < lines.size
  claim result.start == start and start < result.end and is_between_groups(lines, result.end)

  var end = start + 1
  while is_joined_to_previous(lines, end) { end += 1 }

  Span { start, end }
}

// What follows the last line break is only a line if there's something in it.
fn is_joined_to_previous(lines: [Line], at: Size) -> Bool {
  at < lines.size
    and forms.is_continued(lines[at - 1].text)
    and not (at + 1 == lines.size and lines[at].text.is_empty())
}

// A release without beds holds their headings, and a held heading holds the settings under it.
// `heading` is the latest so far.
fn hold_for_beds(edit lines: List<Line>, group: Span, edit heading: Size?, job: Job) {
  proved require group.start <= group.end <= lines.size
    and is_last_heading(lines, group.start, heading)
  proved require are_beds_apart(lines, group.start, group.start, job)
  claim only_holds_in(lines, old lines, group)
  claim is_last_heading(lines, group.end, heading)
  claim are_beds_apart(lines, group.end, group.start, job)

  for at in group.start..group.end {
    if forms.heading_of(lines[at].text) is not none {
      heading = at
      if job.release.is_before(job.beds_since) { lines[at].holds.push(:heading(job.beds_since)) }
    } else if heading is some(above) and lines[above].is_held() {
      hold_if_setting(edit lines[at], lines[above].number, job)
    }
  }
}

// Without its heading, a bed's setting would apply to other beds.
fn hold_if_setting(edit one: Line, heading_number: Int, job: Job) {
  claim faithful.only_adds_remarks(one, old one)
  claim if faithful.names_a_setting(one, job) { one.is_held() }

  if forms.is_comment(one.text) { return }

  settings = one.spots.filter_map(spot => job.setting_called(spot.name))
  if not settings.is_empty() or forms.assignment_of(one.text)?.is_spaced == true {
    one.holds.push(:under_heading(heading_number, settings))
  }
}

// Half a command is never left to run.
fn hold_together(edit lines: List<Line>, group: Span) {
  claim faithful.only_add_remarks(lines, old lines) and is_held_as_one(lines, group)
  claim every at in 0..lines.size {
    is_dragged = group.has(at)
      and not forms.is_comment(lines[at].text)
      and any other in group.start..group.end { (old lines)[other].is_held() }
    lines[at].is_held() == ((old lines)[at].is_held() or is_dragged)
  }

  cause = first_in(lines, group, one => one.is_held()) else return
  for at in group.start..group.end {
    if not lines[at].is_held() and not forms.is_comment(lines[at].text) {
      lines[at].holds.push(:joined(lines[cause].number))
    }
  }
}

// Without the check above it, a command would run whether it should or not. `guard` is the first
// held check so far.
fn hold_below_guard(edit lines: List<Line>, group: Span, edit guard: Size?) {
  proved require group.start < group.end
    and is_held_as_one(lines, group)
    and is_stopped_at(lines, group.start, guard)
  claim faithful.only_add_remarks(lines, old lines) and is_held_as_one(lines, group)
  claim is_stopped_at(lines, group.end, guard)
  claim every at in 0..lines.size {
    is_guarded = group.has(at)
      and guard is some(above)
      and above < at
      and not forms.is_comment(lines[at].text)
      and any other in group.start..group.end { not forms.is_blank_or_comment(lines[other].text) }
    lines[at].is_held() == ((old lines)[at].is_held() or is_guarded)
  }

  if guard is none {
    guard = first_in(lines, group, one => one.is_held() and forms.is_check(one.text))
  }

  above = guard else return
  command = first_in(lines, group, one => not forms.is_blank_or_comment(one.text)) else return
  for at in max(group.start, above + 1)..group.end {
    if not forms.is_blank_or_comment(lines[at].text) {
      lines[at].holds.push(:guarded(lines[above].number))
    } else if not forms.is_comment(lines[at].text) and not lines[at].is_held() {
      // A blank line needs no check, but this one ends a command that does.
      lines[at].holds.push(:joined(lines[command].number))
    }
  }
}

fn first_in(lines: [Line], group: Span, is_wanted: fn(Line) -> Bool) -> Size? {
  group.start + try lines[group.start..group.end].find_where(is_wanted)
}
