// What it means for a line to be translated faithfully. Only claims use this.
import ./forms { Number }
import ./line { Edit, Line }
import ./meaning { Job }
import ./spotting { Spot }

// A comment is left alone, and so is an end comment. Any other line is held, or else has just the
// edits that its names need.
pub spec fn is_faithful(one: Line, job: Job, names: [Text]) -> Bool {
  if forms.is_comment(one.text) {
    one.edits.is_empty() and one.holds.is_empty() and one.flags.is_empty()
  } else {
    code = forms.code_of(one.text)
    spotting.are_all_in(one.spots, code, names)
      and (not one.holds.is_empty() or are_needed_edits(one.edits, one.spots, code, job))
      and every made in one.edits { made.span.end <= code.size }
  }
}

pub spec fn are_needed_edits(edits: [Edit], spots: [Spot], text: Str, job: Job) -> Bool {
  opaque

  are_enough = every spot in spots { is_carried_over(spot, edits, text, job) }
  are_enough and every made in edits {
    any spot in spots {
      renames(made, spot, text, job) or converts(made, spot, text, job)
    }
  }
}

// The name is the picked release's already, or is made so. If that changes the unit, its number is
// converted too, unless it's given none, and is only named beside one that the line sets.
pub spec fn is_carried_over(spot: Spot, edits: [Edit], text: Str, job: Job) -> Bool {
  is_right_already = any feature in job.features {
    job.means(spot.name, feature) and feature.name_in(job.release) == spot.name
  }

  is_right_already or any made in edits {
    renames(made, spot, text, job)
      and (made.change.rename().from.unit == made.change.rename().to.unit
        or (made.change is :converted(_, _, _) and forms.value_after(text, spot.span.end) is none)
        or any other in edits {
          other.change == made.change and converts(other, spot, text, job)
        })
  }
}

// The edit puts the picked release's name in place of this one, and its change says so.
pub spec fn renames(made: Edit, spot: Spot, text: Str, job: Job) -> Bool {
  opaque

  rename = made.change.rename()
  job.is_right(rename, spot.name)
    and made.span == spot.span
    and spot.span.fits(text)
    and rename.to.name is some(name)
    and name != spot.name
    and made.text == spotting.spaced_like(text[spot.span.start..spot.span.end], name)
}

// The edit puts the same time in the new unit in place of the number that this name is set to, and
// its change gives both.
pub spec fn converts(made: Edit, spot: Spot, text: Str, job: Job) -> Bool {
  opaque

  made.change is :converted(rename, old_time, new_time)
    and job.is_right(rename, spot.name)
    and forms.number_set_by(text, spot.span) == Number { span: made.span, value: old_time }
    and rename.keeps_time(old_time, new_time)
    and made.text.bytes == signed_decimal(new_time)
}

// Whether all that was done to the line is to hold or flag it, and not even that to a comment.
pub spec fn only_adds_remarks(after: Line, before: Line) -> Bool {
  identical(Line { ..after, holds: before.holds, flags: before.flags }, before)
    and after.holds.size >= before.holds.size
    and if forms.is_comment(before.text) { identical(after, before) }
}

pub spec fn only_add_remarks(after: [Line], before: [Line]) -> Bool {
  after.size == before.size
    and every at in 0..after.size { only_adds_remarks(after[at], before[at]) }
}

// From left to right, with none overlapping another.
pub spec fn are_in_order(edits: [Edit], size: Int) -> Bool {
  every at, made in edits {
    made.span.start <= made.span.end <= size
      and (at == 0 or edits[at - 1].span.end <= made.span.start)
  }
}

// The text as far as the end of its last edit, with the edits made.
pub spec fn edited(text: [u8], edits: [Edit]) -> [u8] {
  require are_in_order(edits, text.size)

  last = edits.last() else return []
  earlier = edits[..edits.size - 1]
  edited(text, earlier) + text[end_of(earlier)..last.span.start] + last.text.bytes
}

pub spec fn end_of(edits: [Edit]) -> Int { edits.last()?.span.end else 0 }

// Nothing changes in a line but by its edits, or else by the "# " that holds it.
pub spec fn output_of(one: Line) -> [u8] {
  text = one.text.bytes
  if one.holds.is_empty() {
    edited(text, one.edits) + text[end_of(one.edits)..]
  } else {
    "# ".bytes + text
  }
}

// Half a command is never left to run: the first `count` lines are each held just if a line that's
// joined to it is. An empty last line is only the end of the text.
pub spec fn are_held_together(lines: [Line], count: Int) -> Bool {
  every at in 1..min(count, lines.size) {
    (one, next) = (lines[at - 1], lines[at])
    is_joined = forms.is_continued(one.text) and not (at + 1 == lines.size and next.text.is_empty())
    if is_joined and not forms.is_comment(one.text) and not forms.is_comment(next.text) {
      one.holds.is_empty() == next.holds.is_empty()
    }
  }
}

pub spec fn is_under(lines: [Line], at: Int, above: Int) -> Bool {
  0 <= above < at < lines.size
    and forms.heading_of(lines[above].text) is not none
    and every between in above + 1..at + 1 { forms.heading_of(lines[between].text) is none }
}

pub spec fn names_a_setting(one: Line, job: Job) -> Bool {
  not forms.is_comment(one.text)
    and any spot in one.spots { job.setting_called(spot.name) is not none }
}

// One bed's setting is never left to apply to others: a release that has no beds holds their
// headings, and a held heading's settings are held.
pub spec fn keep_beds_apart(lines: [Line], job: Job) -> Bool {
  every at, one in lines {
    is_unknown = forms.heading_of(one.text) is not none and Int(job.release) < Int(job.beds_since)
    is_stranded = names_a_setting(one, job) and any above in 0..at {
      is_under(lines, at, above) and not lines[above].holds.is_empty()
    }

    if is_unknown or is_stranded { not one.holds.is_empty() }
  }
}

pub spec fn is_guard(one: Line) -> Bool { not one.holds.is_empty() and forms.is_check(one.text) }

// A command never runs without its check: below a guard, each line is held, blank or a comment.
pub spec fn stop_at_guards(lines: [Line]) -> Bool {
  every at, one in lines {
    if any above in 0..at { is_guard(lines[above]) } {
      not one.holds.is_empty() or forms.is_blank_or_comment(one.text)
    }
  }
}
