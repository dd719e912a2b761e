part of context

// What each rule has done for the first `done` lines.

spec fn is_between_groups(lines: [Line], done: Int) -> Bool {
  done == 0
    or done == lines.size
    or (0 < done < lines.size
      and (not forms.is_continued(lines[done - 1].text)
        or (done + 1 == lines.size and lines[done].text.is_empty())))
}

spec fn is_last_heading(lines: [Line], done: Int, heading: Size?) -> Bool {
  done <= lines.size
    and (if heading is some(above) {
      above < done and forms.heading_of(lines[above].text) is not none
    })
    and every at in (heading else -1) + 1..done { forms.heading_of(lines[at].text) is none }
}

// Only the headings among the first `settled` lines count, since another rule may yet hold the
// rest.
spec fn are_beds_apart(lines: [Line], done: Int, settled: Int, job: Job) -> Bool {
  every at in 0..min(done, lines.size) {
    is_unknown =
      forms.heading_of(lines[at].text) is not none and job.release.is_before(job.beds_since)
    is_stranded = faithful.names_a_setting(lines[at], job) and any above in 0..min(at, settled) {
      faithful.is_under(lines, at, above) and lines[above].is_held()
    }

    if is_unknown or is_stranded { lines[at].is_held() }
  }
}

spec fn is_stopped_at(lines: [Line], done: Int, guard: Size?) -> Bool {
  (if guard is some(above) { above < done }) and every at in 0..min(done, lines.size) {
    if guard is some(above) and above <= at {
      at == above or lines[at].is_held() or forms.is_blank_or_comment(lines[at].text)
    } else {
      not faithful.is_guard(lines[at])
    }
  }
}

// Whether the group's lines may have been held, and nothing else was done.
spec fn only_holds_in(after: [Line], before: [Line], group: Span) -> Bool {
  faithful.only_add_remarks(after, before)
    and every at in 0..after.size { group.has(at) or after[at].is_held() == before[at].is_held() }
}

// Whether the group's lines are all held, apart from its comments, or else none is.
spec fn is_held_as_one(lines: [Line], group: Span) -> Bool {
  group.end <= lines.size and every at in group.start..group.end {
    every other in group.start..group.end {
      if lines[other].is_held() { lines[at].is_held() or forms.is_comment(lines[at].text) }
    }
  }
}
