// The report under a translation: what was done to each line, and why.
import extra/data_table/pagination
import ../manual/feature { Unit }
import ../manual/manual { Manual }
import ../manual/release { Release }
import ../search/note { Note }
import ../translate/line { Change, Flag, Hold, Line }
import ../translate/meaning { Job, Rename }
import ../translate/report
import ./name_note { Reason }
import ./section_link { SectionLink }

const page_size = 100

// `children` go beside the first line, which gets the focus if one of them goes while it has it.
pub view ReportList(lines: [Line], manual: Manual, job: Job, children: view()) {
  var wanted_page = 1
  live entries = report.entries_of(lines)
  live page_count = max(@entries.size.ceil_div(page_size), 1)

  // The report can shrink under the page that's open.
  live page = min(@wanted_page, @page_count)

  <section id="report" aria-label="Report">
    <div class="first-line" tabindex="-1">
      <p role="status">{report.summary_of(lines)}</p>
      children()
    </div>
    if @page_count > 1 {
      <pagination.Pagination
        page={@page}
        page_count={@page_count}
        on.change={@wanted_page = value}
      />
    }
    if not @entries.is_empty() {
      <ul class="panel">
        for one in @entries.chunk_up_to(@page - 1, page_size) {
          <Entry one={one} manual={manual} job={job}/>
        }
      </ul>
    }
  </section>
}

view Entry(one: Line, manual: Manual, job: Job) {
  <li class="entry">
    <div class="which">
      <b>"Line {one.number.with_commas()}"</b>
      if one.is_held() { " " <span class="badge danger">"Held"</span> }
      if one.is_changed() { " " <span class="badge success">"Changed"</span> }
      if one.is_flagged() { " " <span class="badge warning">"Flagged"</span> }
    </div>
    <div class="remarks">
      for at, hold in one.holds key at { <WhyHeld hold={hold} manual={manual} job={job}/> }
      for at, change in report.changes_in(one) key at { <WhatChanged change={change}/> }
      for at, flag in one.flags key at { <WhyFlagged flag={flag} manual={manual} job={job}/> }
      for section in report.links_for(one, manual, job) key section.id {
        <p class="more">
          <SectionLink id={section.id} as_of={job.release}>
            {section.heading_in(job.release)}
          </SectionLink>
        </p>
      }
    </div>
  </li>
}

view WhatChanged(change: Change) {
  rename = change.rename()

  <p><code>{rename.old_name()}</code> " became " <code>{rename.new_name()}</code> "."</p>
  match change {
    :renamed(_) => <Reasons rename={rename}/>
    :converted(_, old_time, new_time) => <p>
      "{duration(old_time, rename.from.unit)} is {duration(new_time, rename.to.unit)}."
    </p>
  }
}

fn duration(count: Int, unit: Unit) -> Text {
  count.with_noun(unit.name.trim_suffix("s"), unit.name)
}

view Reasons(rename: Rename) {
  for naming in rename.reasons() key naming.release { <Reason naming={naming}/> }
}

view WhyHeld(hold: Hold, manual: Manual, job: Job) {
  match hold {
    :missing(note) => <Missing note={note} release={job.release}/>
    :unsettled(name) => {
      <Meanings name={name} manual={manual} job={job}/>
      <p>
        if job.written_for is some(release) {
          "In {release.number} it meant neither. Check what this was written for."
        } else {
          "Choose what this was written for, and it can be translated."
        }
      </p>
    }
    :other_form(rename) => <Unconverted rename={rename} release={job.release}>
      "but a time is only converted on a line that’s just the name, = and up to nine digits."
    </Unconverted>
    :not_whole(rename, seconds) => <Unconverted rename={rename} release={job.release}>
      "but {duration(seconds, :seconds)} isn’t a whole number of minutes."
    </Unconverted>
    :redefined(rename) => <Unconverted rename={rename} release={job.release}>
      "but its number means something else."
    </Unconverted>
    :heading(since) => <p>
      "Sprig {job.release.number} doesn’t have headings for beds. They first appear in {since.number}."
    </p>
    :under_heading(number, _) => <p>
      "It’s under the bed’s heading on line {number.with_commas()}, which is held, so it would apply to other beds."
    </p>
    :joined(number) => <p>"A backslash joins it to line {number.with_commas()}, which is held."</p>
    :guarded(number) => <p>
      "It’s below the check on line {number.with_commas()}, which is held, so it could run unchecked."
    </p>
  }
}

view Missing(note: Note, release: Release) {
  <p>
    "Sprig {release.number} doesn’t have the {note.feature.kind.name} "
    <code>{note.typed}</code>
    ". {name_note.absence(note)}"
    if note.feature.history.last_where(naming => not release.is_before(naming.release))
        is some(removal) {
      " {removal.reason}"
    }
  </p>
}

view Unconverted(rename: Rename, release: Release, children: view()) {
  <p>
    <code>{rename.old_name()}</code>
    " is "
    <code>{rename.new_name()}</code>
    " in {release.number}, "
    children()
  </p>
  <Reasons rename={rename}/>
}

view WhyFlagged(flag: Flag, manual: Manual, job: Job) {
  match flag {
    :set_twice(_, other, 0) => <p>"Line {other.with_commas()} sets the same thing."</p>
    :set_twice(_, other, more) => <p>
      "Line {other.with_commas()} and {more.with_noun("other", "others")} set the same thing."
    </p>
    :unknown(name) => <p>"No release has the name " <code>{name}</code> "."</p>
    :stray_word(word, name, is_in_comment) => {
      place = if is_in_comment { "is in a comment" } else { "isn’t in a recognized name" }
      <p>"The word “{word}” {place} here, so it was left as it is."</p>
      <Meanings name={name} manual={manual} job={job}/>
    }
  }
}

view Meanings(name: Str, manual: Manual, job: Job) {
  <p class="warning">{name_note.warning(name)}</p>
  <p>
    "In {job.release.number}, "
    for at, feature in job.owners_of(name) {
      if at > 0 { " and " }
      // A command's section is headed by what it does, as in "Erasing everything".
      "{manual.topic_of(feature, job.release).cut(' ').0.lower_ascii()} is "
      if feature.name_in(job.release) is some(now) { <code>{now}</code> } else { "missing" }
    }
    "."
  </p>
}
