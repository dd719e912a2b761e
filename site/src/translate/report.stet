// What the report on a translation lists, and where it links.
import ../manual/feature { Feature }
import ../manual/manual { Manual }
import ../manual/section { Section }
import ./faithful
import ./line { Change, Flag, Hold, Line }
import ./meaning { Job }

// The lines that get an entry: those that are held, and then those that are changed or flagged.
pub fn entries_of(lines: [Line]) -> List<Line> {
  claim every one in lines {
    if faithful.output_of(one) != one.text.bytes { result.has(one) }
  }

  claim every one: Line {
    result.has(one) == (lines.has(one) and one.holds.size + one.edits.size + one.flags.size > 0)
  }

  lines.filter(one => one.is_held())
    + lines.filter(one => not one.is_held() and (one.is_changed() or one.is_flagged()))
}

pub fn summary_of(lines: [Line]) -> Text {
  changed = lines.count(one => one.is_changed()).with_noun("line", "lines")
  held = lines.count(one => one.is_held()).with_commas()
  flagged = lines.count(one => one.is_flagged()).with_commas()
  "Changed {changed}, held {held}, flagged {flagged}."
}

// What was done to the line, once each.
pub fn changes_in(one: Line) -> List<Change> {
  claim every change: Change {
    result.has(change) == (one.holds.is_empty() and any made in one.edits { made.change == change })
  }

  if one.is_held() { return [] }

  var changes = List<Change>()
  for made in one.edits {
    if not changes.has(made.change) { changes.push(made.change) }
  }

  changes
}

// The sections that explain what a line's entry is about, if the picked release has them.
pub fn links_for(one: Line, manual: Manual, job: Job) -> List<Section> {
  claim every section in result {
    manual.sections.has(section) and section.exists_in(job.release)
  }

  features = one.holds.flat_map(hold => features_held(hold, job))
    + changes_in(one).map(change => change.rename().feature)
    + one.flags.flat_map(flag => features_flagged(flag, job))
  manual.sections.filter(section => {
    section.exists_in(job.release) and features.any(feature => feature.home == section.id)
  })
}

fn features_held(hold: Hold, job: Job) -> List<Feature> {
  match hold {
    :missing(note) => [note.feature]
    :unsettled(name) => job.owners_of(name)
    :other_form(rename) | :not_whole(rename, _) | :redefined(rename) => [rename.feature]
    :under_heading(_, settings) => settings
    :heading(_) | :joined(_) | :guarded(_) => []
  }
}

fn features_flagged(flag: Flag, job: Job) -> List<Feature> {
  match flag {
    :set_twice(setting, _, _) => [setting]
    :unknown(_) => []
    :stray_word(_, name, _) => job.owners_of(name)
  }
}
