// The note above the results, which says what a typed name is in the reader's release.
import ../manual/feature { Feature, Naming }
import ../manual/release { Release }
import ../search/note { Note }

pub view NameNote(note: Note, topic: Str, release: Release) {
  <aside class="note" class.absent={note.name_now() is none} aria-label="About {note.typed}">
    <div class="eyebrow topic">{topic}</div>
    <p class="headline">
      if note.name_now() is some(now) {
        "In {release.number}, this {note.feature.kind.name} is called "
        <Name feature={note.feature} name={now}/>
      } else {
        "Sprig {release.number} doesn’t have this {note.feature.kind.name}"
      }
    </p>
    <p class="detail"><Name feature={note.feature} name={note.typed}/>" {detail(note)}"</p>
    if note.feature.history.size > 1 { <Lineage feature={note.feature} release={release}/> }
  </aside>
}

pub view Name(feature: Feature, name: Str) {
  if feature.is_code() { <code>{name}</code> } else { <b>{name}</b> }
}

// This finishes a sentence that begins with the typed name.
fn detail(note: Note) -> Text {
  namings = note.feature.history.filter(naming => naming.name == note.typed)
  runs = namings.map(naming => note.feature.run_of(naming).label()).join(" and ")

  match note.standing {
    :current => "is the right name in {runs}."
    :old_name(_) => "is an older name for it, used in {runs}."
    :future_name(_) => "is a later name for it, used in {runs}."
    :absent(:not_yet(_) | :comes_back(_, _)) => "is its name in {runs}. {absence(note)}"
    :absent(:removed(_)) => "was its name in {runs}. {absence(note)}"
  }
}

// When a feature that the release lacks arrives or went.
pub fn absence(note: Note) -> Text {
  :absent(why) = note.standing else panic("The release has {note.feature.id}.")
  match why {
    :not_yet(arrives) => "It first appears in {arrives.number}."
    :removed(last_seen) => "It was removed after {last_seen.number}."
    :comes_back(last_seen, back) =>
      "It was removed after {last_seen.number}, and is back in {back.number}."
  }
}

pub fn warning(name: Str) -> Text {
  "Take care: “{name}” means different things in different releases."
}

// Every name that the feature has had, and then the reasons that were given for the changes.
view Lineage(feature: Feature, release: Release) {
  <ol class="lineage" aria-label="Its names, from first to last">
    for naming in feature.history key naming.release {
      run = feature.run_of(naming)
      <li aria-current={if run.has(release) { "true" }}>
        <small>"{run.label()} "</small>
        if naming.name is some(name) {
          <Name feature={feature} name={name}/>
        } else {
          <i>"removed"</i>
        }
      </li>
    }
  </ol>
  for naming in feature.history if not naming.reason.is_empty() key naming.release {
    <Reason naming={naming}/>
  }
}

pub view Reason(naming: Naming) {
  <p class="reason">
    <b>
      if naming.name is none { "Removed" } else { "Renamed" } " in {naming.release.number}. "
    </b>
    {naming.reason}
  </p>
}
