// The main results: highlighted excerpts, grouped by chapter.
import ../manual/manual { Manual }
import ../manual/release { Release }
import ../search/search { Results }
import ./hit_row { HitRow }
import ./name_note { NameNote }

pub view ResultList(
  manual: Manual,
  results: Results,
  release: Release,
  suggestion: Text?,
  on.search: Text,
  on.look_in: Release,
) {
  var collapses = true
  live best_id = results.chapters.first()?.hits.first()?.section.id

  <div id="results">
    if results.shared_name is some(name) {
      <p class="alert warning">{name_note.warning(name)}</p>
    }
    for note in results.notes key note.feature.id {
      <NameNote note={note} topic={manual.topic_of(note.feature, release)} release={release}/>
    }
    <div class="summary">
      <p role="status" class.nothing={results.size() == 0}>{summary(results, release)}</p>
      if results.size() > 0 {
        <label>
          <input type="checkbox" role="switch" checked={edit @collapses}/>"Collapse unchanged"
        </label>
      }
    </div>
    if not results.better_releases.is_empty() {
      <p>"More of those words match in {numbers_of(results.better_releases)}."</p>
    }
    if suggestion is some(better) {
      <p class="advice">
        "Did you mean " <button class="link" on.click={on.search(better)}>{better}</button> "?"
      </p>
    } else if results.size() == 0 {
      <Advice
        others={results.answering_releases()}
        release={release}
        on.look_in={on.look_in(value)}
      />
    }
    for chapter in results.chapters {
      <section>
        <h2 class="eyebrow">
          if chapter.is_found_by_title() { <mark>{chapter.title}</mark> } else { {chapter.title} }
        </h2>
        <div class="panel">
          for hit in chapter.hits key hit.section.id {
            // The best match is what the reader came for, so it's open even if it never changed.
            <HitRow
              key={(@collapses, hit.section.id == @best_id)}
              hit={hit}
              starts_open={not @collapses or hit.section.id == @best_id}
              release={release}
            />
          }
        </div>
      </section>
    }
  </div>
}

fn summary(results: Results, release: Release) -> Text {
  sections = results.size().with_noun("section", "sections")
  if results.size() == 0 {
    "Nothing in the {release.number} manual matches."
  } else if results.is_partial() {
    "No section has all of those words. Found {sections} with some of them in Sprig {release.number}."
  } else if results.full_size() < results.size() {
    "Found {sections} in Sprig {release.number}, {results.full_size()} with all of those words."
  } else {
    "Found {sections} in Sprig {release.number}."
  }
}

fn numbers_of(releases: [Release]) -> Text { releases.map(release => release.number).join(", ") }

// What to do when there are no results. `others` are the releases that do have some.
view Advice(others: [Release], release: Release, on.look_in: Release) {
  if release.nearest(others) is some(nearest) {
    <p class="advice">"There are matches only in {numbers_of(others)}."</p>
    <div><button on.click={on.look_in(nearest)}>"Look in the {nearest.number} manual"</button></div>
  } else {
    <p class="advice">
      "Nor does anything in the other releases. Try another word, or the name of a setting."
    </p>
  }
}
