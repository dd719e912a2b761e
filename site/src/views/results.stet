// The main results: highlighted excerpts, grouped by chapter.
import ../manual/release { Release }
import ../search/excerpt { Excerpt }
import ../search/search { Hit, Results }
import ./marked { Marked }
import ./name_note { NameNote }

pub view ResultList(results: Results, release: Release) {
  <div id="results">
    for note in results.notes key note.feature.id { <NameNote note={note} release={release}/> }
    <p role="status" class.nothing={results.size() == 0}>{summary(results, release)}</p>
    for chapter in results.chapters {
      <section>
        <h2 class="eyebrow">{chapter.title}</h2>
        <div class="panel">
          for hit in chapter.hits key hit.section.id { <HitRow hit={hit}/> }
        </div>
      </section>
    }
  </div>
}

fn summary(results: Results, release: Release) -> Text {
  sections = results.size().with_noun("section", "sections")
  if results.size() == 0 {
    "Nothing in the {release.number} manual matches."
  } else if results.is_partial {
    "No section has all of those words. Found {sections} with some of them in Sprig {release.number}."
  } else {
    "Found {sections} in Sprig {release.number}."
  }
}

view HitRow(hit: Hit) {
  <article class="hit">
    <h3><Marked pieces={hit.heading}/></h3>
    if hit.excerpt is some(quoted) { <Quotation excerpt={quoted}/> }
  </article>
}

// The style sheet draws the ellipses, so that what's copied from here is the manual's text alone.
view Quotation(excerpt: Excerpt) {
  <p
    class="excerpt"
    class.example={excerpt.is_example}
    class.cut-before={excerpt.is_cut_before}
    class.cut-after={excerpt.is_cut_after}
  >
    <Marked pieces={excerpt.pieces}/>
  </p>
}
