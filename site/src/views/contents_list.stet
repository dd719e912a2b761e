import ../manual/contents { Chapter, Entry }
import ../manual/release { Release }
import ./section_link { SectionLink }

pub view ContentsList(chapters: [Chapter], release: Release) {
  <div id="contents">
    for chapter in chapters {
      <section class="panel">
        <h2>{chapter.title}</h2>
        <Entries entries={chapter.changing} release={release}/>
        if not chapter.never_changed.is_empty() {
          <details>
            <summary>"{chapter.never_changed.size} more that never changed"</summary>
            <Entries entries={chapter.never_changed} release={release}/>
          </details>
        }
      </section>
    }
  </div>
}

view Entries(entries: [Entry], release: Release) {
  <ul>
    for entry in entries {
      <li>
        <SectionLink id={entry.id} as_of={release}>{entry.heading}</SectionLink>
        match entry.news {
          :added => <span class="badge success">"New"</span>
          :changed => <span class="badge">"Changed"</span>
          :kept => {}
        }
      </li>
    }
  </ul>
}
