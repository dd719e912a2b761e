part of search

spec fn is_reached(reaches: [Reach], section: Section, release: Release) -> Bool {
  any reach in reaches { reach.section == section and reach.releases.has(release) }
}

proof fn hit_shows_why(hit: Hit, asked: Query, index: Index, text: Str, release: Release) {
  require asked.is_reading_of(index, text, index.find_words(text))
    and index.manual.sections.has(hit.section)
  require is_answer(asked, index.manual.sections, hit.section, release)
    and hit.shows_matches_of(asked, release)
  claim hit.has_mark() or asked.chapters.has(hit.section.chapter)

  prove every highlights: Highlights {
    if not asked.chapters.has(hit.section.chapter)
        and asked.is_shown_by(highlights, hit.section, release)
        and hit.is_marked_by(highlights, false, release) {
      hit.has_mark()
    }
  } by {
    query.found_section_has_match(asked, index, text, highlights, hit.section, release)
  }
}
