// The table of contents of one release.
import ./manual { Manual }
import ./release { Release }
import ./section { Section }

// What a release did to a section, compared with the release before.
pub type News = added | changed | kept

pub data Entry { key id: Text, heading: Text, news: News }

// The sections that never changed are kept apart, so that the page can collapse them.
pub data Chapter { key title: Text, changing: List<Entry> = [], never_changed: List<Entry> = [] }

pub fn chapters_in(manual: Manual, release: Release) -> List<Chapter> {
  var chapters = Map<Text, Chapter>()
  for section in manual.sections {
    if not section.exists_in(release) { continue }
    entry = Entry {
      id: section.id,
      heading: section.heading_in(release),
      news: news_of(section, release),
    }

    edit chapter = chapters.get_or_insert(section.chapter, Chapter { title: section.chapter })
    if section.never_changed() {
      chapter.never_changed.push(entry)
    } else {
      chapter.changing.push(entry)
    }
  }

  chapters.values()
}

fn news_of(section: Section, release: Release) -> News {
  previous = release.previous() else return :kept
  before = section.wording_in(previous) else return :added
  if section.wording_in(release) == before { :kept } else { :changed }
}
