// An inverted index of every release. A wording that several releases share is indexed once.
import ../manual/manual { Manual }
import ../manual/release { Release }
import ../manual/section { Edition, Section }
import ./words

pub data EditionId { section: Text, first: Release }

pub fn EditionId.new(section: Section, edition: Edition) -> EditionId {
  EditionId { section: section.id, first: edition.run.first }
}

// How often an edition has some word.
pub data Count { in_heading: Int = 0, in_body: Int = 0 }

type Entry { stem: Text, counts: Map<EditionId, Count> = Map() }

pub type Index { pub readonly manual: Manual, entries: Map<Text, Entry> }

pub fn Index.new(manual: Manual) -> Index {
  var index = Index { manual, entries: Map() }
  for section in manual.sections {
    for edition in section.editions {
      id = EditionId(section, edition)
      index.add(id, edition.wording.heading.text, is_heading: true)
      for block in edition.wording.body { index.add(id, block.text) }
    }
  }

  index
}

fn Index.add(edit self, id: EditionId, text: Str, is_heading: Bool = false) {
  for word in words.split(text) {
    edit entry = @entries.get_or_insert(word, Entry { stem: words.stem(word) })
    edit count = entry.counts.get_or_insert(id, Count {})
    if is_heading { count.in_heading += 1 } else { count.in_body += 1 }
  }
}

pub fn Index.vocabulary(self) -> List<Text> { @entries.keys() }

// How well one typed word fits an edition.
pub data Score { is_in_heading: Bool = false, weight: Int = 0 }

// `forms` are the manual's words that a typed word can stand for.
pub data Lookup { forms: Set<Text> = Set(), scores: Map<EditionId, Score> = Map() }

pub fn Index.look_up(self, typed: Str) -> Lookup {
  stem = words.stem(typed)
  var lookup = Lookup {}
  for word, entry in @entries {
    if entry.stem != stem and not word.starts_with(typed) { continue }

    // A word that's only half typed counts for less.
    closeness = if entry.stem == stem { 5 } else { 2 }
    lookup.forms.add(word)
    for id, count in entry.counts {
      edit score = lookup.scores.get_or_insert(id, Score {})
      score.is_in_heading = score.is_in_heading or count.in_heading > 0
      score.weight += closeness * (count.in_heading + count.in_body)
    }
  }

  // A rare word says more than a common one, and each repeat says less than the one before.
  // A word that the whole manual has just once weighs 100.
  spread = lookup.scores.size
  for _, edit score in lookup.scores { score.weight = (2000 * score.weight / spread).isqrt() }

  lookup
}
