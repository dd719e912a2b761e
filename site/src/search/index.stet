// An inverted index of every release. A wording that several releases share is indexed once.
import ../manual/manual { Manual }
import ../manual/release { Release }
import ../manual/section { Edition, Section }
import ./letters { are_words_of, cover, is_read_from, is_separator, words_spell }
import ./mention
import ./words { Word }

pub data EditionId { section: Text, first: Release }

pub fn EditionId.new(section: Section, edition: Edition) -> EditionId {
  EditionId { section: section.id, first: edition.run.first }
}

// How often an edition has some word.
pub data Count { in_heading: Size = 0, in_body: Size = 0 }

// Only a hyphenated word has a `first_part`.
type Headword { text: Text, first_part: Text = "" }

// What begins a first part finds that part, and shouldn't count again for the whole word.
fn Headword.is_begun_by(self, typed: Str) -> Bool {
  @text.starts_with(typed) and not @first_part.starts_with(typed)
}

// A word that's only in a chapter's title has no counts, so it finds no section by itself.
type Entry { stem: Text, counts: Map<EditionId, Count> = Map() }

pub type Index {
  pub readonly manual: Manual,
  pub readonly titles: List<Text> = [],
  entries: Map<Headword, Entry> = Map(),
  hyphenated: Set<Text> = Set(),
}

pub fn Index.new(manual: Manual) -> Index {
  var index = Index { manual }
  for section in manual.sections {
    if not index.titles.has(section.chapter) {
      index.titles.push(section.chapter)
      _ = index.learn(section.chapter)
    }

    for edition in section.editions {
      id = EditionId(section, edition)
      index.add(id, edition.wording.heading.text, is_heading: true)
      for block in edition.wording.body { index.add(id, block.text) }
    }
  }

  index
}

fn Index.add(edit self, id: EditionId, text: Str, is_heading: Bool = false) {
  for word in @learn(text) {
    edit count = @entries[word].counts.get_or_insert(id, Count {})
    if is_heading { count.in_heading += 1 } else { count.in_body += 1 }
  }
}

// Gives each of the text's words an entry, and returns them.
fn Index.learn(edit self, text: Str) -> List<Headword> {
  var headwords = words.split(text).map(word => Headword { text: word })
  for word in words.find_hyphenated(text) {
    // A name such as --dry-run means its feature, and isn't a word of its own.
    if not mention.find_whole([word.text], @manual.features).is_empty() { continue }
    @hyphenated.add(word.text)
    headwords.push(Headword { text: word.text, first_part: word.parts[0].text })
  }

  for word in headwords {
    if not @entries.has(word) { @entries[word] = Entry { stem: words.stem(word.text) } }
  }

  headwords
}

pub fn Index.editions_in(self, release: Release) -> List<EditionId> {
  @manual.sections.filter_map(section => EditionId(section, try section.edition_in(release)))
}

pub fn Index.vocabulary(self) -> List<Text> {
  @entries.keys().filter(word => not @entries[word].counts.is_empty()).map(word => word.text)
}

// Cuts typed text into words, but keeps whole those that the manual hyphenates, as in WiFi or
// wi-fi.
pub fn Index.find_words(self, text: Str) -> List<Word> {
  claim words.letters_of(result.map(word => word.text)) == words.letters_of(words.split(text))
  claim are_words_of(result, text)
  claim never panics

  parts = words.find_words(text)
  var found = List<Word>(), start = 0
  while start < parts.size {
    invariant words.letters_of(found.map(word => word.text))
      == words.letters_of(parts[..start].map(part => part.text))
    invariant words.lie_in(found, text) and every word in found { is_read_from(word, text) }
    invariant start == 0 or cover(found, text, parts[start - 1].span.end)
    invariant every word in found { start > 0 and word.span.end <= parts[start - 1].span.end }

    end = start + @first_word_size(parts[start..], text)
    proof words_spell(parts, text, start, end, parts[start].span.start, parts[end - 1].span.end)
    found.push(words.join(parts[start..end]))
    start = end
  }

  found
}

// Counts the parts of the longest hyphenated word that these begin with, or 1 if there's none.
fn Index.first_word_size(self, parts: [Word], text: Str) -> Size {
  proved require not parts.is_empty() and words.lie_in(parts, text)
  proved require every part in parts { is_read_from(part, text) }
  claim 1 <= result <= parts.size
  claim every at in parts[0].span.start..parts[result - 1].span.end { not is_separator(text[at]) }
  claim never panics

  var letters = parts[0].text, size = 1
  for at in 1..parts.size {
    invariant 1 <= size <= at
    invariant every inner in parts[0].span.start..parts[at - 1].span.end {
      not is_separator(text[inner])
    }

    if not parts[at - 1].runs_into(parts[at], text) { break }
    letters.add(parts[at].text)
    if not @hyphenated.any(word => word.starts_with(letters)) { break }
    if @hyphenated.has(letters) { size = at + 1 }
  }

  size
}

// Weights only put results in order. Those that reach this tie, so that no sum of them overflows.
const max_weight = 1_000_000_000_000

pub type Weight = Int where 0 <= it <= max_weight

pub fn add_weight(total: Weight, more: Int) -> Weight {
  require more >= 0

  total + min(more, max_weight - total)
}

// How well one typed word fits an edition.
pub data Score { is_in_heading: Bool = false, weight: Weight = 0 }

// `forms` are the manual's words that a typed word can stand for.
pub data Lookup { forms: Set<Text> = Set(), scores: Map<EditionId, Score> = Map() }

pub fn Index.look_up(self, typed: Str) -> Lookup {
  claim never panics

  stem = words.stem(typed)
  is_hyphenated = @hyphenated.has(typed)
  var lookup = Lookup {}
  for word, entry in @entries {
    if entry.stem != stem and (is_hyphenated or not word.is_begun_by(typed)) { continue }

    // A word that's only half typed counts for less.
    closeness = if entry.stem == stem { 5 } else { 2 }
    lookup.forms.add(word.text)
    for id, count in entry.counts {
      edit score = lookup.scores.get_or_insert(id, Score {})
      score.is_in_heading = score.is_in_heading or count.in_heading > 0
      score.weight = add_weight(score.weight, closeness * (count.in_heading + count.in_body))
    }
  }

  // A rare word says more than a common one, and each repeat says less than the one before.
  // A word that the whole manual has just once weighs 100.
  spread = lookup.scores.size
  for _, edit score in lookup.scores { score.weight = (2000 * score.weight / spread).isqrt() }

  lookup
}
