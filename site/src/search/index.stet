// An inverted index of every release. A wording that several releases share is indexed once.
import ../manual/feature { Feature }
import ../manual/manual { Manual, id_has_one_section }
import ../manual/release { Release }
import ../manual/section { Edition, Section, Wording }
import ./letters { are_words_of, cover, is_read_from, is_separator, words_spell }
import ./matching
import ./mention
import ./words { Word }

part proofs/index

pub data EditionId { section: Text, first: Release }

pub fn EditionId.new(section: Section, edition: Edition) -> EditionId {
  EditionId { section: section.id, first: edition.run.first }
}

// How often an edition has some word.
pub data Count { in_heading: Size = 0, in_body: Size = 0 }

// Only a hyphenated word has a `first_part`.
type Headword { text: Text, first_part: Text = "" }

// What begins a first part finds that part, and shouldn't count again for the whole word.
fn Headword.is_begun_by(self, typed: Str) -> Bool {
  @text.starts_with(typed) and not @first_part.starts_with(typed)
}

// A word that's only in a chapter's title has no counts, so it finds no section by itself.
type Entry { stem: Text, counts: Map<EditionId, Count> = Map() }

pub type Index {
  pub readonly manual: Manual,
  pub readonly titles: List<Text>,
  entries: Map<Headword, Entry>,
  hyphenated: Set<Text>,
}
  // Every word of every edition is counted, and no edition is counted for a word that it lacks.
  claim is_index_of(@manual, @entries, @hyphenated)

// An index that has only a part of the manual so far.
type Builder { entries: Map<Headword, Entry> = Map(), hyphenated: Set<Text> = Set() }
  claim have_stems(@entries)

pub fn Index.new(manual: Manual) -> Index {
  claim result.manual == manual

  var builder = Builder {}, titles = List<Text>()
  for at, section in manual.sections {
    invariant every done in manual.sections[..at] {
      every edition in done.editions {
        has_words_of(builder.entries, edition.wording, EditionId(done, edition))
      }
    }

    if not titles.has(section.chapter) {
      titles.push(section.chapter)
      _ = builder.learn(section.chapter, manual.features)
    }

    builder.add_section(section, manual)
  }

  Builder { entries, hyphenated } = take builder
  Index { manual, titles, entries, hyphenated }
}

fn Builder.add_section(edit self, section: Section, manual: Manual) {
  proved require manual.sections.has(section) and adds_nothing_to(manual, @entries, @hyphenated)
  claim @has_all_of(old self) and adds_nothing_to(manual, @entries, @hyphenated)
  claim every edition in section.editions {
    has_words_of(@entries, edition.wording, EditionId(section, edition))
  }

  for edition in section.editions {
    @add_wording(EditionId(section, edition), edition.wording, manual.features)
  }
}

fn Builder.add_wording(edit self, id: EditionId, wording: Wording, features: [Feature]) {
  claim @has_all_of(old self) and has_words_of(@entries, wording, id)
  claim every word in @hyphenated {
    (old @hyphenated).has(word) or matching.hyphenates(wording, word)
  }

  claim every word: Headword {
    every other: EditionId {
      if is_counted(@entries, word, other) and not is_counted(old @entries, word, other) {
        other == id and matching.writes(wording, word.text)
      }
    }
  }

  @count(id, @learn(wording.heading.text, features), is_heading: true)
  for block in wording.body { @count(id, @learn(block.text, features)) }
}

fn Builder.count(edit self, id: EditionId, headwords: [Headword], is_heading: Bool = false) {
  claim identical(@hyphenated, old @hyphenated)
  claim every word: Headword {
    every other: EditionId {
      is_counted(@entries, word, other)
        == (is_counted(old @entries, word, other) or (other == id and headwords.has(word)))
    }
  }

  for word in headwords {
    edit count = @entries[word].counts.get_or_insert(id, Count {})
    if is_heading { count.in_heading += 1 } else { count.in_body += 1 }
  }
}

// Gives each of the text's words an entry, and returns them.
fn Builder.learn(edit self, text: Str, features: [Feature]) -> List<Headword> {
  claim every word: Text {
    if matching.has_plain(text, word) { result.has(Headword { text: word }) }
  }

  claim every word in result {
    matching.has_plain(text, word.text) or matching.has_hyphenated(text, word.text)
  }

  claim every word in @hyphenated {
    (old @hyphenated).has(word) or matching.has_hyphenated(text, word)
  }

  claim every word: Headword {
    every id: EditionId {
      is_counted(@entries, word, id) == is_counted(old @entries, word, id)
    }
  }

  var headwords = words.find_words(text).map(word => Headword { text: word.text })
  for word in words.find_hyphenated(text) {
    // A name such as --dry-run means its feature, and isn't a word of its own.
    if not mention.find_whole([word.text], features).is_empty() { continue }
    @hyphenated.add(word.text)
    headwords.push(Headword { text: word.text, first_part: word.parts[0].text })
  }

  for word in headwords {
    if not @entries.has(word) { @entries[word] = Entry { stem: words.stem(word.text) } }
  }

  headwords
}

pub fn Index.editions_in(self, release: Release) -> List<EditionId> {
  @manual.sections.filter_map(section => EditionId(section, try section.edition_in(release)))
}

pub fn Index.vocabulary(self) -> List<Text> {
  @entries.keys().filter(word => not @entries[word].counts.is_empty()).map(word => word.text)
}

// Cuts typed text into words, but keeps whole those that the manual hyphenates, as in WiFi or
// wi-fi, and those that only the reader does, as in e-mail.
pub fn Index.find_words(self, text: Str) -> List<Word> {
  claim words.letters_of(result.map(word => word.text)) == words.letters_of(words.split(text))
  claim are_words_of(result, text)
  claim never panics

  parts = words.find_words(text)
  names = if text.has('-') {
    mention.find_whole(parts.map(part => part.text), @manual.features)
  } else {
    []
  }

  var found = List<Word>(), start = 0
  while start < parts.size {
    invariant words.letters_of(found.map(word => word.text))
      == words.letters_of(parts[..start].map(part => part.text))
    invariant words.lie_in(found, text) and every word in found { is_read_from(word, text) }
    invariant start == 0 or cover(found, text, parts[start - 1].span.end)
    invariant every word in found { start > 0 and word.span.end <= parts[start - 1].span.end }

    var end = start + @first_word_size(parts[start..], text)

    // Joining "pre" to "vent" would lose the name in pre-ventTemp.
    if end == start + 1
        and @begins_with_pair(parts[start..], text)
        and not names.any(name => name.covers(start) or name.covers(start + 1)) {
      end = start + 2
    }

    proof words_spell(parts, text, start, end, parts[start].span.start, parts[end - 1].span.end)
    found.push(words.join(parts[start..end]))
    start = end
  }

  found
}

// Counts the parts of the longest hyphenated word that these begin with, or 1 if there's none.
fn Index.first_word_size(self, parts: [Word], text: Str) -> Size {
  proved require not parts.is_empty() and words.lie_in(parts, text)
  proved require every part in parts { is_read_from(part, text) }
  claim 1 <= result <= parts.size
  claim every at in parts[0].span.start..parts[result - 1].span.end { not is_separator(text[at]) }
  claim never panics

  var letters = parts[0].text, size = 1
  for at in 1..parts.size {
    invariant every inner in parts[0].span.start..parts[at - 1].span.end {
      not is_separator(text[inner])
    }

    if not parts[at - 1].runs_into(parts[at], text) { break }
    letters.add(parts[at].text)
    if not @hyphenated.any(word => word.starts_with(letters)) { break }
    if @hyphenated.has(letters) { size = at + 1 }
  }

  size
}

// Whether the first two have just a hyphen between them, and together spell a word of the manual. A
// range such as 3-5 spells none, and a word that the manual hyphenates keeps its first part.
fn Index.begins_with_pair(self, parts: [Word], text: Str) -> Bool {
  proved require words.lie_in(parts, text)
  proved require every part in parts { is_read_from(part, text) }
  claim if result {
    parts.size >= 2
      and every at in parts[0].span.start..parts[1].span.end { not is_separator(text[at]) }
  }

  claim never panics

  [first, second, ..] = parts else return false
  text[first.span.end..second.span.start] == "-"
    and not (text[first.span.end - 1].is_digit() and second.text[0].is_digit())
    and @entries.has(Headword { text: first.text + second.text })
    and @first_word_size(parts[1..], text) == 1
}

// Weights only put results in order. Those that reach this tie, so that no sum of them overflows.
const max_weight = 1_000_000_000_000

pub type Weight = Int where 0 <= it <= max_weight

pub fn add_weight(total: Weight, more: Int) -> Weight {
  require more >= 0

  total + min(more, max_weight - total)
}

// How well one typed word fits an edition.
pub data Score { is_in_heading: Bool = false, weight: Weight = 0 }

// `forms` are the manual's words that a typed word can stand for.
pub data Lookup { forms: Set<Text> = Set(), scores: Map<EditionId, Score> = Map() }

// Whether it finds each edition that has the typed word, and no other.
pub spec fn Lookup.is_right_for(self, typed: Word, manual: Manual) -> Bool {
  opaque

  (every form in @forms { matching.may_stand_for(typed, form) })
    and every section in manual.sections {
      every edition in section.editions {
        @is_right_about(edition.wording, EditionId(section, edition), typed, manual)
      }
    }
}

pub spec fn Lookup.is_right_about(
  self,
  wording: Wording,
  id: EditionId,
  typed: Word,
  manual: Manual,
) -> Bool {
  misses_none = every word: Text {
    if matching.writes_plainly(wording, word) and matching.must_stand_for(typed, word, manual) {
      @scores.has(id) and @forms.has(word)
    }
  }

  misses_none and (not @scores.has(id) or any form in @forms { matching.writes(wording, form) })
}

pub fn Index.look_up(self, typed: Word) -> Lookup {
  claim never panics
  claim result.is_right_for(typed, @manual)

  stem = words.stem(typed.text)
  is_whole = typed.role == :unit or @hyphenated.has(typed.text)
  var lookup = Lookup {}
  for word, entry in @entries {
    invariant every form in lookup.forms { matching.may_stand_for(typed, form) }
    invariant every id, _ in lookup.scores {
      any other: Headword {
        lookup.forms.has(other.text) and is_counted(@entries, other, id)
      }
    }

    invariant every other, done in @entries {
      if not _rest.has(other)
          and (done.stem == stem or (not is_whole and other.is_begun_by(typed.text))) {
        lookup.forms.has(other.text) and every id, _ in done.counts { lookup.scores.has(id) }
      }
    }

    if entry.stem != stem and (is_whole or not word.is_begun_by(typed.text)) { continue }

    // A word that's only half typed counts for less.
    closeness = if entry.stem == stem { 5 } else { 2 }
    lookup.forms.add(word.text)
    add_scores(edit lookup.scores, entry.counts, closeness)
  }

  // A rare word says more than a common one, and each repeat says less than the one before.
  // A word that the whole manual has just once weighs 100.
  spread = lookup.scores.size
  for _, edit score in lookup.scores { score.weight = (2000 * score.weight / spread).isqrt() }

  prove every text: Text {
    every id: EditionId {
      if is_counted(@entries, Headword { text }, id)
          and matching.must_stand_for(typed, text, @manual) {
        lookup.scores.has(id) and lookup.forms.has(text)
      }
    }
  }

  prove every id, _ in lookup.scores {
    any form in lookup.forms { is_written_in(@manual, form, id) }
  }

  prove every section in @manual.sections {
    every edition in section.editions {
      every form in lookup.forms {
        if is_written_in(@manual, form, EditionId(section, edition)) {
          matching.writes(edition.wording, form)
        }
      }
    }
  } by {
    id_has_one_wording(@manual, section, edition, form)
  }

  lookup
}

fn add_scores(edit scores: Map<EditionId, Score>, counts: Map<EditionId, Count>, closeness: Int) {
  require 0 <= closeness <= 5
  claim every id: EditionId { scores.has(id) == ((old scores).has(id) or counts.has(id)) }

  for id, count in counts {
    edit score = scores.get_or_insert(id, Score {})
    score.is_in_heading = score.is_in_heading or count.in_heading > 0
    score.weight = add_weight(score.weight, closeness * (count.in_heading + count.in_body))
  }
}
