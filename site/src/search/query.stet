// What a reader typed, worked out into the words, features and chapters to look for.
import ../manual/feature { Feature }
import ../manual/manual { Manual }
import ../manual/release { Release }
import ../manual/section { Section, Span }
import ./highlight { Highlights }
import ./index { EditionId, Index, Lookup }
import ./letters { count_before, is_break, letters_in }
import ./matching
import ./mention { Mention }
import ./words { Word }

part proofs/query

// A word to look for, which is at `position` among the words that were typed.
pub data Term { position: Size, lookup: Lookup, is_in_identifier: Bool }

pub fn Term.is_in(self, id: EditionId) -> Bool { @lookup.scores.has(id) }

// `typed_whole` are the features whose whole names were typed. `mentions` has those and the rest,
// in a list for each release, since what a part of a name means depends on the release. `chapters`
// are the titles that the query matches.
pub data Query {
  terms: List<Term>,
  typed_whole: List<Feature>,
  mentions: List<List<Mention>>,
  chapters: List<Text>,
} where mentions.size == Release.all.size

// Whether this is the feature's name in any release, in any case and with any separators. A name
// needs a letter or a digit.
pub spec fn is_ever_called(feature: Feature, typed: [u8]) -> Bool {
  letters_in(typed).size > 0 and any naming in feature.history {
    naming.name is some(name) and letters_in(name) == letters_in(typed)
  }
}

// Whether this stretch of the text is such a name, and is set apart from the words around it.
pub spec fn is_named_at(feature: Feature, text: Str, span: Span) -> Bool {
  opaque

  span.start <= span.end <= text.size
    and is_break(text, span.start)
    and is_break(text, span.end)
    and is_ever_called(feature, text.bytes[span.start..span.end])
}

// Whether the section, as it's written in this release, has the feature's name in this release.
pub spec fn documents(section: Section, feature: Feature, release: Release) -> Bool {
  opaque

  wording = section.wording_in(release) else return false
  name = feature.name_in(release) else return false
  highlight.has_name(wording.heading.text, name)
    or any block in wording.body { highlight.has_name(block.text, name) }
}

pub fn Query.new(index: Index, text: Str) -> Query {
  claim never panics
  claim terminates
  claim result.is_reading_of(index, text, index.find_words(text))
  claim every list in result.mentions {
    has_every_meaning(list, index.find_words(text), index.manual)
  }

  reading = Reading(index, text)
  proof whole_names_are_spelled(reading.whole_names, reading.words, index.manual)

  Query {
    terms: reading.terms,
    typed_whole: reading.whole_names.map(one => one.feature),
    mentions: reading.find_mentions(index),
    chapters: reading.find_chapters(index),
  }
}

// The typed words, the whole names among them, and the terms to look for.
type Reading { words: List<Word>, whole_names: List<Mention>, terms: List<Term> }

fn Reading.new(index: Index, text: Str) -> Reading {
  claim never panics
  claim result.words == index.find_words(text) and result.is_right_for(index.manual)
  claim are_terms_of(result.terms, result.words, text, index.manual)

  typed = index.find_words(text)
  whole_names = mention.find_whole(typed.map(word => word.text), index.manual.features)
  proof whole_names_are_right(whole_names, typed, text, index.manual)

  terms = terms_of(typed, identifiers_in(text, typed, whole_names), index)
  Reading { words: typed, whole_names, terms }
}

// The terms that can match a chapter's title, or stand for a feature by themselves. Ignored words
// can't, even when they're searched for because there's nothing else.
fn Reading.keywords(self) -> [Term] {
  if @words.all(word => word.is_ignored()) { [] } else { @terms }
}

fn Reading.find_chapters(self, index: Index) -> List<Text> {
  claim are_titles_for(result, @terms, index)

  keywords = @keywords()
  index.titles.filter(title => match_title(keywords, title, index))
}

// The features that the query stands for in each release. A word that gives away a name with two
// meanings is as certain as a whole name, since mistaking them can do harm.
fn Reading.find_mentions(self, index: Index) -> List<List<Mention>> {
  proved require @is_right_for(index.manual)
  claim never panics
  claim result.size == Release.all.size
  claim every list in result {
    are_mentions_of(list, @words, index.manual) and has_every_meaning(list, @words, index.manual)
  }

  shared = mention.find_shared(@words, positions_of(@keywords()), index.manual.features)
  certain = mention.merge(@whole_names, shared)
  prove every one in certain { one.is_warranted(@words, index.manual.features) }
  mentions = @guess_mentions(index).map(guesses => mention.merge(certain, guesses))

  prove every list in mentions {
    mention.has_all_of(list, certain)
      and every one in list { one.is_warranted(@words, index.manual.features) }
  }

  prove every list in mentions {
    are_mentions_of(list, @words, index.manual) and has_every_meaning(list, @words, index.manual)
  } by {
    mentions_are_right(list, certain, @whole_names, shared, @words, index.manual)
  }

  mentions
}

// Any other part of a name is only a guess, so it's kept for releases where the words themselves
// find nothing. The query is tried as one such part, and failing that word by word.
fn Reading.guess_mentions(self, index: Index) -> List<List<Mention>> {
  proved require @is_right_for(index.manual)
  claim never panics
  claim result.size == Release.all.size
  claim every list in result {
    every one in list { one.is_warranted(@words, index.manual.features) }
  }

  features = index.manual.features
  partial = if @whole_names.is_empty() { mention.find_partial(@words, features) } else { [] }
  loose = terms_outside(@whole_names, @keywords())

  Release.all.map(release => {
    editions = index.editions_in(release)
    if not partial.is_empty() and not editions.any(id => @terms.all(term => term.is_in(id))) {
      return partial
    }

    unmatched = loose.filter(term => not editions.any(id => term.is_in(id)))
    mention.find_by_word(@words, positions_of(unmatched), features)
  })
}

fn positions_of(terms: [Term]) -> List<Size> { terms.map(term => term.position) }

pub fn Query.mentions_for(self, release: Release) -> [Mention] { @mentions[Int(release)] }

// Whether the section has this release's name for a feature whose whole name was typed.
pub fn Query.has_name_in(self, section: Section, release: Release) -> Bool {
  claim result == any feature in @typed_whole { documents(section, feature, release) }
  claim if result { section.exists_in(release) }

  @typed_whole.any(feature => has_feature(section, feature, release))
}

// Finds the names that were typed with no spaces. Someone who types ventTemp means that setting,
// and not every section about vents and temperatures, so its words only count toward the order.
fn identifiers_in(text: Str, found: [Word], mentions: [Mention]) -> List<Span> {
  proved require words.lie_in(found, text)
  proved require every mention in mentions { mention.is_within(found.size) }
  claim never panics
  claim every name in result {
    is_unspaced(name, found, text) and any mention in mentions {
      any place in mention.places { place.words == name }
    }
  }

  names = mentions.flat_map(mention => mention.places.map(place => place.words))
  names.filter(
    name => not text[found[name.start].span.start..found[name.end - 1].span.end].has(' ')
  )
}

fn terms_of(typed: [Word], identifiers: [Span], index: Index) -> List<Term> {
  claim every at in 0..typed.size {
    if matching.is_heeded(typed, typed[at]) {
      any term in result { term.position == at }
    }
  }

  claim every term in result {
    term.position < typed.size
      and matching.is_heeded(typed, typed[term.position])
      and term.lookup.is_right_for(typed[term.position], index.manual)
      and term.is_in_identifier == any span in identifiers { span.has(term.position) }
  }

  are_all_ignored = typed.all(word => word.is_ignored())
  var terms = List<Term>()
  for position, word in typed {
    if are_all_ignored or not word.is_ignored() {
      is_in_identifier = identifiers.any(span => span.has(position))
      terms.push(Term { position, lookup: index.look_up(word), is_in_identifier })
    }
  }

  terms
}

// A hyphenated word in a title can be typed whole, or as its parts.
fn match_title(terms: [Term], title: Str, index: Index) -> Bool {
  claim if result {
    not terms.is_empty() and every term in terms {
      any form in term.lookup.forms { matching.title_has(index, title, form) }
    }
  }

  not terms.is_empty()
    and (match_words(terms, index.find_words(title)) or match_words(terms, words.find_words(title)))
}

fn match_words(terms: [Term], reading: [Word]) -> Bool {
  claim if result {
    every term in terms {
      any word in reading { term.lookup.forms.has(word.text) }
    }
  }

  wanted = reading.filter(word => not word.is_ignored())
  if wanted.size != terms.size { return false }
  for at, term in terms {
    if not term.lookup.forms.has(wanted[at].text) { return false }
  }

  true
}

spec fn Query.finds_by_name(self, term: Term, section: Section, release: Release) -> Bool {
  any mention in @mentions_for(release) {
    mention.covers(term.position) and documents(section, mention.feature, release)
  }
}

// A section has a term by its chapter's title, by a feature that the term stands for, or by itself.
pub spec fn Query.finds(self, term: Term, section: Section, release: Release) -> Bool {
  opaque

  edition = section.edition_in(release) else return false
  @chapters.has(section.chapter)
    or @finds_by_name(term, section, release)
    or (not term.is_in_identifier and term.lookup.scores.has(EditionId(section, edition)))
}

pub spec fn Query.count_in(self, section: Section, release: Release) -> Int {
  opaque

  claim 0 <= result <= @terms.size and (result == 0 or section.exists_in(release))

  @terms.count(term => @finds(term, section, release))
}

// A feature that the section names is shown by its name in this release, and any other term by the
// words that it stands for.
pub spec fn Query.is_shown_by(
  self,
  highlights: Highlights,
  section: Section,
  release: Release,
) -> Bool {
  opaque

  has_names = every name: Text {
    highlights.names.has(name) == any mention in @mentions_for(release) {
      documents(section, mention.feature, release) and mention.feature.name_in(release) == name
    }
  }

  has_names and every form: Text {
    highlights.forms.has(form) == any term in @terms {
      term.lookup.forms.has(form) and not @finds_by_name(term, section, release)
    }
  }
}

pub fn Query.highlights(self, section: Section, release: Release) -> Highlights {
  claim @is_shown_by(result, section, release)

  mentioned = @mentions_in(section, release)
  other_terms = terms_outside(mentioned, @terms)

  Highlights { forms: forms_of(other_terms), names: names_of(mentioned, release) }
}

fn forms_of(terms: [Term]) -> Set<Text> {
  claim every form: Text {
    result.has(form) == any term in terms { term.lookup.forms.has(form) }
  }

  var forms = Set<Text>()
  for term in terms {
    for form in term.lookup.forms { forms.add(form) }
  }

  forms
}

fn names_of(mentions: [Mention], release: Release) -> List<Text> {
  claim every name: Text {
    result.has(name) == any mention in mentions { mention.feature.name_in(release) == name }
  }

  var names = List<Text>()
  for mention in mentions {
    if mention.feature.name_in(release) is some(name) { names.push(name) }
  }

  names
}

// The mentions of the features that the section has this release's name for.
pub fn Query.mentions_in(self, section: Section, release: Release) -> List<Mention> {
  @mentions_for(release).filter(mention => has_feature(section, mention.feature, release))
}

pub fn terms_outside(mentions: [Mention], terms: [Term]) -> List<Term> {
  terms.filter(term => not mentions.any(mention => mention.covers(term.position)))
}

fn has_feature(section: Section, feature: Feature, release: Release) -> Bool {
  claim result == documents(section, feature, release)

  wording = section.wording_in(release) else return false
  name = feature.name_in(release) else return false
  not highlight.find_name(wording.heading.text, name).is_empty()
    or wording.body.any(block => not highlight.find_name(block.text, name).is_empty())
}
