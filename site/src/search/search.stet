// The search itself. Its rules are claims on `search`, numbered as in README.md. The first three
// are the brief's.
import ../manual/manual
import ../manual/release { Release }
import ../manual/section { Section, Span }
import ./answer { Answers, is_answer }
import ./excerpt { Excerpt }
import ./highlight { Highlights, Piece }
import ./index { Index }
import ./matching
import ./mention
import ./note { Note }
import ./query { Query }
import ./ranking { Fit }
import ./reach { Reach }

part proofs/search

pub data Hit { section: Section, heading: List<Piece>, excerpt: Excerpt?, fit: Fit }

pub fn Hit.has_every_word(self) -> Bool { @fit.missing == 0 }

pub data Chapter { key title: Text, hits: List<Hit> }

pub fn Chapter.is_found_by_title(self) -> Bool { @hits.any(hit => hit.fit.ground != :words) }

// The best hit is the first of the first chapter. If there are hits, but none is among the closest
// matches, `better_releases` says which releases have those.
pub data Results {
  chapters: List<Chapter>,
  notes: List<Note>,
  shared_name: Text?,
  reaches: List<Reach>,
  better_releases: List<Release>,
}

pub fn Results.size(self) -> Int { @chapters.sum(chapter => chapter.hits.size) }

// How many of the hits have every word.
pub fn Results.full_size(self) -> Int {
  @chapters.flat_map(chapter => chapter.hits).count(hit => hit.has_every_word())
}

// Whether there are hits, and each of them lacks some word.
pub fn Results.is_partial(self) -> Bool { not @chapters.is_empty() and @full_size() == 0 }

// How many sections the same query finds in each release.
pub fn Results.sizes(self) -> List<Int> {
  claim result.size == Release.all.size
  claim every release: Release { result[Int(release)] == reach.size_in(@reaches, release) }

  Release.all.map(release => @reaches.count(reach => reach.releases.has(release)))
}

pub fn Results.answering_releases(self) -> List<Release> { reach.releases_of(@reaches) }

// Whether the hit's heading and excerpt are its section's own words in this release.
spec fn Hit.is_word_for_word(self, release: Release) -> Bool {
  wording = @section.wording_in(release) else return false
  highlight.text_of(@heading) == wording.heading.text.bytes and match @excerpt {
    some(excerpt) => excerpt.is_quoted_from(wording)
    none => wording.body.is_empty()
  }
}

// Whether just the matches are highlighted, and the excerpt shows one if the body has any. A
// section that's listed for its chapter's title may have its opening words instead.
spec fn Hit.is_marked_by(
  self,
  highlights: Highlights,
  is_by_title: Bool,
  release: Release,
) -> Bool {
  opaque

  wording = @section.wording_in(release) else return false
  heading = wording.heading.text
  owes_match = not is_by_title and any block in wording.body { highlights.match_in(block.text) }

  highlights.are_marked_in(@heading, heading, Span { start: 0, end: heading.size })
    and (highlight.has_mark(@heading) or not highlights.match_in(heading))
    and match @excerpt {
      some(excerpt) => excerpt.is_marked_by(highlights, wording)
        and (not owes_match or excerpt.shows_match(highlights, wording))
      none => not owes_match
    }
}

spec fn Hit.shows_matches_of(self, asked: Query, release: Release) -> Bool {
  opaque

  any highlights: Highlights {
    asked.is_shown_by(highlights, @section, release)
      and @is_marked_by(highlights, asked.chapters.has(@section.chapter), release)
  }
}

spec fn Hit.counts_words_of(self, asked: Query, release: Release) -> Bool {
  @fit.missing == asked.terms.size - asked.count_in(@section, release)
}

spec fn Hit.has_mark(self) -> Bool {
  highlight.has_mark(@heading) or (@excerpt is some(excerpt) and highlight.has_mark(excerpt.pieces))
}

spec fn is_listed(chapters: [Chapter], section: Section) -> Bool {
  any chapter in chapters {
    any hit in chapter.hits { hit.section == section }
  }
}

spec fn times_listed(chapters: [Chapter], id: Str) -> Int {
  chapters.flat_map(chapter => chapter.hits).count(hit => hit.section.id == id)
}

pub fn search(index: Index, text: Str, release: Release) -> Results {
  spec wanted = Query(index, text)
  spec all = index.manual.sections

  // Rule 1. The main results contain only sections that exist in the chosen release, each under its
  // chapter.
  claim every chapter in result.chapters {
    every hit in chapter.hits {
      index.manual.sections.has(hit.section)
        and hit.section.exists_in(release)
        and hit.section.chapter == chapter.title
    }
  }

  // No section is listed twice.
  claim every id: Text { times_listed(result.chapters, id) <= 1 }

  // Rule 2. A renamed feature is found by any name that it has had or will have, in any case and
  // with any separators, alone or among other words.
  claim every feature in index.manual.features {
    every span: Span {
      every section in all {
        if query.is_named_at(feature, text, span) and query.documents(section, feature, release) {
          is_listed(result.chapters, section)
        }
      }
    }
  }

  // It also gets a note, which has its name in the chosen release, or says that it has none there.
  claim every feature in index.manual.features {
    every span: Span {
      if query.is_named_at(feature, text, span) { note.has_name_of(result.notes, feature, release) }
    }
  }

  // A note is right about whether a name is older or later, and when a feature arrives or went.
  claim every note in result.notes { note.is_true_in(release) }

  // A name that two features have had is warned of, whatever is typed beside it.
  claim every one in index.manual.features {
    every other in index.manual.features {
      every span: Span {
        if one.id != other.id
            and query.is_named_at(one, text, span)
            and query.is_named_at(other, text, span) {
          result.shared_name is not none
        }
      }
    }
  }

  // So is any form of a word that only such a name has, and each of those features gets its note.
  claim every word in index.find_words(text) {
    every feature in index.manual.features {
      every name: Text {
        if not word.is_ignored()
            and feature.has_had(name)
            and matching.gives_away(word.text, name, index.manual.features) {
          result.shared_name is not none and note.has_name_of(result.notes, feature, release)
        }
      }
    }
  }

  // Rule 3. Every excerpt is word for word from the section that it points to.
  claim every chapter in result.chapters {
    every hit in chapter.hits { hit.is_word_for_word(release) }
  }

  // Every match in a heading or an excerpt is highlighted, and nothing else is. If a section's body
  // has a match, so does its excerpt, unless the query matches its chapter's title.
  claim every chapter in result.chapters {
    every hit in chapter.hits { hit.shows_matches_of(wanted, release) }
  }

  // No result leaves the reader to guess why it's there.
  claim every chapter in result.chapters {
    every hit in chapter.hits { hit.has_mark() or wanted.chapters.has(chapter.title) }
  }

  // Rule 4. The count under each release is the number of results that picking it gives: it's right
  // for the chosen one, and what's counted doesn't depend on the choice.
  claim result.size() == result.sizes()[Int(release)]
  claim every other: Release {
    result.sizes()[Int(other)] == answer.count_of(wanted, all, other)
  }

  // The advice when nothing matches names just the releases that do list something.
  claim every other: Release {
    result.answering_releases().has(other)
      == any section in all { is_answer(wanted, all, section, other) }
  }

  // Rule 5. A section that has every word is listed as a full match. A feature's name in this
  // release counts for the words of any name of it that was typed.
  claim every section in all {
    if matching.surely_has_all(index, text, section, release) {
      is_listed(result.chapters, section)
    }
  }

  claim every chapter in result.chapters {
    every hit in chapter.hits {
      if matching.surely_has_all(index, text, hit.section, release) { hit.has_every_word() }
    }
  }

  // One that lacks any is never counted as having them all.
  claim every chapter in result.chapters {
    every hit in chapter.hits {
      if hit.has_every_word() { matching.may_have_all(index, text, hit.section, release) }
    }
  }

  // A result is called partial just when it lacks some of the words.
  claim every chapter in result.chapters {
    every hit in chapter.hits {
      hit.has_every_word() == (wanted.count_in(hit.section, release) == wanted.terms.size)
    }
  }

  // A section with none of the words is never listed, unless they're ignored words that spell a
  // name.
  claim every section in all {
    if is_listed(result.chapters, section) {
      matching.may_have_any(index, text, section, release)
        or matching.has_typed_name(index, text, section, release)
    }
  }

  // Rule 6. A release with any of the closest matches lists those. One that has none, but has all
  // of their sections, lists those with some of the words. All that's added is rule 2's sections.
  claim every section in index.manual.sections {
    is_listed(result.chapters, section) == is_answer(wanted, all, section, release)
  }

  claim every section in all {
    wanted.has_name_in(section, release) == matching.has_typed_name(index, text, section, release)
  }

  // Results that aren't the closest matches come with the releases that have those.
  claim every other: Release {
    result.better_releases.has(other)
      == (not result.chapters.is_empty()
        and not answer.has_closest(wanted, all, release)
        and answer.has_closest(wanted, all, other))
  }

  // Rule 7. The list of other releases has each section that another release lists, and this one
  // doesn't.
  claim every section in index.manual.sections {
    every other: Release {
      if is_answer(wanted, all, section, other) and not is_listed(result.chapters, section) {
        any miss in reach.misses(result.reaches, release) { miss.section == section }
      }
    }
  }

  // Each leads to the nearest release that does list it, and gives the true reason.
  claim every miss in reach.misses(result.reaches, release) {
    is_answer(wanted, all, miss.section, miss.nearest)
      and miss.is_true_in(release)
      and every other: Release {
        if is_answer(wanted, all, miss.section, other) { release.prefers(miss.nearest, other) }
      }
  }

  // Nobody is sent to another release for a section that's among their own results.
  claim every miss in reach.misses(result.reaches, release) {
    not is_listed(result.chapters, miss.section)
  }

  // Rule 8. Every search comes to an answer, so the claims above leave none out.
  claim never panics
  claim terminates

  asked = Query(index, text)
  Answers { reaches, best_releases } = take answer.find(asked, index.manual.sections)
  chapters = list_chapters(asked, reaches, release)
  is_outdone = not chapters.is_empty() and not best_releases.has(release)

  proof manual.ids_are_unique(index.manual)
  proof answer.counts_are_right(reaches, asked, all)
  proof answer.misses_are_right(reaches, asked, all, release)
  proof query.names_are_found(asked, index, text, release)
  proof query.two_meanings_are_warned_of(
    asked.mentions_for(release),
    index.find_words(text),
    text,
    index.manual,
  )
  prove every section in all {
    is_listed(chapters, section) == is_answer(asked, all, section, release)
  }

  // What's listed goes by counts of terms, and these lemmas tie those to the words of the text.
  prove every section in all {
    (not matching.surely_has_all(index, text, section, release) or is_listed(chapters, section))
      and (not is_listed(chapters, section)
        or matching.may_have_any(index, text, section, release)
        or asked.has_name_in(section, release))
  } by {
    query.terms_follow_words(asked, index, text, section, release)
    answer.answers_follow_counts(asked, all, section, release)
  }

  prove every chapter in chapters {
    every hit in chapter.hits {
      (hit.has_every_word() or not matching.surely_has_all(index, text, hit.section, release))
        and (not hit.has_every_word() or matching.may_have_all(index, text, hit.section, release))
    }
  } by {
    query.terms_follow_words(asked, index, text, hit.section, release)
  }

  prove every chapter in chapters {
    every hit in chapter.hits { hit.has_mark() or asked.chapters.has(hit.section.chapter) }
  } by {
    hit_shows_why(hit, asked, index, text, release)
  }

  Results {
    chapters,
    notes: note.explain(asked.mentions_for(release), release),
    shared_name: mention.shared_name(asked.mentions_for(release)),
    reaches,
    better_releases: if is_outdone { best_releases } else { [] },
  }
}

fn list_chapters(asked: Query, reaches: [Reach], release: Release) -> List<Chapter> {
  claim never panics
  claim every chapter in result {
    every hit in chapter.hits {
      is_reached(reaches, hit.section, release)
        and hit.section.chapter == chapter.title
        and hit.is_word_for_word(release)
        and hit.shows_matches_of(asked, release)
        and hit.counts_words_of(asked, release)
    }
  }

  claim every section: Section {
    is_listed(result, section) == is_reached(reaches, section, release)
  }

  claim result.sum(chapter => chapter.hits.size)
    == reaches.count(reach => reach.releases.has(release))
  claim every id: Text {
    times_listed(result, id) <= reaches.count(reach => reach.section.id == id)
  }

  group_by_chapter(find_hits(asked, reaches, release))
}

fn find_hits(asked: Query, reaches: [Reach], release: Release) -> List<Hit> {
  claim every hit in result {
    is_reached(reaches, hit.section, release)
      and hit.is_word_for_word(release)
      and hit.shows_matches_of(asked, release)
      and hit.counts_words_of(asked, release)
  }

  claim every reach in reaches {
    if reach.releases.has(release) {
      any hit in result { hit.section == reach.section }
    }
  }

  claim result.size == reaches.count(reach => reach.releases.has(release))
  claim every id: Text {
    result.count(hit => hit.section.id == id) <= reaches.count(reach => reach.section.id == id)
  }

  var hits = List<Hit>()
  for reach in reaches {
    if reach.releases.has(release) { hits.push(quote(asked, reach.section, release)) }
  }

  hits.sorted_by(hit => hit.fit.rank())
}

fn quote(asked: Query, section: Section, release: Release) -> Hit {
  proved require section.exists_in(release)
  claim result.section == section and result.is_word_for_word(release)
  claim result.shows_matches_of(asked, release) and result.counts_words_of(asked, release)

  fit = ranking.fit_of(asked, section, release)
    else panic("A section only matches where it exists.")
  highlights = asked.highlights(section, release)
  wording = section.wording_in(release) else panic("Only a section that exists is quoted.")
  Hit {
    section,
    heading: highlights.mark(wording.heading),
    excerpt: if fit.ground == :title {
      excerpt.opening(wording, highlights)
    } else {
      excerpt.pick(wording, highlights)
    },
    fit,
  }
}

// Chapters come in the order of their first hits.
fn group_by_chapter(hits: [Hit]) -> List<Chapter> {
  claim every chapter in result {
    every hit in chapter.hits { hits.has(hit) and hit.section.chapter == chapter.title }
  }

  claim every hit in hits { is_listed(result, hit.section) }

  claim is_permutation(result.flat_map(chapter => chapter.hits), hits)
  claim result.sum(chapter => chapter.hits.size) == hits.size

  var chapters = List<Chapter>()
  for first in hits {
    invariant chapters.sum(chapter => chapter.hits.size)
      == chapters.flat_map(chapter => chapter.hits).size
    invariant is_permutation(
      chapters.flat_map(chapter => chapter.hits),
      hits.filter(hit => chapters.any(chapter => chapter.title == hit.section.chapter)),
    )

    title = first.section.chapter
    if chapters.any(chapter => chapter.title == title) { continue }
    chapters.push(Chapter { title, hits: hits.filter(hit => hit.section.chapter == title) })
  }

  chapters
}
