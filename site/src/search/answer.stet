// Decides which sections answer a query, in every release at once.
import ../manual/release { Release }
import ../manual/section { Section }
import ./query { Query }
import ./ranking
import ./reach { Reach }

part proofs/answer

// Whether it has some of the words in this release, and no section of any release has more.
spec fn is_closest(asked: Query, sections: [Section], section: Section, release: Release) -> Bool {
  opaque

  count = asked.count_in(section, release)
  count > 0 and every rival in sections {
    every other: Release { asked.count_in(rival, other) <= count }
  }
}

spec fn is_ever_closest(asked: Query, sections: [Section], section: Section) -> Bool {
  any release: Release { is_closest(asked, sections, section, release) }
}

pub spec fn has_closest(asked: Query, sections: [Section], release: Release) -> Bool {
  any section in sections { is_closest(asked, sections, section, release) }
}

// Whether the section is listed for how many of the words it has.
pub spec fn is_chosen(
  asked: Query,
  sections: [Section],
  section: Section,
  release: Release,
) -> Bool {
  opaque

  if has_closest(asked, sections, release) { return is_closest(asked, sections, section, release) }

  lacks_none = every other in sections {
    other.exists_in(release) or not is_ever_closest(asked, sections, other)
  }

  lacks_none and is_ever_closest(asked, sections, section) and asked.count_in(section, release) > 0
}

// The sections of a whole name that was typed are listed too, and displace none of the chosen.
pub spec fn is_answer(
  asked: Query,
  sections: [Section],
  section: Section,
  release: Release,
) -> Bool {
  opaque

  is_chosen(asked, sections, section, release) or asked.has_name_in(section, release)
}

pub spec fn count_of(asked: Query, sections: [Section], release: Release) -> Int {
  sections.count(section => is_answer(asked, sections, section, release))
}

pub spec fn are_answers(reaches: [Reach], asked: Query, sections: [Section]) -> Bool {
  reaches.size == sections.size and every at in 0..sections.size {
    reaches[at].section == sections[at] and every release: Release {
      reaches[at].releases.has(release) == is_answer(asked, sections, sections[at], release)
    }
  }
}

// `best_releases` have the closest matches.
pub data Answers { reaches: List<Reach>, best_releases: List<Release> }

pub fn find(asked: Query, sections: [Section]) -> Answers {
  claim never panics
  claim are_answers(result.reaches, asked, sections)
  claim every release: Release {
    result.best_releases.has(release) == has_closest(asked, sections, release)
  }

  allowance = fewest_missing(asked, sections)
  closest = sections.map(section => reach_of(asked, section, allowance))

  // The sections within the allowance are just those that no other outdoes.
  prove are_closest(closest, asked, sections)
  prove every at in 0..sections.size {
    every release: Release {
      is_widened(asked, closest, closest[at], release)
        == is_chosen(asked, sections, sections[at], release)
    }
  } by {
    widening_gives_answer(closest, asked, sections, at, release)
  }

  proof best_releases_are_right(closest, asked, sections)

  Answers {
    reaches: widen(asked, closest).map(chosen => add_whole_names(asked, chosen)),
    best_releases: reach.releases_of(closest),
  }
}

// This goes by every release. If only a newer one has the right section, saying so helps more than
// a list of near misses would.
fn fewest_missing(asked: Query, sections: [Section]) -> Size {
  claim is_allowance(asked, sections, result)

  var fewest: Size = asked.terms.size
  for section in sections { fewest = min(fewest, fewest_missing_from(asked, section)) }

  if fewest < asked.terms.size { fewest } else { 0 }
}

fn fewest_missing_from(asked: Query, section: Section) -> Size {
  claim every release: Release {
    asked.count_in(section, release) <= asked.terms.size - result
  }

  claim any release: Release {
    asked.count_in(section, release) == asked.terms.size - result
  }

  var fewest: Size = asked.terms.size
  for release in Release.all {
    if ranking.fit_of(asked, section, release) is some(fit) { fewest = min(fewest, fit.missing) }
  }

  fewest
}

fn is_close(asked: Query, section: Section, release: Release, allowance: Size) -> Bool {
  not asked.terms.is_empty()
    and ranking.fit_of(asked, section, release) is some(fit)
    and fit.missing <= allowance
}

fn reach_of(asked: Query, section: Section, allowance: Size) -> Reach {
  proved require allowance < asked.terms.size or allowance == 0
  claim every release: Release {
    result.releases.has(release)
      == (asked.terms.size > 0 and asked.count_in(section, release) >= asked.terms.size - allowance)
  }

  claim result.section == section

  releases = Release.all.filter(release => is_close(asked, section, release, allowance))
  Reach { section, releases }
}

spec fn is_widened(asked: Query, closest: [Reach], one: Reach, release: Release) -> Bool {
  one.releases.has(release)
    or (not one.releases.is_empty()
      and reach.is_only_reworded(closest, release)
      and asked.count_in(one.section, release) > 0)
}

// A release with none of the closest matches may still have all of their sections, in other words.
// Its reader needs no other manual, so there one word is enough to find each of them.
fn widen(asked: Query, closest: [Reach]) -> List<Reach> {
  claim result.size == closest.size
  claim every at in 0..closest.size {
    result[at].section == closest[at].section and every release: Release {
      result[at].releases.has(release) == is_widened(asked, closest, closest[at], release)
    }
  }

  reworded = Release.all.filter(release => reach.is_only_reworded(closest, release))
  closest.map(reach => widen_to(asked, reach, reworded))
}

fn widen_to(asked: Query, closest: Reach, reworded: [Release]) -> Reach {
  claim result.section == closest.section
  claim every release: Release {
    result.releases.has(release)
      == (closest.releases.has(release)
        or (not closest.releases.is_empty()
          and reworded.has(release)
          and has_some_word(asked, closest.section, release)))
  }

  if closest.releases.is_empty() { return closest }
  releases = Release.all.filter(release => {
    closest.releases.has(release)
      or (reworded.has(release) and has_some_word(asked, closest.section, release))
  })

  Reach { section: closest.section, releases }
}

fn add_whole_names(asked: Query, chosen: Reach) -> Reach {
  claim result.section == chosen.section
  claim every release: Release {
    result.releases.has(release)
      == (chosen.releases.has(release) or asked.has_name_in(chosen.section, release))
  }

  releases = Release.all.filter(
    release => chosen.releases.has(release) or asked.has_name_in(chosen.section, release)
  )

  Reach { section: chosen.section, releases }
}

fn has_some_word(asked: Query, section: Section, release: Release) -> Bool {
  claim result == (asked.count_in(section, release) > 0)

  ranking.fit_of(asked, section, release) is some(fit) and fit.missing < asked.terms.size
}
