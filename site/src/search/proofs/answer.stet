part of answer

// Whether this is how many words the closest matches lack. It's 0 if there are none.
spec fn is_allowance(asked: Query, sections: [Section], allowance: Size) -> Bool {
  most = asked.terms.size - allowance
  is_never_passed = every section in sections {
    every release: Release { asked.count_in(section, release) <= most }
  }

  is_met = any section in sections {
    any release: Release { asked.count_in(section, release) == most }
  }

  finds_nothing = every section in sections {
    every release: Release { asked.count_in(section, release) == 0 }
  }

  is_never_passed and ((most > 0 and is_met) or (allowance == 0 and finds_nothing))
}

spec fn are_closest(reaches: [Reach], asked: Query, sections: [Section]) -> Bool {
  reaches.size == sections.size and every at in 0..sections.size {
    reaches[at].section == sections[at] and every release: Release {
      reaches[at].releases.has(release) == is_closest(asked, sections, sections[at], release)
    }
  }
}

proof fn best_releases_are_right(closest: [Reach], asked: Query, sections: [Section]) {
  require are_closest(closest, asked, sections)
  claim every release: Release {
    (any reach in closest { reach.releases.has(release) })
      == any section in sections { is_closest(asked, sections, section, release) }
  }
}

proof fn widening_gives_answer(
  closest: [Reach],
  asked: Query,
  sections: [Section],
  at: Size,
  release: Release,
) {
  require are_closest(closest, asked, sections) and at < sections.size
  claim is_widened(asked, closest, closest[at], release)
    == is_chosen(asked, sections, sections[at], release)

  prove every other in 0..sections.size {
    closest[other].releases.is_empty() != is_ever_closest(asked, sections, sections[other])
  }
}

pub proof fn counts_are_right(reaches: [Reach], asked: Query, sections: [Section]) {
  require are_answers(reaches, asked, sections)
  claim every release: Release {
    reach.size_in(reaches, release) == count_of(asked, sections, release)
  }

  claim every release: Release {
    (any reach in reaches { reach.releases.has(release) })
      == any section in sections { is_answer(asked, sections, section, release) }
  }

  claim every id: Text {
    reaches.count(reach => reach.section.id == id) == sections.count(section => section.id == id)
  }
}

pub proof fn misses_are_right(
  reaches: [Reach],
  asked: Query,
  sections: [Section],
  release: Release,
) {
  require are_answers(reaches, asked, sections)
  claim every section in sections {
    every other: Release {
      if is_answer(asked, sections, section, other)
          and not is_answer(asked, sections, section, release) {
        any miss in reach.misses(reaches, release) { miss.section == section }
      }
    }
  }

  claim every miss in reach.misses(reaches, release) {
    sections.has(miss.section)
      and not is_answer(asked, sections, miss.section, release)
      and is_answer(asked, sections, miss.section, miss.nearest)
      and every other: Release {
        if is_answer(asked, sections, miss.section, other) { release.prefers(miss.nearest, other) }
      }
  }
}

pub proof fn answers_follow_counts(
  asked: Query,
  sections: [Section],
  section: Section,
  release: Release,
) {
  require sections.has(section)

  spec count = asked.count_in(section, release)
  claim if count == asked.terms.size and count > 0 { is_answer(asked, sections, section, release) }
  claim if is_answer(asked, sections, section, release) {
    count > 0 or asked.has_name_in(section, release)
  }
}
