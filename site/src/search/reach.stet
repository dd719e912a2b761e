// What a query would find in the releases that the reader didn't choose.
import ../manual/release { Release }
import ../manual/section { Section }

// The releases in which a section matches.
pub data Reach { section: Section, releases: List<Release> }

// The releases in which anything matches, oldest first.
pub fn releases_of(reaches: [Reach]) -> List<Release> {
  Release.all.filter(release => reaches.any(reach => reach.releases.has(release)))
}

// Whether nothing matches in this release, though it has every section that matches in another.
pub fn is_only_reworded(reaches: [Reach], release: Release) -> Bool {
  reaches.all(reach => {
    reach.releases.is_empty()
      or (reach.section.exists_in(release) and not reach.releases.has(release))
  })
}

pub type MissReason = added_later(first: Release) | removed(last: Release) | worded_differently

// A section that matches only in other releases, of which `nearest` is the closest.
pub data Miss { section: Section, nearest: Release, reason: MissReason }

pub fn misses(reaches: [Reach], release: Release) -> List<Miss> {
  claim every miss in result {
    any reach in reaches {
      reach.section == miss.section and not reach.releases.has(release)
    }
  }

  reaches.filter(reach => not reach.releases.has(release)).filter_map(reach => {
    nearest = try release.nearest(reach.releases)
    Miss { section: reach.section, nearest, reason: reason_for(reach.section, release) }
  })
}

fn reason_for(section: Section, release: Release) -> MissReason {
  if section.exists_in(release) { return :worded_differently }
  match section.editions.last_where(edition => edition.run.last.is_before(release)) {
    some(edition) => :removed(edition.run.last)
    none => :added_later(section.editions[0].run.first)
  }
}
