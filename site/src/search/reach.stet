// What a query would find in the releases that the reader didn't choose.
import ../manual/absence { Absence }
import ../manual/release { Release }
import ../manual/section { Section }

// The releases in which a section matches.
pub data Reach { section: Section, releases: List<Release> }
  where releases.all(release => section.exists_in(release))

pub spec fn size_in(reaches: [Reach], release: Release) -> Int {
  opaque

  reaches.count(reach => reach.releases.has(release))
}

// The releases in which anything matches, oldest first.
pub fn releases_of(reaches: [Reach]) -> List<Release> {
  claim every release: Release {
    result.has(release) == any reach in reaches { reach.releases.has(release) }
  }

  Release.all.filter(release => reaches.any(reach => reach.releases.has(release)))
}

// Whether nothing matches in this release, though it has every section that matches in another.
pub fn is_only_reworded(reaches: [Reach], release: Release) -> Bool {
  reaches.all(reach => {
    reach.releases.is_empty()
      or (reach.section.exists_in(release) and not reach.releases.has(release))
  })
}

// One wording can match in one release and not in the next, since the rest of a release decides
// what a word stands for, and whether a partial match is listed.
pub type MissReason = absent(Absence) | worded_differently | worded_alike

// A section that matches only in other releases, of which `nearest` is the closest.
pub data Miss { section: Section, nearest: Release, reason: MissReason }

// Whether the reason is true for a reader of `release`.
pub spec fn Miss.is_true_in(self, release: Release) -> Bool {
  opaque

  section = @section
  match @reason {
    :worded_differently =>
      section.exists_in(release) and section.wording_in(release) != section.wording_in(@nearest)
    :worded_alike =>
      section.exists_in(release) and section.wording_in(release) == section.wording_in(@nearest)
    :absent(absence) => absence.is_true_in(release, other => section.exists_in(other))
  }
}

pub fn misses(reaches: [Reach], release: Release) -> List<Miss> {
  claim never panics
  claim terminates
  claim every miss in result {
    any reach in reaches {
      reach.section == miss.section
        and not reach.releases.has(release)
        and reach.releases.has(miss.nearest)
        and every other in reach.releases { release.prefers(miss.nearest, other) }
    }
  }

  claim every reach in reaches {
    if not reach.releases.is_empty() and not reach.releases.has(release) {
      any miss in result { miss.section == reach.section }
    }
  }

  claim every miss in result { miss.is_true_in(release) }

  var found = List<Miss>()
  for reach in reaches {
    if reach.releases.has(release) { continue }
    nearest = release.nearest(reach.releases) else continue
    found.push(Miss(reach.section, nearest, release))
  }

  found
}

fn Miss.new(section: Section, nearest: Release, release: Release) -> Miss {
  proved require section.exists_in(nearest)
  claim result.section == section and result.nearest == nearest and result.is_true_in(release)

  reason: MissReason = match section.wording_in(release) {
    none => :absent(Absence(release, section.releases()))
    some(own) if section.wording_in(nearest) == own => :worded_alike
    some(_) => :worded_differently
  }

  Miss { section, nearest, reason }
}
