// Why a release lacks a feature or a section that some other release has.
import ./release { Release }

pub type Absence =
  | not_yet(arrives: Release)
  | removed(last_seen: Release)
  | comes_back(last_seen: Release, back: Release)

// Whether this is so in `release`, of something that's in just the releases for which `is_in`
// holds.
pub spec fn Absence.is_true_in(self, release: Release, is_in: fn(Release) -> Bool) -> Bool {
  match self {
    :not_yet(arrives) => Int(release) < Int(arrives) and is_in(arrives) and every other: Release {
      if Int(other) < Int(arrives) { not is_in(other) }
    }
    :removed(last_seen) => Int(last_seen) < Int(release)
      and is_in(last_seen)
      and every other: Release {
        if Int(last_seen) < Int(other) { not is_in(other) }
      }
    :comes_back(last_seen, back) => Int(last_seen) < Int(release) < Int(back)
      and is_in(last_seen)
      and is_in(back)
      and every other: Release {
        if Int(last_seen) < Int(other) < Int(back) { not is_in(other) }
      }
  }
}

// `releases` are those that do have it, oldest first.
pub fn Absence.new(release: Release, releases: [Release]) -> Absence {
  earlier = releases.last_where(other => other.is_before(release))
  later = releases.first_where(other => release.is_before(other))
  match (earlier, later) {
    (none, some(arrives)) => :not_yet(arrives)
    (some(last_seen), none) => :removed(last_seen)
    (some(last_seen), some(back)) => :comes_back(last_seen, back)
    (none, none) => panic("It's in no release.")
  }
}
