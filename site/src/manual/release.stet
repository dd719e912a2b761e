// The six releases, oldest first.
pub table Release | number: Str | nickname: Str {
  v1              | "1.0"       | "Alder"
  v2              | "2.0"       | "Birch"
  v3              | "3.0"       | "Cedar"
  v4              | "4.0"       | "Damson"
  v5              | "5.0"       | "Elder"
  v6              | "6.0"       | "Fig"
}

pub fn Release.is_before(self, other: Release) -> Bool { Int(self) < Int(other) }

pub fn Release.previous(self) -> Release? { Release.all.get(Int(self) - 1) }

// Whether `chosen` is at least as good a release to send someone to as `other` is. A tie goes to
// the newer one, since people upgrade more often than they go back.
pub spec fn Release.prefers(self, chosen: Release, other: Release) -> Bool {
  (near, far) = ((Int(chosen) - Int(self)).abs(), (Int(other) - Int(self)).abs())
  near < far or (near == far and Int(chosen) >= Int(other))
}

pub fn Release.nearest(self, candidates: [Release]) -> Release? {
  claim (result is none) == candidates.is_empty()
  claim if result is some(chosen) {
    candidates.has(chosen) and every other in candidates { @prefers(chosen, other) }
  }

  candidates.min_by(other => ((Int(other) - Int(self)).abs(), -Int(other)))
}

// An unbroken run of releases, which includes both of its ends.
pub data Run { first: Release, last: Release }

pub fn Run.has(self, release: Release) -> Bool { Int(@first) <= Int(release) <= Int(@last) }

pub fn Run.nearest_to(self, release: Release) -> Release {
  Release.all[Int(release).clamp(Int(@first), Int(@last))]
}

pub fn Run.label(self) -> Text {
  if @first == @last { @first.number } else { "{@first.number}–{@last.number}" }
}

expect Release.v1.previous() is none and Release.v4.previous() == Release.v3
expect Release.v3.nearest([:v1, :v4, :v6]) == Release.v4
expect Release.v3.nearest([:v2, :v5]) == Release.v2
expect Release.v3.nearest([:v1, :v5]) == Release.v5
expect Release.v3.nearest([]) is none
expect Run { first: :v2, last: :v2 }.label() == "2.0"
expect Run { first: :v2, last: :v5 }.label() == "2.0–5.0"
