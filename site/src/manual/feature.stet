// Something in the product that has a name, which may change from one release to the next.
import ./release { Release, Run }

pub type Kind = setting | command | flag | file | feature

// What a setting's number counts. It's only stated for one whose names differ in that.
pub type Unit = unstated | minutes | seconds | hours_of_lamps | hours_of_light

// From `release` on, the feature is called `name`, or is gone if that's none.
pub data Naming { release: Release, name: Text?, reason: Text = "", unit: Unit = :unstated }

pub fn named(release: Release, name: Str, reason: Str = "", unit: Unit = :unstated) -> Naming {
  Naming { release, name, reason, unit }
}

pub fn removed(release: Release, reason: Str) -> Naming { Naming { release, name: none, reason } }

// `id` is how the manual's source refers to the feature, and `home` is the id of the section that
// explains it.
pub data Feature { key id: Text, kind: Kind, home: Text = "", history: List<Naming> }
  where is_in_order(history)

fn is_in_order(history: [Naming]) -> Bool {
  claim result == every later in 0..history.size {
    every earlier in 0..later { Int(history[earlier].release) < Int(history[later].release) }
  }

  for at in 1..history.size {
    if not history[at - 1].release.is_before(history[at].release) { return false }
  }

  true
}

pub spec fn Feature.has_had(self, name: Str) -> Bool {
  any naming in @history { naming.name == name }
}

// Whether this step of the history has been taken by this release, and no later one has.
pub spec fn Feature.is_in_force(self, naming: Naming, release: Release) -> Bool {
  Int(naming.release) <= Int(release)
    and not any other in @history { Int(naming.release) < Int(other.release) <= Int(release) }
}

pub fn Feature.name_in(self, release: Release) -> Str? {
  claim every naming in @history {
    if @is_in_force(naming, release) { result == naming.name }
  }

  claim if every naming in @history { Int(release) < Int(naming.release) } { result is none }

  naming = try @history.last_where(naming => not release.is_before(naming.release))
  try naming.name
}

pub fn Feature.releases(self) -> List<Release> {
  Release.all.filter(release => @name_in(release) is not none)
}

pub fn Feature.releases_called(self, name: Str) -> List<Release> {
  Release.all.filter(release => @name_in(release) == name)
}

// The releases for which this step of the history holds.
pub fn Feature.run_of(self, naming: Naming) -> Run {
  next = @history.first_where(other => naming.release.is_before(other.release))
  Run { first: naming.release, last: next?.release.previous() else :v6 }
}

// A name that people type is set as code, and one that they only read isn't.
pub fn Feature.is_code(self) -> Bool { @kind != :feature }

test "a feature has each name from its release until the next change" {
  feature = Feature {
    id: "dry",
    kind: :setting,
    history: [
      Naming { release: :v2, name: "dry" },
      Naming { release: :v3, name: "parched" },
      Naming { release: :v5, name: "dry" },
      Naming { release: :v6, name: none },
    ],
  }

  names = Release.all.map(release => feature.name_in(release) else "-")
  expect names == ["-", "dry", "parched", "parched", "dry", "-"]
  expect feature.releases() == [:v2, :v3, :v4, :v5]
  expect feature.releases_called("dry") == [:v2, :v5]
  runs = feature.history.map(naming => feature.run_of(naming).label())
  expect runs == ["2.0", "3.0–4.0", "5.0", "6.0"]
}

test "a history has its steps in order, and only one in each release" {
  expect is_in_order([]) and is_in_order([named(:v1, "dry"), removed(:v2, "")])
  expect not is_in_order([named(:v1, "dry"), named(:v3, "parched"), removed(each(:v2, :v3), "")])
}
