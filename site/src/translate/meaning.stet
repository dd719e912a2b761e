// What a name in someone's text means, and what the picked release calls that.
import ../manual/feature { Feature, Naming }
import ../manual/release { Release }

// `written_for` is none if the reader isn't sure. `beds_since` is the first release in which a bed
// can have settings of its own, under a heading.
pub data Job {
  features: List<Feature>,
  beds_since: Release,
  written_for: Release?,
  release: Release,
}

// The step of a feature's history that gave it the name in the text, and the one that's in force in
// the picked release. They may be the same.
pub data Rename { feature: Feature, from: Naming, to: Naming }

pub type Meaning = present(Rename) | missing(Feature) | unsettled

pub spec fn Job.is_owner(self, feature: Feature, name: Str) -> Bool {
  @features.has(feature) and feature.kind != :feature and feature.has_had(name)
}

// A name means the only feature that has had it, or else the only one that had it in the release
// that the text was written for.
pub spec fn Job.means(self, name: Str, feature: Feature) -> Bool {
  is_only = every other in @features {
    if @is_owner(other, name) { other == feature }
  }

  was_only = @written_for is some(then)
    and feature.name_in(then) == name
    and every other in @features {
      if @is_owner(other, name) and other.name_in(then) == name { other == feature }
    }

  @is_owner(feature, name) and (is_only or was_only)
}

// Whether this leads from the name to the picked release's name for the feature that it means.
pub spec fn Job.is_right(self, rename: Rename, name: Str) -> Bool {
  Rename { feature, from, to } = rename
  @means(name, feature)
    and feature.history.has(from)
    and from.name == name
    and feature.history.has(to)
    and feature.is_in_force(to, @release)
    and to.name is not none
    and to.name == feature.name_in(@release)
}

// A restart never becomes an erase: a name is never taken for anything but what it was in the
// release that it was written for. And if that isn't known, one that two features have had is taken
// for neither.
pub proof fn meanings_are_never_swapped(job: Job, name: Str, meant: Feature, taken: Feature) {
  require job.is_owner(meant, name) and job.means(name, taken)
  claim if job.written_for is some(then) and meant.name_in(then) == name { taken == meant }
  claim if job.written_for is none { taken == meant }
}

// Every name that people type, once each. Names like Autopilot are only read.
pub fn Job.names(self) -> List<Text> {
  claim every name: Text {
    result.has(name) == any feature in @features { @is_owner(feature, name) }
  }

  var names = List<Text>()
  for feature in @features {
    if not feature.is_code() { continue }
    for naming in feature.history {
      if naming.name is some(name) and not names.has(name) { names.push(name) }
    }
  }

  names
}

// The settings, commands, flags and files that have had this name.
pub fn Job.owners_of(self, name: Str) -> List<Feature> {
  claim every feature: Feature { result.has(feature) == @is_owner(feature, name) }

  @features.filter(
    feature => feature.is_code() and feature.history.any(naming => naming.name == name)
  )
}

pub fn Job.has_had(self, name: Str) -> Bool {
  @features.any(feature => feature.history.any(naming => naming.name == name))
}

pub fn Job.setting_called(self, name: Str) -> Feature? {
  @owners_of(name).first_where(feature => feature.kind == :setting)
}

pub fn Job.feature_meant_by(self, name: Str) -> Feature? {
  claim if result is some(feature) { @means(name, feature) }

  owners = @owners_of(name)
  if owners is [only] { return only }

  written_for = try @written_for
  [only] = owners.filter(feature => feature.name_in(written_for) == name) else return none
  only
}

pub fn Job.meaning_of(self, name: Str) -> Meaning {
  claim if result is :present(rename) { @is_right(rename, name) }
  claim if result is :missing(feature) {
    @means(name, feature) and feature.name_in(@release) is none
  }

  claim if @owners_of(name).size == 1 { result is not :unsettled }

  feature = @feature_meant_by(name) else return :unsettled
  if feature.name_in(@release) is none { return :missing(feature) }

  to = feature.history.last_where(naming => not @release.is_before(naming.release))
    else panic("A name in a release comes from a step that it has taken.")
  from = feature.history.last_where(naming => naming.name == name)
    else panic("A feature that's meant by a name has had it.")
  :present(Rename { feature, from: if to.name == name { to } else { from }, to })
}

pub fn Rename.old_name(self) -> Str { @from.name else panic("A removal isn't a rename.") }

pub fn Rename.new_name(self) -> Str { @to.name else panic("A removal isn't a rename.") }

// The steps between the two names that have a reason, oldest first, whichever way the rename goes.
pub fn Rename.reasons(self) -> List<Naming> {
  (from, to) = (Int(@from.release), Int(@to.release))
  @feature.history.filter(naming => {
    min(from, to) < Int(naming.release) <= max(from, to) and not naming.reason.is_empty()
  })
}

pub fn Rename.keeps_unit(self) -> Bool { @from.unit == @to.unit }

pub fn Rename.converts_time(self) -> Bool {
  (@from.unit, @to.unit) is (:minutes, :seconds) | (:seconds, :minutes)
}

pub spec fn Rename.keeps_time(self, old_time: Int, new_time: Int) -> Bool {
  (@from.unit == :minutes and @to.unit == :seconds and old_time * 60 == new_time)
    or (@from.unit == :seconds and @to.unit == :minutes and old_time == new_time * 60)
}

// The same time in the new name's unit, or none if that isn't a whole number.
pub fn Rename.convert(self, time: Int) -> Int? {
  claim if result is some(new_time) { @keeps_time(time, new_time) }

  match (@from.unit, @to.unit) {
    (:minutes, :seconds) => time * 60
    (:seconds, :minutes) if time % 60 == 0 => time / 60
    else => none
  }
}
