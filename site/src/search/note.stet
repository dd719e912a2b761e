// What to tell a reader about a name that they typed.
import ../manual/absence { Absence }
import ../manual/feature { Feature }
import ../manual/release { Release }
import ./mention { Mention }

// How the typed name stands in the reader's release.
pub type Standing = current | old_name(now: Text) | future_name(now: Text) | absent(Absence)

pub data Note { feature: Feature, typed: Text, standing: Standing }

pub fn Note.name_now(self) -> Str? {
  match @standing {
    :current => @typed
    :old_name(now) | :future_name(now) => now
    :absent(_) => none
  }
}

// Whether what the note says is so. A name that went and came back counts as an old one in between.
pub spec fn Note.is_true_in(self, release: Release) -> Bool {
  now = @feature.name_in(release)
  was_its_name = any other: Release {
    Int(other) < Int(release) and @feature.name_in(other) == @typed
  }

  will_be_its_name = any other: Release {
    Int(other) > Int(release) and @feature.name_in(other) == @typed
  }

  match @standing {
    :current => now == @typed
    :old_name(name) => now == name and name != @typed and was_its_name
    :future_name(name) => now == name and name != @typed and will_be_its_name and not was_its_name
    :absent(absence) => absence.is_true_in(release, other => @feature.name_in(other) is not none)
  }
}

pub fn Note.new(feature: Feature, typed: Str, release: Release) -> Note {
  proved require feature.has_had(typed)
  claim result.feature == feature and result.name_now() == feature.name_in(release)
  claim result.is_true_in(release)
  claim never panics

  Note { feature, typed, standing: standing_of(feature, typed, release) }
}

fn standing_of(feature: Feature, typed: Str, release: Release) -> Standing {
  now = feature.name_in(release) else return :absent(Absence(release, feature.releases()))
  if now == typed {
    :current
  } else if feature.releases_called(typed).any(other => other.is_before(release)) {
    :old_name(now)
  } else {
    :future_name(now)
  }
}

pub spec fn has_name_of(notes: [Note], feature: Feature, release: Release) -> Bool {
  any note in notes {
    note.feature == feature and note.name_now() == feature.name_in(release)
  }
}

// If two features have had the typed name, the one that has it now comes first.
pub fn explain(mentions: [Mention], release: Release) -> List<Note> {
  claim every mention in mentions { has_name_of(result, mention.feature, release) }
  claim every note in result { note.is_true_in(release) }

  notes = mentions.map(mention => Note(mention.feature, mention.name(), release))
  notes.sorted_by(note => note.standing != :current)
}
