// What to tell a reader about a name that they typed.
import ../manual/feature { Feature }
import ../manual/release { Release }
import ./mention { Mention }

// How the typed name stands in the reader's release.
pub type Standing =
  | current
  | old_name(now: Text)
  | future_name(now: Text)
  | not_yet(arrives: Release)
  | removed(last_seen: Release)
  | comes_back(last_seen: Release, back: Release)

pub data Note { feature: Feature, typed: Text, standing: Standing }

pub fn Note.name_now(self) -> Str? {
  match @standing {
    :current => @typed
    :old_name(now) | :future_name(now) => now
    :not_yet(_) | :removed(_) | :comes_back(_, _) => none
  }
}

// Whether what the note says is so. A name that went and came back counts as an old one in between.
pub spec fn Note.is_true_in(self, release: Release) -> Bool {
  now = @feature.name_in(release)
  was_its_name = any other: Release {
    Int(other) < Int(release) and @feature.name_in(other) == @typed
  }

  will_be_its_name = any other: Release {
    Int(other) > Int(release) and @feature.name_in(other) == @typed
  }

  match @standing {
    :current => now == @typed
    :old_name(name) => now == name and name != @typed and was_its_name
    :future_name(name) => now == name and name != @typed and will_be_its_name and not was_its_name
    :not_yet(arrives) => Int(release) < Int(arrives)
      and @feature.name_in(arrives) is not none
      and every other: Release {
        if Int(other) < Int(arrives) { @feature.name_in(other) is none }
      }
    :removed(last_seen) => Int(last_seen) < Int(release)
      and @feature.name_in(last_seen) is not none
      and every other: Release {
        if Int(last_seen) < Int(other) { @feature.name_in(other) is none }
      }
    :comes_back(last_seen, back) => Int(last_seen) < Int(release) < Int(back)
      and @feature.name_in(last_seen) is not none
      and @feature.name_in(back) is not none
      and every other: Release {
        if Int(last_seen) < Int(other) < Int(back) { @feature.name_in(other) is none }
      }
  }
}

pub fn Note.new(feature: Feature, typed: Str, release: Release) -> Note {
  proved require feature.has_had(typed)
  claim result.feature == feature and result.name_now() == feature.name_in(release)
  claim result.is_true_in(release)
  claim never panics

  Note { feature, typed, standing: standing_of(feature, typed, release) }
}

fn standing_of(feature: Feature, typed: Str, release: Release) -> Standing {
  now = feature.name_in(release) else return absence_of(feature, release)
  if now == typed {
    :current
  } else if feature.releases_called(typed).any(other => other.is_before(release)) {
    :old_name(now)
  } else {
    :future_name(now)
  }
}

fn absence_of(feature: Feature, release: Release) -> Standing {
  releases = feature.releases()
  earlier = releases.last_where(other => other.is_before(release))
  later = releases.first_where(other => release.is_before(other))
  match (earlier, later) {
    (none, some(first)) => :not_yet(first)
    (some(last), none) => :removed(last)
    (some(last), some(back)) => :comes_back(last, back)
    (none, none) => panic("A feature with a name is in some release.")
  }
}

pub spec fn has_name_of(notes: [Note], feature: Feature, release: Release) -> Bool {
  any note in notes {
    note.feature == feature and note.name_now() == feature.name_in(release)
  }
}

// If two features have had the typed name, the one that has it now comes first.
pub fn explain(mentions: [Mention], release: Release) -> List<Note> {
  claim every mention in mentions { has_name_of(result, mention.feature, release) }
  claim every note in result { note.is_true_in(release) }

  notes = mentions.map(mention => Note(mention.feature, mention.name(), release))
  notes.sorted_by(note => note.standing != :current)
}
