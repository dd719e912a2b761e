import ../manual/release { Release }
import ../sprig/names
import ./meaning { Job }
import ./translation { Translation }

pub fn job_in(release: Release, written_for: Release? = none) -> Job {
  Job { features: names.features, beds_since: names.beds_since, written_for, release }
}

// For a text that's within the limit.
pub fn translation_of(text: Str, job: Job) -> Translation {
  translation.translate(text, job) else panic("It's too long.")
}
