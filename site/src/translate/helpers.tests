import ../manual/release { Release }
import ../sprig/names
import ./meaning { Job }

pub fn job_in(release: Release, written_for: Release? = none) -> Job {
  Job { features: names.features, beds_since: names.beds_since, written_for, release }
}
