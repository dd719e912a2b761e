import ../manual/release { Release }
import ../manual/section { Wording }

test "each release has the sections that were written for it" {
  sizes = Release.all.map(release => handbook.sections.count(section => section.exists_in(release)))
  expect sizes == [34, 40, 42, 44, 46, 48]
}

test "each feature's history is in order, and each step changes its name" {
  for feature in handbook.features {
    expect handbook.features.count(other => other.id == feature.id) == 1
    for at in 1..feature.history.size {
      (earlier, later) = (feature.history[at - 1], feature.history[at])
      expect earlier.release.is_before(later.release) and earlier.name != later.name
    }
  }
}

// An excerpt is only empty if the block that it's taken from is.
test "each wording has a body, and no block of it is blank" {
  for edition in handbook.sections.flat_map(section => section.editions) {
    body = edition.wording.body
    expect not body.is_empty() and not body.any(block => block.text.is_blank())
  }
}

fn code_in(wording: Wording) -> List<Text> {
  wording.body.flat_map(block => block.code.map(span => block.text[span.start..span.end]))
}

// A name that's written out by hand, and changes, would get no note.
test "whatever is set as code is a feature's name, or else is there in every wording of its section" {
  for section in handbook.sections {
    for release in Release.all {
      wording = section.wording_in(release) else continue
      for code in code_in(wording) {
        is_name = handbook.features.any(feature => feature.name_in(release) == code)
        is_lasting = section.editions.all(edition => code_in(edition.wording).has(code))
        expect (code, is_name or is_lasting) == (code, true)
      }
    }
  }
}
