// Each letter is one release's text, and a dot is a release without the section.
fn section_of(letters: Str) -> Section {
  wordings = letters.char_list().map(letter => wording_of("{letter}"))
  Section("id", "Chapter", wordings)
}

fn wording_of(text: Str) -> Wording? {
  if text == "." { return none }
  Wording { heading: Block { text: "Heading" }, body: [Block { text }] }
}

fn runs_of(letters: Str) -> List<Text> {
  section_of(letters).editions.map(edition => edition.run.label())
}

test "releases in a row with the same wording share an edition" {
  expect runs_of("aaaaaa") == ["1.0–6.0"]
  expect runs_of("aabbbc") == ["1.0–2.0", "3.0–5.0", "6.0"]
  expect runs_of("......") == []
}

test "a wording that comes back doesn't cover the releases between" {
  expect runs_of("aabbaa") == ["1.0–2.0", "3.0–4.0", "5.0–6.0"]
  expect runs_of("aa..aa") == ["1.0–2.0", "5.0–6.0"]
  expect not section_of("aa..aa").exists_in(:v3)
}

test "a section that was added, removed or reworded has changed" {
  expect section_of("aaaaaa").never_changed()
  expect not section_of(each(".aaaaa", "aaaaa.", "aa.aaa", "aabaaa")).never_changed()
}
