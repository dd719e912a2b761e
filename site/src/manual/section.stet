// A section of the manual, and what it says in each release.
import ./release { Release, Run }

// A range of bytes in some text.
pub data Span { start: Size, end: Size }

pub fn Span.has(self, at: Int) -> Bool { @start <= at < @end }

// Whether the text can be cut here: it's long enough, and neither end is inside a character.
pub fn Span.fits(self, text: Str) -> Bool {
  @start <= @end <= text.size and text.is_boundary(@start) and text.is_boundary(@end)
}

pub type BlockKind = paragraph | bullet | example

// `text` is exactly what a reader sees, and `code` is the parts of it that are set as code.
pub data Block { kind: BlockKind = :paragraph, text: Text, code: List<Span> = [] }
  where code.all(span => span.fits(text))

pub data Wording { heading: Block, body: List<Block> }

// One wording, shared by all the releases in a row that left it alone.
pub data Edition { run: Run, wording: Wording }

pub type Section {
  pub readonly id: Text,
  pub readonly chapter: Text,
  pub readonly editions: List<Edition>,
}
  // The editions are in order of release, and no two share one.
  claim every edition in @editions { Int(edition.run.first) <= Int(edition.run.last) }
  claim every later in 0..@editions.size {
    every earlier in 0..later {
      Int(@editions[earlier].run.last) < Int(@editions[later].run.first)
    }
  }

// Takes the wording in each release, or none where the section is absent, and collapses each run
// of equal wordings into one edition.
pub fn Section.new(id: Str, chapter: Str, wordings: [Wording?]) -> Section {
  require wordings.size == Release.all.size

  // Collapsing never gives a release another one's text, or a section that it doesn't have.
  claim every release: Release { result.wording_in(release) == wordings[Int(release)] }
  claim every release: Release {
    result.exists_in(release) == (wordings[Int(release)] is not none)
  }

  // Every section that's the same in all six releases is collapsed.
  claim if wordings[0] is not none and every wording in wordings { wording == wordings[0] } {
    result.never_changed()
  }

  var editions = List<Edition>()
  for at, release in Release.all {
    wording = wordings[at] else continue
    if at > 0 and wordings[at - 1] == wording {
      editions[editions.size - 1].run.last = release
    } else {
      editions.push(Edition { run: Run { first: release, last: release }, wording })
    }
  }

  Section { id, chapter, editions }
}

pub fn Section.edition_in(self, release: Release) -> read Edition? {
  @editions.first_where(edition => edition.run.has(release))
}

// The edition in this release, or failing that in the closest release that has the section.
pub fn Section.edition_nearest(self, release: Release) -> Edition {
  nearest = release.nearest(@releases()) else release
  @edition_in(nearest) else panic("{@id} isn't in any release.")
}

pub fn Section.wording_in(self, release: Release) -> read Wording? {
  (try @edition_in(release)).wording
}

pub fn Section.heading_in(self, release: Release) -> Str {
  @wording_in(release)?.heading.text else panic("{@id} isn't in {release.number}.")
}

pub fn Section.exists_in(self, release: Release) -> Bool { @edition_in(release) is not none }

pub fn Section.releases(self) -> List<Release> {
  Release.all.filter(release => @exists_in(release))
}

pub fn Section.never_changed(self) -> Bool {
  claim if result {
    every release: Release {
      @exists_in(release) and @wording_in(release) == @wording_in(:v1)
    }
  }

  @editions.size == 1 and Release.all.all(release => @exists_in(release))
}
