// What a release lists when the closest matches are in other releases. This draws a small manual
// whose sections come, go and are reworded, and works out by hand what each release should answer.
import ../manual/release { Release }
import ./helpers { ids_of, index_of }
import ./index { Index }
import ./reach
import ./search { search }

type Word = oak | elm | fir

// Each release has a bit, and a set one leaves that release out.
type Gaps = u8 where it < 63

data Line { word: Word, gaps: Gaps }
type Lines = List<Line> where it.size <= 4

// Many sections have to be in every release, or few releases would have all that a query finds.
data Draft { gaps: Gaps?, heading: Word, body: Lines }
type Drafts = List<Draft> where it.size <= 5

fn leaves_in(gaps: Gaps, release: Release) -> Bool { (gaps >> Int(release)) % 2 == 0 }

fn prefix_of(gaps: Gaps) -> Text {
  releases = Release.all.filter(release => leaves_in(gaps, release))
  "[{releases.map(release => "{Int(release) + 1}").join(",")}]"
}

fn manual_of(drafts: [Draft]) -> Index {
  var lines = List<Text>()
  for at, draft in drafts {
    lines.push("{prefix_of(draft.gaps else 0)} ## {at}: {draft.heading.name}")
    for line in draft.body { lines.push("{prefix_of(line.gaps)} {line.word.name}") }
  }

  index_of(lines)
}

fn Draft.is_in(self, release: Release) -> Bool { leaves_in(@gaps else 0, release) }

fn Draft.words_matched(self, query: [Word], release: Release) -> Int {
  if not @is_in(release) { return 0 }
  shown = @body.filter(line => leaves_in(line.gaps, release)).map(line => line.word)
  query.count(word => word == @heading or shown.has(word))
}

// Whether it has some of the words, and no section of any release has more.
fn Draft.is_best(self, drafts: [Draft], query: [Word], release: Release) -> Bool {
  matched = @words_matched(query, release)
  matched > 0
    and drafts.all(other => Release.all.all(one => other.words_matched(query, one) <= matched))
}

fn Draft.is_listed(self, drafts: [Draft], query: [Word], release: Release) -> Bool {
  if drafts.any(draft => draft.is_best(drafts, query, release)) {
    return @is_best(drafts, query, release)
  }

  elsewhere = drafts.filter(draft => Release.all.any(one => draft.is_best(drafts, query, one)))
  elsewhere.all(draft => draft.is_in(release))
    and elsewhere.has(self)
    and @words_matched(query, release) > 0
}

fn ids_where(drafts: [Draft], is_wanted: fn(Draft) -> Bool) -> List<Text> {
  var ids = List<Text>()
  for at, draft in drafts {
    if is_wanted(draft) { ids.push("{at}") }
  }

  ids
}

const queries: List<List<Word>> = [[:oak], [:oak, :elm], [:elm, :fir], [:fir, :oak, :elm]]

test "a release that has every section found elsewhere lists those with some of the words" (
  drafts: Drafts,
) {
  index = manual_of(drafts)
  for query in queries {
    listed = Release.all.map(
      release => ids_where(drafts, draft => draft.is_listed(drafts, query, release))
    )
    anywhere =
      ids_where(drafts, draft => Release.all.any(one => draft.is_listed(drafts, query, one)))
    best = Release.all.filter(one => drafts.any(draft => draft.is_best(drafts, query, one)))

    for at, release in Release.all {
      results = search(index, query.map(word => word.name).join(" "), release)
      expect ids_of(results).sorted() == listed[at]
      expect results.sizes() == listed.map(ids => ids.size)
      expect results.answering_releases() == Release.all.filter(one => listed[Int(one)].size > 0)
      expect reach.misses(results.reaches, release).map(miss => miss.section.id)
        == anywhere.filter(id => not listed[at].has(id))

      better: List<Release> = if best.has(release) or listed[at].is_empty() { [] } else { best }
      expect results.better_releases == better

      found = ids_of(results).map(id => drafts[id.to_int() else panic("An id is a position.")])
      ranks =
        found.map(draft => (-draft.words_matched(query, release), not query.has(draft.heading)))
      expect ranks == ranks.sorted()
      for draft in found {
        expect results.is_partial() == (draft.words_matched(query, release) < query.size)
      }
    }
  }
}
