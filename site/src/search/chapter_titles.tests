// Searching for a chapter's title.
import ../manual/release { Release }
import ./helpers { hits_of, ids_of, index_of, outline, outline_in_sprig }
import ./index { Index }
import ./search { search }
import ./spelling

test "a chapter that's found by its title takes the place of partial matches" {
  expect outline_in_sprig(each("Records and backups", "record backup"), :v3)
    == ["Records and backups: history exporting backups upgrading journal"]
}

test "a hyphenated word in a title can be typed whole or in parts" {
  lines = ["# Wi-Fi setup", "## radio: X", "# Winter fire setup", "## stove: X"]
  expect outline(search(index_of(lines), each("wifi set", "Wi-Fi setup"), :v1))
    == ["Wi-Fi setup: radio"]
  expect search(index_of(lines), "wi fi setup", :v1).size() == 2
}

test "other chapters' sections need every word, even in a release that lacks the title's chapter" {
  lines = ["# Roof vents", "[2-] ## motors: X", "# B", "## snow: The roof", "[2-] Shut the vents."]
  expect search(index_of(lines), "roof vents", :v1).sizes() == [0, 2, 2, 2, 2, 2]
}

// The rest draws a small manual and a query, and works out by hand which titles the query matches.

table Word | stem: Str {
  fan      | "fan"
  fans     | "fan"
  fancy    | "fancy"
  cans     | "can"
  the      | ""
}

type Phrase = List<Word> where 1 <= it.size <= 3

// Each section opens with an example, which an excerpt would otherwise pass over.
data Draft { is_in_second: Bool, is_new: Bool, heading: Word, body: Phrase }
type Drafts = List<Draft> where it.size <= 8

fn text_of(phrase: [Word]) -> Text { phrase.map(word => word.name).join(" ") }

fn manual_of(titles: [Str], drafts: [Draft]) -> Index {
  var lines = List<Text>()
  for at, draft in drafts {
    lines.push("# {titles[if draft.is_in_second { 1 } else { 0 }]}")
    lines.push("[{if draft.is_new { 4 } else { 1 }}-] ## {at}: {draft.heading.name}")
    lines.extend(["> opening", text_of(draft.body)])
  }

  index_of(lines)
}

fn matches(query: [Word], title: [Word]) -> Bool {
  (typed, wanted) = (query.filter(word => word != :the), title.filter(word => word != :the))
  if typed.is_empty() or typed.size != wanted.size { return false }
  for at, word in wanted {
    if word.stem != typed[at].stem and not word.name.starts_with(typed[at].name) { return false }
  }

  true
}

test "a query lists the chapters of its title first and in full, and finds the rest as ever" (
  first: Phrase,
  second: Phrase,
  other: Phrase,
  drafts: Drafts,
  release: Release,
) {
  // The marks keep the two titles apart, whatever their words are.
  index = manual_of(["{text_of(first)}!", "{text_of(second)}?"], drafts)
  untitled = manual_of(["!", "?"], drafts)
  for query in [first, second, other] {
    var listed = List<Text>(), matches_any = false
    for at, draft in drafts {
      if not matches(query, if draft.is_in_second { second } else { first }) { continue }
      matches_any = true
      if not (draft.is_new and release.is_before(:v4)) { listed.push("{at}") }
    }

    results = search(index, text_of(query), release)
    usual = search(untitled, text_of(query), release)
    if not matches_any {
      expect ids_of(results) == ids_of(usual) and results.is_partial() == usual.is_partial()
      expect spelling.suggest(index, text_of(query)) == spelling.suggest(untitled, text_of(query))
      continue
    }

    by_words: List<Text> = if usual.is_partial() { [] } else { ids_of(usual) }
    by_title = listed.filter(id => not by_words.has(id))
    expect ids_of(results).sorted() == (by_words + by_title).sorted()
    expect ids_of(results)[..listed.size].sorted() == listed
    for chapter in results.chapters {
      ids = chapter.hits.map(hit => hit.section.id)
      expect ids == (by_words + by_title).filter(id => ids.has(id))
    }

    for hit in hits_of(results).filter(hit => by_title.has(hit.section.id)) {
      expect (hit.excerpt?.pieces else []).map(piece => piece.text) == ["opening"]
    }

    expect not results.is_partial() and spelling.suggest(index, text_of(query)) is none
    expect results.sizes() == Release.all.map(one => search(index, text_of(query), one).size())
  }
}
