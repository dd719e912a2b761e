// Manuals to search, and ways to read the results back.
import ../manual/feature { Feature }
import ../manual/release { Release }
import ../manual/section { Wording }
import ../manual/source
import ../sprig/sprig { handbook }
import ./highlight { Piece }
import ./index { Index }
import ./search { Hit, Results }

pub const sprig_index = Index(handbook)

// The index of a manual whose source has these lines.
pub fn index_of(lines: [Str], features: [Feature] = []) -> Index {
  Index(source.parse(lines.join("\n"), features))
}

pub fn text_of(wording: Wording) -> Text {
  "{wording.heading.text} {wording.body.map(block => block.text).join(" ")}"
}

pub fn hits_of(results: Results) -> List<Hit> { results.chapters.flat_map(chapter => chapter.hits) }

pub fn ids_of(results: Results) -> List<Text> { hits_of(results).map(hit => hit.section.id) }

// Writes each chapter as its title and the ids of its hits.
pub fn outline(results: Results) -> List<Text> {
  results.chapters.map(
    chapter => "{chapter.title}: {chapter.hits.map(hit => hit.section.id).join(" ")}"
  )
}

pub fn outline_in_sprig(text: Str, release: Release) -> List<Text> {
  outline(search.search(sprig_index, text, release))
}

pub fn marks_in(pieces: [Piece]) -> List<Text> {
  pieces.filter(piece => piece.style.is_match).map(piece => piece.text)
}

pub fn marks_of(hit: Hit) -> List<Text> { marks_in(hit.heading + (hit.excerpt?.pieces else [])) }
