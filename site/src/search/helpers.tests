// Ways to read results back, for the tests that say what a search should have found.
import ./search { Hit, Results }

pub fn hits_of(results: Results) -> List<Hit> { results.chapters.flat_map(chapter => chapter.hits) }

pub fn ids_of(results: Results) -> List<Text> { hits_of(results).map(hit => hit.section.id) }

pub fn marks_of(hit: Hit) -> List<Text> {
  pieces = hit.heading + (hit.excerpt?.pieces else [])
  pieces.filter(piece => piece.style.is_match).map(piece => piece.text)
}
