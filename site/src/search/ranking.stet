// How well a section answers a query, which decides the order of the results.
import ../manual/release { Release }
import ../manual/section { Section }
import ./index { EditionId, Weight, add_weight }
import ./mention { Mention }
import ./query { Query }

// A section is found by its chapter's title, its own words or both. These are in order of rank.
pub type Ground = title_and_words | title | words

// How well a section answers a query. The three sizes count terms.
pub data Fit {
  ground: Ground,
  missing: Size = 0,
  by_name: Size = 0,
  in_heading: Size = 0,
  weight: Weight = 0,
}

// Lower is better. Any match in a heading outranks any number of them in a body.
pub fn Fit.rank(self) -> (Int, Int, Int, Int, Int) {
  (Int(@ground), @missing, -@by_name, -@in_heading, -@weight)
}

// Returns none if the release lacks the section.
pub fn fit_of(asked: Query, section: Section, release: Release) -> Fit? {
  claim never panics
  claim if result is some(fit) {
    fit.missing == asked.terms.size - asked.count_in(section, release)
  }

  claim if result is some(fit) {
    (fit.ground != :words) == asked.chapters.has(section.chapter)
  }

  claim (result is not none) == section.exists_in(release)

  id = EditionId(section, try section.edition_in(release))
  mentioned = asked.mentions_in(section, release)
  other_terms = query.terms_outside(mentioned, asked.terms)
  missing = other_terms.count(term => term.is_in_identifier or not term.is_in(id))
  is_found_by_title = asked.chapters.has(section.chapter)

  prove every term in asked.terms {
    asked.finds(term, section, release)
      == (is_found_by_title
        or mentioned.any(mention => mention.covers(term.position))
        or not (term.is_in_identifier or not term.is_in(id)))
  }

  prove if not is_found_by_title {
    missing == asked.terms.count(term => not asked.finds(term, section, release))
  }

  // These all tie, so they stay in reading order.
  if is_found_by_title and missing > 0 { return Fit { ground: :title } }

  scores = asked.terms.filter_map(term => term.lookup.scores.get(id))
  var weight: Weight = 0
  for score in scores { weight = add_weight(weight, score.weight) }
  for mention in mentioned {
    weight = add_weight(weight, weight_of(mention, section, release))
  }

  Fit {
    ground: if is_found_by_title { :title_and_words } else { :words },
    missing,
    by_name: asked.terms.size - other_terms.size,
    in_heading: scores.count(score => score.is_in_heading),
    weight,
  }
}

// One match of a word weighs at most 100 (see Index.look_up). A step is ten of those, so that in
// practice, matches only order the sections that are on the same step.
const step_weight = 1000

// The section that explains a feature weighs a step more than those that only mention it. If two
// features have had the typed name, the one that has it in this release gets a second step.
fn weight_of(mention: Mention, section: Section, release: Release) -> Int {
  if section.id != mention.feature.home { return 0 }
  if mention.feature.name_in(release) == mention.name() { 2 * step_weight } else { step_weight }
}
