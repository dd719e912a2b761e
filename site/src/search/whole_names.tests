// Draws two of Sprig's names and a word, and reads every section to see what they should find.
import ../manual/feature { Feature }
import ../manual/release { Release }
import ../manual/section { Section }
import ../sprig/sprig { handbook }
import ./helpers { ids_of, sprig_index, text_of }
import ./search { search }
import ./words

// None of these begins a word of a name, or names a chapter.
type Word = tomato | password | phone | zebra

// A name of the feature, in the form that means nothing else.
data Typed { feature: Feature, text: Text, size: Int }

fn typed_of(number: u8) -> Typed {
  features = handbook.features.filter(feature => feature.is_code() and feature.kind != :command)
  feature = features[Int(number) % features.size]
  names = feature.history.filter_map(naming => naming.name)
  text = names[Int(number) / features.size % names.size]
  Typed { feature, text, size: words.split(text).count(word => not words.is_filler(word)) }
}

fn Typed.is_in(self, section: Section, release: Release) -> Bool {
  wording = section.wording_in(release) else return false
  @feature.name_in(release) is some(name) and text_of(wording).contains(name)
}

fn count_words(names: [Typed], word: Word, section: Section, release: Release) -> Int {
  wording = section.wording_in(release) else return 0
  has_word = words.split(text_of(wording)).any(other => other.starts_with(word.name))
  names.filter(name => name.is_in(section, release)).sum(name => name.size)
    + if has_word { 1 } else { 0 }
}

test "each name's sections are listed, and are ranked and counted by the words that they have" (
  first: u8,
  second: u8,
  word: Word,
  release: Release,
) {
  names = [typed_of(first), typed_of(second)]
  results = search(sprig_index, "{names[0].text} {word.name} {names[1].text}", release)
  for section in handbook.sections {
    if names.any(name => name.is_in(section, release)) { expect ids_of(results).has(section.id) }
  }

  counts = results.chapters.map(
    chapter => chapter.hits.map(hit => -count_words(names, word, hit.section, release))
  )
  expect counts.all(chapter => chapter == chapter.sorted())
  expect counts.map(chapter => chapter[0]) == counts.map(chapter => chapter[0]).sorted()
  expect results.full_size()
    == counts.flatten().count(count => -count == names.sum(name => name.size) + 1)
}
