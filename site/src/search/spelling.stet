// Offers a correction for words that no release of the manual has.
import ./index { Index }
import ./mention
import ./query { Query }
import ./words { Word }

// A shorter word is one slip away from too many others.
const least_size = 4

// Returns the query with its unknown words corrected, or none if there's nothing to correct.
pub fn suggest(index: Index, text: Str) -> Text? {
  claim never panics
  claim terminates

  typed = index.find_words(text)
  mentions = mention.find_whole(typed.map(word => word.text), index.manual.features)
  var corrected = "", done = 0
  for position, word in typed {
    if mentions.any(mention => mention.covers(position)) { continue }
    if is_contracted(text, word.span.end) { continue }

    // A hyphen only joins what the manual spells that way, if only in a chapter's title.
    if text[word.span.start..word.span.end].has('-') { continue }
    better = correction(index, word) else continue
    corrected.add(text[done..word.span.start])
    corrected.add(in_case_of(text[word.span.start..word.span.end], better))
    done = word.span.end
  }

  // A query that matches a chapter's title is spelled well enough.
  if done == 0 or not Query(index, text).chapters.is_empty() {
    none
  } else {
    corrected + text[done..]
  }
}

// Whether the word that ends here is only the beginning of one such as "doesn't".
fn is_contracted(text: Str, end: Size) -> Bool {
  ["'t", "'T", "’t", "’T"].any(ending => text[end..].starts_with(ending))
}

fn correction(index: Index, typed: Word) -> Text? {
  if typed.text.size < least_size or not index.look_up(typed).scores.is_empty() { return none }
  candidates = index.vocabulary().filter(word => is_one_slip(typed.text, word))
  candidates.max_by(word => index.look_up(Word { ..typed, text: word }).scores.size)
}

// Capitals are kept because they're what divides an identifier into words.
fn in_case_of(typed: Str, word: Str) -> Text {
  if typed == typed.upper_ascii() { return word.upper_ascii() }
  initial = word.first_chars(1)
  if typed[0] is 'A'..='Z' { initial.upper_ascii() + word[initial.size..] } else { word }
}

// Whether one letter was added, dropped or changed, or two neighbors were swapped.
fn is_one_slip(typed: Str, word: Str) -> Bool {
  start = typed.common_prefix(word).size
  end = typed[start..].common_suffix(word[start..]).size
  (wrong, right) = (typed[start..typed.size - end], word[start..word.size - end])
  max(wrong.size, right.size) == 1 or (wrong.size == 2 and wrong.bytes.reversed() == right.bytes)
}
