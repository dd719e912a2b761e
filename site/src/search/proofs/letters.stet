part of letters

proof fn gap_has_no_letters(found: [Word], text: Str, count: Size, start: Size, end: Size) {
  require are_words_of(found, text) and start <= end <= text.size
  require is_in_gap(found, count, start) and is_in_gap(found, count, end)
  claim letters_in(text.bytes[start..end]).size == 0
}

// The words between two gaps spell the text between them.
pub proof fn words_spell(
  found: [Word],
  text: Str,
  first: Size,
  last: Size,
  start: Size,
  end: Size,
) {
  require are_words_of(found, text) and start <= end <= text.size and first <= last
  require is_in_gap(found, first, start) and is_in_gap(found, last, end)
  claim words.letters_of(found[first..last].map(word => word.text))
    == letters_in(text.bytes[start..end])
  decreases last

  // The words before the last spell the text before it, and no letter comes after it.
  if first < last {
    span = found[last - 1].span
    words_spell(found, text, first, last - 1, start, span.start)
    gap_has_no_letters(found, text, last, span.end, end)
  }
}

pub proof fn run_is_part(spelled: [Text], name: Str, start: Size, end: Size, part: Str) {
  require letters_in(name).starts_with(words.letters_of(spelled)) and start <= end <= spelled.size
  require words.letters_of(spelled[start..end]).starts_with(part.bytes)
  claim is_part_of(part, name)

  before = words.letters_of(spelled[..start])
  prove words.letters_of(spelled)
    == before + words.letters_of(spelled[start..end]) + words.letters_of(spelled[end..])
  prove appears_at(letters_in(name), part.bytes, before.size)
}

pub proof fn beginnings_are_parts(spelled: [Text], name: Str) {
  require letters_in(name).starts_with(words.letters_of(spelled))
  claim every word in spelled {
    every part: Text {
      if word.bytes.starts_with(part.bytes) { is_part_of(part, name) }
    }
  }

  claim every word in spelled { is_part_of(word, name) }
}
