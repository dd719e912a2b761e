// What it means for words to be cut from a text. This is only for proofs, and it shares no helper
// with the code that does the cutting.
import ./words { Word }

spec fn is_letter(byte: u8) -> Bool { byte is 'a'..='z' | 'A'..='Z' | '0'..='9' }

// What's left of a text if case and separators don't count. A digit counts as a letter.
pub spec fn letters_in(text: [u8]) -> [u8] {
  text.filter(byte => is_letter(byte)).map(byte => byte.lower_ascii())
}

// A hyphen may join two words into one, as in Wi-Fi.
pub spec fn is_separator(byte: u8) -> Bool { not is_letter(byte) and byte != '-' }

pub spec fn is_break(text: Str, at: Int) -> Bool {
  at <= 0 or at >= text.size or is_separator(text[at - 1]) or is_separator(text[at])
}

// Whether `at` comes after the first `count` words, and before the rest.
pub spec fn is_in_gap(found: [Word], count: Int, at: Int) -> Bool {
  0 <= count <= found.size
    and (count == 0 or found[count - 1].span.end <= at)
    and (count == found.size or at <= found[count].span.start)
}

// Whether the word has just the letters that are at its place, with no separator among them.
pub spec fn is_read_from(word: Word, text: Str) -> Bool {
  word.span.end <= text.size
    and word.text.bytes == letters_in(text.bytes[word.span.start..word.span.end])
    and every at in word.span.start..word.span.end { not is_separator(text[at]) }
}

// Whether each letter before `end` is in one of the words.
pub spec fn cover(found: [Word], text: Str, end: Int) -> Bool {
  every at in 0..min(end, text.size) {
    if is_letter(text[at]) {
      any word in found { word.span.has(at) }
    }
  }
}

pub spec fn are_words_of(found: [Word], text: Str) -> Bool {
  words.lie_in(found, text)
    and cover(found, text, text.size)
    and every word in found { is_read_from(word, text) }
}

pub spec fn count_before(found: [Word], at: Int) -> Size {
  found.find_where(word => word.span.start >= at) else found.size
}

pub proof fn break_is_in_gap(found: [Word], text: Str, at: Size) {
  require are_words_of(found, text) and is_break(text, at)
  claim is_in_gap(found, count_before(found, at), at)
}

proof fn gap_has_no_letters(found: [Word], text: Str, count: Size, start: Size, end: Size) {
  require are_words_of(found, text) and start <= end <= text.size
  require is_in_gap(found, count, start) and is_in_gap(found, count, end)
  claim letters_in(text.bytes[start..end]).size == 0
}

// The words between two gaps spell the text between them.
pub proof fn words_spell(
  found: [Word],
  text: Str,
  first: Size,
  last: Size,
  start: Size,
  end: Size,
) {
  require are_words_of(found, text) and start <= end <= text.size and first <= last
  require is_in_gap(found, first, start) and is_in_gap(found, last, end)
  claim words.letters_of(found[first..last].map(word => word.text))
    == letters_in(text.bytes[start..end])
  decreases last

  // The words before the last spell the text before it, and no letter comes after it.
  if first < last {
    span = found[last - 1].span
    words_spell(found, text, first, last - 1, start, span.start)
    gap_has_no_letters(found, text, last, span.end, end)
  }
}

// Whether the name has these letters in a row, whatever its case and separators.
pub spec fn is_part_of(part: Str, name: Str) -> Bool {
  opaque

  letters_in(name).contains(part.bytes)
}

pub proof fn run_is_part(spelled: [Text], name: Str, start: Size, end: Size, part: Str) {
  require letters_in(name).starts_with(words.letters_of(spelled)) and start <= end <= spelled.size
  require words.letters_of(spelled[start..end]).starts_with(part.bytes)
  claim is_part_of(part, name)

  before = words.letters_of(spelled[..start])
  prove words.letters_of(spelled)
    == before + words.letters_of(spelled[start..end]) + words.letters_of(spelled[end..])
  prove appears_at(letters_in(name), part.bytes, before.size)
}

pub proof fn beginnings_are_parts(spelled: [Text], name: Str) {
  require letters_in(name).starts_with(words.letters_of(spelled))
  claim every word in spelled {
    every part: Text {
      if word.bytes.starts_with(part.bytes) { is_part_of(part, name) }
    }
  }

  claim every word in spelled { is_part_of(word, name) }
}
