// What it means for words to be cut from a text. This is only for proofs, and it shares no helper
// with the code that does the cutting.
import ./words { Word }

part proofs/letters

spec fn is_letter(byte: u8) -> Bool { byte is 'a'..='z' | 'A'..='Z' | '0'..='9' }

// What's left of a text if case and separators don't count. A digit counts as a letter.
pub spec fn letters_in(text: [u8]) -> [u8] {
  text.filter(byte => is_letter(byte)).map(byte => byte.lower_ascii())
}

// A hyphen may join two words into one, as in Wi-Fi.
pub spec fn is_separator(byte: u8) -> Bool { not is_letter(byte) and byte != '-' }

pub spec fn is_break(text: Str, at: Int) -> Bool {
  at <= 0 or at >= text.size or is_separator(text[at - 1]) or is_separator(text[at])
}

// Whether `at` comes after the first `count` words, and before the rest.
pub spec fn is_in_gap(found: [Word], count: Int, at: Int) -> Bool {
  0 <= count <= found.size
    and (count == 0 or found[count - 1].span.end <= at)
    and (count == found.size or at <= found[count].span.start)
}

// Whether the word has just the letters that are at its place, with no separator among them.
pub spec fn is_read_from(word: Word, text: Str) -> Bool {
  word.span.end <= text.size
    and word.text.bytes == letters_in(text.bytes[word.span.start..word.span.end])
    and every at in word.span.start..word.span.end { not is_separator(text[at]) }
}

// Whether each letter before `end` is in one of the words.
pub spec fn cover(found: [Word], text: Str, end: Int) -> Bool {
  every at in 0..min(end, text.size) {
    if is_letter(text[at]) {
      any word in found { word.span.has(at) }
    }
  }
}

pub spec fn are_words_of(found: [Word], text: Str) -> Bool {
  words.lie_in(found, text)
    and cover(found, text, text.size)
    and every word in found { is_read_from(word, text) }
}

pub spec fn count_before(found: [Word], at: Int) -> Size {
  found.find_where(word => word.span.start >= at) else found.size
}

// Whether the name has these letters in a row, whatever its case and separators.
pub spec fn is_part_of(part: Str, name: Str) -> Bool {
  opaque

  letters_in(name).contains(part.bytes)
}
