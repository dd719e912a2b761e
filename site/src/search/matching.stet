// What it means for a section to have a typed word. This is only for proofs, and it goes by the
// manual's own text, with no index.
import ../manual/manual { Manual }
import ../manual/section { Wording }
import ./words

pub spec fn has_plain(text: Str, word: Str) -> Bool {
  opaque

  any found in words.find_words(text) { found.text == word }
}

pub spec fn has_hyphenated(text: Str, word: Str) -> Bool {
  opaque

  any found in words.find_hyphenated(text) { found.text == word }
}

pub spec fn writes_plainly(wording: Wording, word: Str) -> Bool {
  has_plain(wording.heading.text, word) or any block in wording.body { has_plain(block.text, word) }
}

pub spec fn hyphenates(wording: Wording, word: Str) -> Bool {
  has_hyphenated(wording.heading.text, word)
    or any block in wording.body { has_hyphenated(block.text, word) }
}

pub spec fn writes(wording: Wording, word: Str) -> Bool {
  writes_plainly(wording, word) or hyphenates(wording, word)
}

pub spec fn is_ever_hyphenated(manual: Manual, word: Str) -> Bool {
  any section in manual.sections {
    has_hyphenated(section.chapter, word)
      or any edition in section.editions { hyphenates(edition.wording, word) }
  }
}

// A typed word can only stand for its own forms, and for the words that it begins.
pub spec fn may_stand_for(typed: Str, word: Str) -> Bool {
  words.stem(word) == words.stem(typed) or word.bytes.starts_with(typed.bytes)
}

// It stands for all of those, except that a hyphenated word begins no other.
pub spec fn must_stand_for(typed: Str, word: Str, manual: Manual) -> Bool {
  words.stem(word) == words.stem(typed)
    or (word.bytes.starts_with(typed.bytes)
      and not typed.is_empty()
      and not is_ever_hyphenated(manual, typed))
}
