// What it means for a section to have a typed word. This is only for proofs, and it goes by the
// manual's own text, with no index.
import ../manual/feature { Feature }
import ../manual/manual { Manual }
import ../manual/release { Release }
import ../manual/section { Section, Span, Wording }
import ./index { Index }
import ./letters { is_part_of, letters_in }
import ./mention
import ./query { documents, is_ever_called, is_named_at }
import ./words { Word }

pub spec fn has_plain(text: Str, word: Str) -> Bool {
  opaque

  any found in words.find_words(text) { found.text == word }
}

pub spec fn has_hyphenated(text: Str, word: Str) -> Bool {
  opaque

  any found in words.find_hyphenated(text) { found.text == word }
}

pub spec fn writes_plainly(wording: Wording, word: Str) -> Bool {
  has_plain(wording.heading.text, word) or any block in wording.body { has_plain(block.text, word) }
}

pub spec fn hyphenates(wording: Wording, word: Str) -> Bool {
  has_hyphenated(wording.heading.text, word)
    or any block in wording.body { has_hyphenated(block.text, word) }
}

pub spec fn writes(wording: Wording, word: Str) -> Bool {
  writes_plainly(wording, word) or hyphenates(wording, word)
}

pub spec fn is_ever_hyphenated(manual: Manual, word: Str) -> Bool {
  any section in manual.sections {
    has_hyphenated(section.chapter, word)
      or any edition in section.editions { hyphenates(edition.wording, word) }
  }
}

// A typed word can only stand for its own forms, and for the words that it begins. A unit begins
// none.
pub spec fn may_stand_for(typed: Word, word: Str) -> Bool {
  words.stem(word) == words.stem(typed.text)
    or (word.bytes.starts_with(typed.text.bytes) and typed.role != :unit)
}

// It stands for all of those, except that a hyphenated word begins no other.
pub spec fn must_stand_for(typed: Word, word: Str, manual: Manual) -> Bool {
  words.stem(word) == words.stem(typed.text)
    or (word.bytes.starts_with(typed.text.bytes)
      and typed.role != :unit
      and not is_ever_hyphenated(manual, typed.text))
}

pub spec fn encloses(span: Span, word: Word) -> Bool {
  span.start <= word.span.start and word.span.end <= span.end
}

// Whether the word is inside a name that was typed with no spaces, as Temp is in ventTemp.
pub spec fn is_in_identifier(word: Word, text: Str, manual: Manual) -> Bool {
  opaque

  any span: Span { encloses(span, word) and is_identifier(span, text, manual) }
}

pub spec fn is_identifier(span: Span, text: Str, manual: Manual) -> Bool {
  if not (span.start <= span.end <= text.size) { return false }
  typed = text.bytes[span.start..span.end]
  not typed.has(' ') and any feature in manual.features { is_ever_called(feature, typed) }
}

pub spec fn has_word(text: Str, word: Str) -> Bool {
  has_plain(text, word) or has_hyphenated(text, word)
}

// Whether the feature has had this name, in any case and with any separators.
pub spec fn has_had_like(feature: Feature, name: Str) -> Bool {
  any spelling: Text {
    feature.has_had(spelling) and letters_in(spelling) == letters_in(name)
  }
}

pub spec fn has_two_meanings(name: Str, features: [Feature]) -> Bool {
  any one in features {
    any other in features {
      one.id != other.id and has_had_like(one, name) and has_had_like(other, name)
    }
  }
}

// Whether some feature has had this name, which has this word.
pub spec fn is_name_with(name: Str, word: Str, features: [Feature]) -> Bool {
  has_word(name, word) and any feature in features { feature.has_had(name) }
}

// Whether the typed word is a form of one that's in this name, which has two meanings, and in no
// other name. It doesn't matter how each feature spells the name.
pub spec fn gives_away(typed: Str, name: Str, features: [Feature]) -> Bool {
  opaque

  has_two_meanings(name, features) and any word: Text {
    words.stem(word) == words.stem(typed)
      and (any spelling: Text { is_name_with(spelling, word, features) })
      and every other: Text {
        if is_name_with(other, word, features) { letters_in(other) == letters_in(name) }
      }
  }
}

// Whether the section has to count as having this word of the query `text`: its wording has the
// word, or it has this release's name for a feature whose whole name the word was typed in.
pub spec fn surely_has(
  index: Index,
  text: Str,
  word: Word,
  section: Section,
  release: Release,
) -> Bool {
  opaque

  wording = section.wording_in(release) else return false
  is_written = any form: Text {
    writes_plainly(wording, form) and must_stand_for(word, form, index.manual)
  }

  is_named = any feature in index.manual.features {
    documents(section, feature, release)
      and any span: Span { encloses(span, word) and is_named_at(feature, text, span) }
  }

  is_named or (is_written and not is_in_identifier(word, text, index.manual))
}

// Whether the section has any claim to the word: by its wording, by its chapter's title, or by a
// feature that it names, if the word is a part of a name that the feature has had or gives one
// away.
pub spec fn may_have(index: Index, word: Word, section: Section, release: Release) -> Bool {
  opaque

  wording = section.wording_in(release) else return false
  is_written = any form: Text { writes(wording, form) and may_stand_for(word, form) }
  is_named = any feature in index.manual.features {
    documents(section, feature, release) and any name: Text {
      feature.has_had(name)
        and (is_part_of(word.text, name) or gives_away(word.text, name, index.manual.features))
    }
  }

  is_written or is_named or is_in_title(index, word, section.chapter)
}

pub spec fn is_in_title(index: Index, typed: Word, title: Str) -> Bool {
  any form: Text { title_has(index, title, form) and may_stand_for(typed, form) }
}

pub spec fn title_has(index: Index, title: Str, form: Str) -> Bool {
  opaque

  has_plain(title, form) or any word in index.find_words(title) { word.text == form }
}

pub spec fn is_heeded(typed: [Word], word: Word) -> Bool {
  opaque

  not word.is_ignored() or every other in typed { other.is_ignored() }
}

pub spec fn surely_has_all(index: Index, text: Str, section: Section, release: Release) -> Bool {
  opaque

  typed = index.find_words(text)
  not typed.is_empty() and every word in typed {
    not is_heeded(typed, word) or surely_has(index, text, word, section, release)
  }
}

pub spec fn may_have_all(index: Index, text: Str, section: Section, release: Release) -> Bool {
  opaque

  typed = index.find_words(text)
  every word in typed {
    not is_heeded(typed, word) or may_have(index, word, section, release)
  }
}

// Whether the section has this release's name for a feature, and some of the typed words in a row
// spell a name that the feature has had.
pub spec fn has_typed_name(index: Index, text: Str, section: Section, release: Release) -> Bool {
  opaque

  typed = index.find_words(text).map(word => word.text)
  any feature in index.manual.features {
    documents(section, feature, release)
      and any span: Span { mention.is_a_name_of(typed, span, feature) }
  }
}

pub spec fn may_have_any(index: Index, text: Str, section: Section, release: Release) -> Bool {
  opaque

  typed = index.find_words(text)
  any word in typed {
    is_heeded(typed, word) and may_have(index, word, section, release)
  }
}
