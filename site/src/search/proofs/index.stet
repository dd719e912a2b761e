part of index

spec fn is_counted(entries: Map<Headword, Entry>, word: Headword, id: EditionId) -> Bool {
  entries.get(word) is some(entry) and entry.counts.has(id)
}

spec fn has_words_of(entries: Map<Headword, Entry>, wording: Wording, id: EditionId) -> Bool {
  every text: Text {
    if matching.writes_plainly(wording, text) { is_counted(entries, Headword { text }, id) }
  }
}

spec fn is_written_in(manual: Manual, word: Str, id: EditionId) -> Bool {
  any section in manual.sections {
    any edition in section.editions {
      EditionId(section, edition) == id and matching.writes(edition.wording, word)
    }
  }
}

spec fn is_index_of(manual: Manual, entries: Map<Headword, Entry>, hyphenated: Set<Text>) -> Bool {
  opaque

  is_complete = every section in manual.sections {
    every edition in section.editions {
      has_words_of(entries, edition.wording, EditionId(section, edition))
    }
  }

  is_complete and adds_nothing_to(manual, entries, hyphenated) and have_stems(entries)
}

spec fn adds_nothing_to(
  manual: Manual,
  entries: Map<Headword, Entry>,
  hyphenated: Set<Text>,
) -> Bool {
  (every word in hyphenated { matching.is_ever_hyphenated(manual, word) })
    and every word: Headword {
      every id: EditionId {
        if is_counted(entries, word, id) { is_written_in(manual, word.text, id) }
      }
    }
}

spec fn have_stems(entries: Map<Headword, Entry>) -> Bool {
  every word, entry in entries { entry.stem == words.stem(word.text) }
}

spec fn Builder.has_all_of(self, earlier: Builder) -> Bool {
  every word: Headword {
    every id: EditionId {
      if is_counted(earlier.entries, word, id) { is_counted(@entries, word, id) }
    }
  }
}

proof fn id_has_one_wording(manual: Manual, section: Section, edition: Edition, word: Str) {
  require manual.sections.has(section) and section.editions.has(edition)
  require is_written_in(manual, word, EditionId(section, edition))
  claim matching.writes(edition.wording, word)
}
