part of query

pub spec fn Query.is_reading_of(self, index: Index, text: Str, found: [Word]) -> Bool {
  opaque

  are_terms_of(@terms, found, text, index.manual)
    and are_spelled_in(@typed_whole, found, index.manual)
    and are_titles_for(@chapters, @terms, index)
    and every list in @mentions { are_mentions_of(list, found, index.manual) }
}

spec fn Reading.is_right_for(self, manual: Manual) -> Bool {
  has_each = every at, word in @words {
    word.is_ignored() or any term in @terms { term.position == at }
  }

  has_each
    and are_whole_names(@whole_names, @words.map(word => word.text), manual.features)
    and (every one in @whole_names { one.is_warranted(@words, manual.features) })
    and every term in @terms { term.position < @words.size }
}

spec fn are_terms_of(terms: [Term], found: [Word], text: Str, manual: Manual) -> Bool {
  has_each = every at, word in found {
    if matching.is_heeded(found, word) {
      any term in terms { term.position == at }
    }
  }

  has_each and every term in terms { term.is_reading_of(found, text, manual) }
}

spec fn Term.is_reading_of(self, found: [Word], text: Str, manual: Manual) -> Bool {
  if @position >= found.size { return false }
  word = found[@position]
  matching.is_heeded(found, word)
    and @lookup.is_right_for(word, manual)
    and (not @is_in_identifier or matching.is_in_identifier(word, text, manual))
}

spec fn are_titles_for(chapters: [Text], terms: [Term], index: Index) -> Bool {
  every title in chapters {
    every term in terms {
      any form in term.lookup.forms { matching.title_has(index, title, form) }
    }
  }
}

spec fn are_spelled_in(features: [Feature], found: [Word], manual: Manual) -> Bool {
  every feature: Feature {
    features.has(feature)
      == (manual.features.has(feature) and any span: Span {
        mention.is_a_name_of(found.map(word => word.text), span, feature)
      })
  }
}

// Whether a name that's typed whole, or is given away by a word, stands for each feature that has
// had it.
pub spec fn has_every_meaning(mentions: [Mention], found: [Word], manual: Manual) -> Bool {
  opaque

  every name: Text {
    is_whole = any span: Span { mention.spells(found.map(word => word.text), span, name) }
    is_given_away = any word in found {
      not word.is_ignored() and matching.gives_away(word.text, name, manual.features)
    }

    every feature in manual.features {
      if (is_whole or is_given_away) and matching.has_had_like(feature, name) {
        mention.is_mentioned_as(mentions, feature, name)
      }
    }
  }
}

spec fn are_mentions_of(mentions: [Mention], found: [Word], manual: Manual) -> Bool {
  has_each = every feature in manual.features {
    every span: Span {
      if mention.is_a_name_of(found.map(word => word.text), span, feature) {
        mention.is_mentioned_at(mentions, feature, span)
      }
    }
  }

  has_each and every mention in mentions { mention.is_warranted(found, manual.features) }
}

spec fn are_whole_names(whole: [Mention], typed: [Text], features: [Feature]) -> Bool {
  has_each = every feature in features {
    every span: Span {
      if mention.is_a_name_of(typed, span, feature) {
        mention.is_mentioned_at(whole, feature, span)
      }
    }
  }

  has_each and every one in whole {
    features.has(one.feature)
      and every place in one.places { mention.spells(typed, place.words, place.name) }
  }
}

proof fn whole_names_are_spelled(whole: [Mention], found: [Word], manual: Manual) {
  require are_whole_names(whole, found.map(word => word.text), manual.features)
  claim are_spelled_in(whole.map(one => one.feature), found, manual)

  prove every one in whole {
    mention.is_a_name_of(found.map(word => word.text), one.places[0].words, one.feature)
  }
}

proof fn mentions_are_right(
  list: [Mention],
  certain: [Mention],
  whole: [Mention],
  shared: [Mention],
  found: [Word],
  manual: Manual,
) {
  require are_whole_names(whole, found.map(word => word.text), manual.features)
  require mention.has_all_of(list, certain)
    and mention.has_all_of(certain, whole)
    and mention.has_all_of(certain, shared)
  require every one in list { one.is_warranted(found, manual.features) }

  require every word in found {
    every feature in manual.features {
      every name: Text {
        if not word.is_ignored()
            and matching.has_had_like(feature, name)
            and matching.gives_away(word.text, name, manual.features) {
          mention.is_mentioned_as(shared, feature, name)
        }
      }
    }
  }

  claim are_mentions_of(list, found, manual) and has_every_meaning(list, found, manual)

  prove mention.has_all_of(list, whole) and mention.has_all_of(list, shared)
}

spec fn is_unspaced(name: Span, found: [Word], text: Str) -> Bool {
  name.start < name.end <= found.size
    and every at in found[name.start].span.start..found[name.end - 1].span.end {
      at < text.size and text[at] != ' '
    }
}

proof fn whole_names_are_right(whole: [Mention], found: [Word], text: Str, manual: Manual) {
  require letters.are_words_of(found, text)
  require every one in whole {
    manual.features.has(one.feature) and every place in one.places {
      mention.spells(found.map(word => word.text), place.words, place.name)
    }
  }

  claim not found.map(word => word.text).has("")
  claim every one in whole { one.is_warranted(found, manual.features) }

  claim every one in whole {
    every place in one.places {
      if is_unspaced(place.words, found, text) {
        every at in place.words.start..place.words.end {
          matching.is_in_identifier(found[at], text, manual)
        }
      }
    }
  } by {
    unspaced_name_is_identifier(one.feature, place, found, text, manual)
  }

  prove every one in whole {
    every place in one.places { place.is_warranted(found, manual.features) }
  } by {
    mention.spelling_is_warranted(place, found, manual.features)
  }
}

proof fn unspaced_name_is_identifier(
  feature: Feature,
  place: mention.Place,
  found: [Word],
  text: Str,
  manual: Manual,
) {
  require letters.are_words_of(found, text)
    and manual.features.has(feature)
    and feature.has_had(place.name)
  require mention.spells(found.map(word => word.text), place.words, place.name)
    and is_unspaced(place.words, found, text)
  claim every at in place.words.start..place.words.end {
    matching.is_in_identifier(found[at], text, manual)
  }

  (first, last) = (place.words.start, place.words.end)
  span = Span { start: found[first].span.start, end: found[last - 1].span.end }
  letters.words_spell(found, text, first, last, span.start, span.end)
  prove matching.is_identifier(span, text, manual)
}

// Which of the words lie in this stretch of their text.
spec fn positions_in(found: [Word], span: Span) -> Span {
  Span { start: count_before(found, span.start), end: count_before(found, span.end) }
}

proof fn name_is_spelled(found: [Word], text: Str, feature: Feature, span: Span) {
  require letters.are_words_of(found, text) and is_named_at(feature, text, span)
  claim mention.is_a_name_of(found.map(word => word.text), positions_in(found, span), feature)

  positions = positions_in(found, span)
  letters.words_spell(found, text, positions.start, positions.end, span.start, span.end)
}

// A name that's set apart in the query is mentioned.
pub proof fn names_are_found(asked: Query, index: Index, text: Str, release: Release) {
  require asked.is_reading_of(index, text, index.find_words(text))
  claim every feature in index.manual.features {
    every span: Span {
      if is_named_at(feature, text, span) {
        asked.typed_whole.has(feature)
          and any one in asked.mentions_for(release) { one.feature == feature }
      }
    }
  } by {
    name_is_spelled(index.find_words(text), text, feature, span)
  }

  claim every section: Section {
    asked.has_name_in(section, release) == matching.has_typed_name(index, text, section, release)
  }
}

pub proof fn two_meanings_are_warned_of(
  mentions: [Mention],
  found: [Word],
  text: Str,
  manual: Manual,
) {
  require letters.are_words_of(found, text) and has_every_meaning(mentions, found, manual)
  claim every one in manual.features {
    every other in manual.features {
      every span: Span {
        if one.id != other.id and is_named_at(one, text, span) and is_named_at(other, text, span) {
          mention.shared_name(mentions) is not none
        }
      }
    }
  } by {
    name_is_spelled(found, text, one, span)
    name_is_spelled(found, text, other, span)
  }

  claim every word in found {
    every feature in manual.features {
      every name: Text {
        if not word.is_ignored()
            and feature.has_had(name)
            and matching.gives_away(word.text, name, manual.features) {
          mention.shared_name(mentions) is not none
            and any one in mentions { one.feature == feature }
        }
      }
    }
  }
}

proof fn sure_word_is_found(
  asked: Query,
  index: Index,
  text: Str,
  found: [Word],
  term: Term,
  section: Section,
  release: Release,
) {
  require letters.are_words_of(found, text) and index.manual.sections.has(section)
  require term.is_reading_of(found, text, index.manual)
  require are_mentions_of(asked.mentions_for(release), found, index.manual)
  require matching.surely_has(index, text, found[term.position], section, release)
  claim asked.finds(term, section, release)

  prove every feature in index.manual.features {
    every span: Span {
      if matching.encloses(span, found[term.position]) and is_named_at(feature, text, span) {
        any one in asked.mentions_for(release) {
          one.feature == feature and one.covers(term.position)
        }
      }
    }
  } by {
    name_is_spelled(found, text, feature, span)
  }
}

proof fn found_word_may_be_there(
  asked: Query,
  index: Index,
  text: Str,
  found: [Word],
  term: Term,
  section: Section,
  release: Release,
) {
  require index.manual.sections.has(section) and asked.terms.has(term)
  require term.is_reading_of(found, text, index.manual)
    and are_titles_for(asked.chapters, asked.terms, index)
  require every one in asked.mentions_for(release) {
    one.is_warranted(found, index.manual.features)
  }

  require asked.finds(term, section, release)
  claim matching.may_have(index, found[term.position], section, release)

  word = found[term.position]
  prove if asked.chapters.has(section.chapter) {
    matching.is_in_title(index, word, section.chapter)
  }

  prove every one in asked.mentions_for(release) {
    every place in one.places {
      if place.words.has(term.position) {
        one.feature.has_had(place.name)
          and (letters.is_part_of(word.text, place.name)
            or matching.gives_away(word.text, place.name, index.manual.features))
      }
    }
  }
}

// Ties what the terms find to the words of the query and of the section.
pub proof fn terms_follow_words(
  asked: Query,
  index: Index,
  text: Str,
  section: Section,
  release: Release,
) {
  require asked.is_reading_of(index, text, index.find_words(text))
    and index.manual.sections.has(section)

  spec count = asked.count_in(section, release)
  claim if matching.surely_has_all(index, text, section, release) {
    count == asked.terms.size and count > 0
  }

  claim if count == asked.terms.size { matching.may_have_all(index, text, section, release) }
  claim if count > 0 { matching.may_have_any(index, text, section, release) }

  found = index.find_words(text)
  prove are_terms_of(asked.terms, found, text, index.manual)
  prove if not found.is_empty() {
    any word in found { matching.is_heeded(found, word) }
  } by {
    prove matching.is_heeded(found, found[0]) or any word in found { not word.is_ignored() }
  }

  prove every term in asked.terms {
    if matching.surely_has(index, text, found[term.position], section, release) {
      asked.finds(term, section, release)
    }
  } by {
    sure_word_is_found(asked, index, text, found, term, section, release)
  }

  prove every term in asked.terms {
    if asked.finds(term, section, release) {
      matching.may_have(index, found[term.position], section, release)
    }
  } by {
    found_word_may_be_there(asked, index, text, found, term, section, release)
  }

  prove (count == asked.terms.size)
    == every term in asked.terms { asked.finds(term, section, release) }
}

proof fn form_is_a_match(highlights: Highlights, text: Str) {
  claim every form in highlights.forms {
    if matching.has_plain(text, form) or matching.has_hyphenated(text, form) {
      highlights.match_in(text)
    }
  }

  prove every word in words.find_hyphenated(text) {
    if highlights.forms.has(word.text) { highlights.match_at(text, word.parts[0].span) }
  }
}

// Unless it's found by its chapter's title, a section that has a term or a name has something to
// highlight.
pub proof fn found_section_has_match(
  asked: Query,
  index: Index,
  text: Str,
  highlights: Highlights,
  section: Section,
  release: Release,
) {
  require asked.is_reading_of(index, text, index.find_words(text))
    and index.manual.sections.has(section)
  require asked.is_shown_by(highlights, section, release)
  require asked.count_in(section, release) > 0 or asked.has_name_in(section, release)
  require not asked.chapters.has(section.chapter)
  claim section.wording_in(release) is some(wording)
    and (highlights.match_in(wording.heading.text)
      or any block in wording.body { highlights.match_in(block.text) })

  wording = section.wording_in(release) else never
  if asked.mentions_for(release).first_where(one => documents(section, one.feature, release))
      is some(mentioned) {
    now = mentioned.feature.name_in(release) else never
    prove highlights.names.has(now)
    highlight.name_is_a_match(highlights, wording.heading.text)
    prove every block in wording.body {
      every name in highlights.names {
        if highlight.has_name(block.text, name) { highlights.match_in(block.text) }
      }
    } by {
      highlight.name_is_a_match(highlights, block.text)
    }
  } else {
    prove not asked.has_name_in(section, release)
    term = asked.terms.first_where(one => asked.finds(one, section, release)) else never
    prove any form in term.lookup.forms { matching.writes(wording, form) }
    prove every form in term.lookup.forms { highlights.forms.has(form) }
    form_is_a_match(highlights, wording.heading.text)
    prove every block in wording.body {
      every form in highlights.forms {
        if matching.has_plain(block.text, form) or matching.has_hyphenated(block.text, form) {
          highlights.match_in(block.text)
        }
      }
    } by {
      form_is_a_match(highlights, block.text)
    }
  }
}
