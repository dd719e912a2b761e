part of highlight

pub proof fn name_is_a_match(highlights: Highlights, text: Str) {
  claim every name in highlights.names {
    if has_name(text, name) { highlights.match_in(text) }
  }

  prove every name in highlights.names {
    every start in 0..text.size {
      if stands_alone_at(text, name, start) {
        highlights.match_at(text, Span { start, end: start + name.size })
      }
    }
  }
}

pub proof fn marks_are_matches(
  highlights: Highlights,
  pieces: [Piece],
  text: Str,
  part: Span,
  matches: [Span],
) {
  require mark_just(pieces, part, matches)
  require every span: Span { matches.has(span) == highlights.match_at(text, span) }
  claim highlights.are_marked_in(pieces, text, part)
  claim every span in matches {
    if span.start < span.end and part.has(span.start) { has_mark(pieces) }
  } by {
    prove marks_of(pieces)[span.start - part.start]
  }
}
