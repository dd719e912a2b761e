// Marks what a search found in a block, without changing a letter of it.
import ../manual/section { Block, Span }
import ./words

part proofs/highlight

// What to mark: words in lower case, and the names of features just as they're written.
pub data Highlights { forms: Set<Text> = Set(), names: List<Text> = [] }

// Whether this stretch of the text is one of the words or names, or a part of a hyphenated one.
pub spec fn Highlights.match_at(self, text: Str, span: Span) -> Bool {
  opaque

  is_word = any word in words.find_words(text) { word.span == span and @forms.has(word.text) }
  is_part = any word in words.find_hyphenated(text) {
    @forms.has(word.text) and any part in word.parts { part.span == span }
  }

  is_name = any name in @names {
    stands_alone_at(text, name, span.start) and span.end == span.start + name.size
  }

  is_word or is_part or is_name
}

pub spec fn Highlights.match_in(self, text: Str) -> Bool {
  any span: Span { @match_at(text, span) }
}

// Returns the matches in order of where they start. They may overlap.
pub fn Highlights.find_in(self, text: Str) -> List<Span> {
  claim every span in result { span.fits(text) and span.start < span.end }
  claim every span: Span { result.has(span) == @match_at(text, span) }

  var spans = words.find_words(text).filter(word => @forms.has(word.text)).map(word => word.span)
  for word in words.find_hyphenated(text) {
    if @forms.has(word.text) { spans.append(word.parts.map(part => part.span)) }
  }

  for name in @names { spans.append(find_name(text, name)) }

  spans.sorted_by(span => span.start)
}

fn continues_name(text: Str, at: Int) -> Bool {
  0 <= at < text.size and (words.is_in_word(text[at]) or text[at] == '_')
}

// Whether the name is here by itself, and not as a part of a longer one.
fn is_name_at(text: Str, name: Str, at: Size) -> Bool {
  require at <= text.size
  claim result == stands_alone_at(text, name, at)

  not name.is_empty()
    and not continues_name(text, at - 1)
    and text.bytes[at..].starts_with(name.bytes)
    and not continues_name(text, at + name.size)
}

spec fn is_name_byte(byte: u8) -> Bool { byte is 'a'..='z' | 'A'..='Z' | '0'..='9' | '_' }

// This says again what is_name_at works out, so that a slip in that can't change the claims too.
spec fn stands_alone_at(text: Str, name: Str, start: Size) -> Bool {
  end = start + name.size
  start < end <= text.size
    and text.bytes[start..end] == name.bytes
    and (start == 0 or not is_name_byte(text[start - 1]))
    and (end == text.size or not is_name_byte(text[end]))
}

pub spec fn has_name(text: Str, name: Str) -> Bool {
  any at in 0..text.size { stands_alone_at(text, name, at) }
}

pub fn find_name(text: Str, name: Str) -> List<Span> {
  claim result.is_empty() == not has_name(text, name)
  claim every span: Span {
    result.has(span)
      == (stands_alone_at(text, name, span.start) and span.end == span.start + name.size)
  }

  claim every span in result { span.fits(text) }

  // A search asks this of every block in every release, and few have the name.
  if not text.contains(name) { return [] }

  var spans = List<Span>()
  for start in 0..text.size {
    invariant every span in spans {
      stands_alone_at(text, name, span.start) and span.end == span.start + name.size
    }

    invariant every at in 0..start {
      if stands_alone_at(text, name, at) {
        any span in spans { span.start == at }
      }
    }

    if is_name_at(text, name, start) { spans.push(Span { start, end: start + name.size }) }
  }

  spans
}

pub data Style { is_match: Bool, is_code: Bool }

// A stretch of text that's drawn in one style.
pub data Piece { text: Text, style: Style }

// What a reader sees when the pieces are drawn one after another.
pub spec fn text_of(pieces: [Piece]) -> [u8] { pieces.flat_map(piece => piece.text.bytes) }

// Says of each of those bytes whether it's highlighted.
spec fn marks_of(pieces: [Piece]) -> [Bool] {
  pieces.flat_map(piece => piece.text.bytes.map(_ => piece.style.is_match))
}

pub spec fn has_mark(pieces: [Piece]) -> Bool { marks_of(pieces).has(true) }

pub spec fn mark_just(pieces: [Piece], part: Span, matches: [Span]) -> Bool {
  marks = marks_of(pieces)
  marks.size == part.end - part.start and every at in part.start..part.end {
    marks[at - part.start] == any span in matches { span.has(at) }
  }
}

// Whether the pieces, which are this part of the text, highlight every match and nothing else.
pub spec fn Highlights.are_marked_in(self, pieces: [Piece], text: Str, part: Span) -> Bool {
  opaque

  marks = marks_of(pieces)
  marks.size == part.end - part.start and every at in part.start..part.end {
    marks[at - part.start] == any span: Span { @match_at(text, span) and span.has(at) }
  }
}

fn style_at(at: Int, block: Block, matches: [Span]) -> Style {
  Style {
    is_match: matches.any(span => span.has(at)),
    is_code: block.code.any(span => span.has(at)),
  }
}

// Cuts a part of a block wherever its style changes.
pub fn cut_pieces(block: Block, part: Span, matches: [Span]) -> List<Piece> {
  proved require part.fits(block.text) and every span in matches { span.fits(block.text) }
  claim never panics
  claim text_of(result) == block.text.bytes[part.start..part.end]
  claim mark_just(result, part, matches)

  var pieces = List<Piece>(), start = part.start
  for at in part.start..part.end {
    invariant part.start <= start <= at and (at < part.end or start == at)
    invariant text_of(pieces) == block.text.bytes[part.start..start]
    invariant mark_just(pieces, Span { start: part.start, end: start }, matches)
    invariant every inner in start..at {
      style_at(inner, block, matches).is_match == style_at(at, block, matches).is_match
    }

    style = style_at(at, block, matches)
    if at + 1 == part.end or style_at(at + 1, block, matches) != style {
      pieces.push(Piece { text: block.text[start..at + 1], style })
      start = at + 1
    }
  }

  pieces
}

pub fn Highlights.mark(self, block: Block) -> List<Piece> {
  claim text_of(result) == block.text.bytes
  claim @are_marked_in(result, block.text, Span { start: 0, end: block.text.size })
  claim if @match_in(block.text) { has_mark(result) }

  whole = Span { start: 0, end: block.text.size }
  matches = @find_in(block.text)
  pieces = cut_pieces(block, whole, matches)
  proof marks_are_matches(self, pieces, block.text, whole, matches)
  pieces
}
