// Marks what a search found in a block, without changing a letter of it.
import ../manual/section { Block, Span }
import ./words

// What to mark: words in lower case, and the names of features just as they're written.
pub data Highlights { forms: Set<Text> = Set(), names: List<Text> = [] }

// Returns the matches in order of where they start. They may overlap.
pub fn Highlights.find_in(self, text: Str) -> List<Span> {
  claim every span in result { span.fits(text) }

  var spans = words.find_words(text).filter(word => @forms.has(word.text)).map(word => word.span)
  for word in words.find_hyphenated(text) {
    if @forms.has(word.text) { spans.append(word.parts.map(part => part.span)) }
  }

  for name in @names { spans.append(find_name(text, name)) }

  spans.sorted_by(span => span.start)
}

fn continues_name(text: Str, at: Int) -> Bool {
  0 <= at < text.size and (words.is_in_word(text[at]) or text[at] == '_')
}

// Whether the name is here by itself, and not as a part of a longer one.
fn is_name_at(text: Str, name: Str, at: Size) -> Bool {
  require at <= text.size
  claim result == stands_alone_at(text, name, at)

  not name.is_empty()
    and not continues_name(text, at - 1)
    and text.bytes[at..].starts_with(name.bytes)
    and not continues_name(text, at + name.size)
}

spec fn is_name_byte(byte: u8) -> Bool { byte is 'a'..='z' | 'A'..='Z' | '0'..='9' | '_' }

// This says again what is_name_at works out, so that a slip in that can't change the claims too.
spec fn stands_alone_at(text: Str, name: Str, start: Size) -> Bool {
  end = start + name.size
  start < end <= text.size
    and text.bytes[start..end] == name.bytes
    and (start == 0 or not is_name_byte(text[start - 1]))
    and (end == text.size or not is_name_byte(text[end]))
}

pub spec fn has_name(text: Str, name: Str) -> Bool {
  any at in 0..text.size { stands_alone_at(text, name, at) }
}

pub fn find_name(text: Str, name: Str) -> List<Span> {
  claim result.is_empty() == not has_name(text, name)
  claim every span in result { span.fits(text) }

  var spans = List<Span>()
  for start in 0..text.size {
    invariant spans.is_empty() == every at in 0..start { not stands_alone_at(text, name, at) }

    if is_name_at(text, name, start) { spans.push(Span { start, end: start + name.size }) }
  }

  spans
}

pub data Style { is_match: Bool, is_code: Bool }

// A stretch of text that's drawn in one style.
pub data Piece { text: Text, style: Style }

// What a reader sees when the pieces are drawn one after another.
pub spec fn text_of(pieces: [Piece]) -> [u8] { pieces.flat_map(piece => piece.text.bytes) }

fn style_at(at: Int, block: Block, matches: [Span]) -> Style {
  Style {
    is_match: matches.any(span => span.has(at)),
    is_code: block.code.any(span => span.has(at)),
  }
}

// Cuts a part of a block wherever its style changes.
pub fn cut_pieces(block: Block, part: Span, matches: [Span]) -> List<Piece> {
  proved require part.fits(block.text) and every span in matches { span.fits(block.text) }
  claim never panics
  claim text_of(result) == block.text.bytes[part.start..part.end]

  var pieces = List<Piece>(), start = part.start
  for at in part.start..part.end {
    invariant part.start <= start <= at and (at < part.end or start == at)
    invariant text_of(pieces) == block.text.bytes[part.start..start]

    style = style_at(at, block, matches)
    if at + 1 == part.end or style_at(at + 1, block, matches) != style {
      pieces.push(Piece { text: block.text[start..at + 1], style })
      start = at + 1
    }
  }

  pieces
}

pub fn Highlights.mark(self, block: Block) -> List<Piece> {
  claim text_of(result) == block.text.bytes

  cut_pieces(block, Span { start: 0, end: block.text.size }, @find_in(block.text))
}
