// Picks the few lines of a section that best show why it was found.
import ../manual/section { Block, Span, Wording }
import ./highlight { Highlights, Piece }
import ./words

// These are in bytes, before an excerpt is widened to whole words.
const lead_size = 70
const excerpt_size = 200

// The pieces are `span` of the block at position `block` in a section's body.
pub type Excerpt {
  block: Size,
  span: Span,
  pub readonly pieces: List<Piece>,
  pub readonly is_example: Bool,
  pub readonly is_cut_before: Bool,
  pub readonly is_cut_after: Bool,
}

fn is_between_words(text: Str, at: Size) -> Bool {
  at == 0 or at >= text.size or text[at - 1].is_space() or text[at].is_space()
}

// An excerpt that isn't a whole block has at least this many bytes, however its size is tuned.
const least_size = 100

// This is what "word for word" means: one unbroken stretch of one block, with no word cut in two,
// which owns up to anything that it leaves out at either end.
pub spec fn Excerpt.is_quoted_from(self, wording: Wording) -> Bool {
  if @block >= wording.body.size { return false }
  text = wording.body[@block].text
  @span.start <= @span.end <= text.size
    and @span.end - @span.start >= min(text.size, least_size)
    and @is_example == (wording.body[@block].kind == :example)
    and highlight.text_of(@pieces) == text.bytes[@span.start..@span.end]
    and is_between_words(text, @span.start)
    and is_between_words(text, @span.end)
    and @is_cut_before == (@span.start > 0)
    and @is_cut_after == (@span.end < text.size)
}

pub spec fn Excerpt.is_marked_by(self, highlights: Highlights, wording: Wording) -> Bool {
  @block < wording.body.size and highlights.are_marked_in(@pieces, wording.body[@block].text, @span)
}

// Whether it has all of some match, or the beginning of one that's too long for that.
pub spec fn Excerpt.shows_match(self, highlights: Highlights, wording: Wording) -> Bool {
  @block < wording.body.size and highlight.has_mark(@pieces) and any found: Span {
    highlights.match_at(wording.body[@block].text, found)
      and @span.start <= found.start
      and min(found.end, found.start + least_size) <= @span.end
  }
}

pub fn pick(wording: Wording, highlights: Highlights) -> Excerpt? {
  claim never panics
  claim (result is none) == wording.body.is_empty()
  claim if result is some(excerpt) {
    excerpt.is_quoted_from(wording) and excerpt.is_marked_by(highlights, wording)
  }

  claim if any block in wording.body { highlights.match_in(block.text) } {
    result is some(excerpt) and excerpt.shows_match(highlights, wording)
  }

  merits = wording.body.map(block => merit(block, highlights))
  position = try merits.find(try merits.max())
  text = wording.body[position].text
  matches = highlights.find_in(text)
  excerpt = cut_around(wording, position, busiest_start(text, matches), matches)

  prove every at in 0..wording.body.size {
    if highlights.match_in(wording.body[at].text) { merits[at].0 > 0 and merits[position].0 > 0 }
  }

  prove if any block in wording.body { highlights.match_in(block.text) } { not matches.is_empty() }
  proof highlight.marks_are_matches(highlights, excerpt.pieces, text, excerpt.span, matches)
  excerpt
}

pub fn opening(wording: Wording, highlights: Highlights) -> Excerpt? {
  claim (result is none) == wording.body.is_empty()
  claim if result is some(excerpt) {
    excerpt.is_quoted_from(wording) and excerpt.is_marked_by(highlights, wording)
  }

  first = try wording.body.first()
  matches = highlights.find_in(first.text)
  excerpt = cut_around(wording, 0, 0, matches)
  proof highlight.marks_are_matches(highlights, excerpt.pieces, first.text, excerpt.span, matches)
  excerpt
}

fn cut_around(wording: Wording, position: Size, focus: Size, matches: [Span]) -> Excerpt {
  proved require position < wording.body.size
  proved require every span in matches { span.fits(wording.body[position].text) }
  claim result.block == position and result.is_quoted_from(wording)
  claim highlight.mark_just(result.pieces, result.span, matches)
  claim every span in matches {
    if span.start == focus and focus < span.end {
      result.span.has(focus) and min(span.end, focus + least_size) <= result.span.end
    }
  }

  block = wording.body[position]
  span = span_around(block.text, focus)

  Excerpt {
    block: position,
    span,
    pieces: highlight.cut_pieces(block, span, matches),
    is_example: block.kind == :example,
    is_cut_before: span.start > 0,
    is_cut_after: span.end < block.text.size,
  }
}

// The block with the most different matches wins, and prose explains more than an example does.
fn merit(block: Block, highlights: Highlights) -> (Int, Bool) {
  claim result.0 >= 0 and (result.0 > 0) == highlights.match_in(block.text)

  (variety(block.text, highlights.find_in(block.text)), block.kind != :example)
}

fn variety(text: Str, matches: [Span]) -> Int {
  claim result >= 0 and (result == 0) == matches.is_empty()

  Set.of(matches.map(span => words.stem(text[span.start..span.end].lower_ascii()))).size
}

// Returns the start of the first match that has the greatest variety of matches soon after it.
fn busiest_start(text: Str, matches: [Span]) -> Size {
  claim matches.is_empty() or any span in matches { span.start == result }

  busiest = matches.min_by(first => {
    end = first.start + excerpt_size - lead_size
    -variety(text, matches.filter(span => first.start <= span.start and span.end <= end))
  })

  busiest?.start else 0
}

fn span_around(text: Str, focus: Size) -> Span {
  claim result.fits(text)
  claim is_between_words(text, result.start) and is_between_words(text, result.end)
  claim if focus < text.size { result.has(focus) }
  claim result.end - result.start >= min(text.size, least_size)
  claim result.end >= min(text.size, focus + least_size)

  var start = max(0, min(focus - lead_size, text.size - excerpt_size))
  var end = min(text.size, start + excerpt_size)
  while start > 0 and not text[start - 1].is_space() { start -= 1 }
  while end < text.size and not text[end].is_space() { end += 1 }

  Span { start, end }
}
