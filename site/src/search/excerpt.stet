// Picks the few lines of a section that best show why it was found.
import ../manual/section { Block, Span, Wording }
import ./highlight { Highlights, Piece }
import ./words

// These are in bytes, before an excerpt is widened to whole words.
const lead_size = 70
const excerpt_size = 200

// The pieces are `span` of the block at position `block` in a section's body.
pub type Excerpt {
  block: Size,
  span: Span,
  pub readonly pieces: List<Piece>,
  pub readonly is_example: Bool,
  pub readonly is_cut_before: Bool,
  pub readonly is_cut_after: Bool,
}

fn is_between_words(text: Str, at: Size) -> Bool {
  at == 0 or at >= text.size or text[at - 1].is_space() or text[at].is_space()
}

// This is what "word for word" means: one unbroken stretch of one block, with no word cut in two,
// which owns up to anything that it leaves out at either end.
pub spec fn Excerpt.is_quoted_from(self, wording: Wording) -> Bool {
  if @block >= wording.body.size { return false }
  text = wording.body[@block].text
  @span.start <= @span.end <= text.size
    and highlight.text_of(@pieces) == text.bytes[@span.start..@span.end]
    and is_between_words(text, @span.start)
    and is_between_words(text, @span.end)
    and @is_cut_before == (@span.start > 0)
    and @is_cut_after == (@span.end < text.size)
}

pub fn pick(wording: Wording, highlights: Highlights) -> Excerpt? {
  claim never panics
  claim (result is none) == wording.body.is_empty()
  claim if result is some(excerpt) { excerpt.is_quoted_from(wording) }

  merits = wording.body.map(block => merit(block, highlights))
  position = try merits.find(try merits.max())
  text = wording.body[position].text
  matches = highlights.find_in(text)
  cut_around(wording, position, busiest_start(text, matches), matches)
}

pub fn opening(wording: Wording, highlights: Highlights) -> Excerpt? {
  claim (result is none) == wording.body.is_empty()
  claim if result is some(excerpt) { excerpt.is_quoted_from(wording) }

  first = try wording.body.first()
  cut_around(wording, 0, 0, highlights.find_in(first.text))
}

fn cut_around(wording: Wording, position: Size, focus: Size, matches: [Span]) -> Excerpt {
  proved require position < wording.body.size
  proved require every span in matches { span.fits(wording.body[position].text) }

  block = wording.body[position]
  span = span_around(block.text, focus)

  Excerpt {
    block: position,
    span,
    pieces: highlight.cut_pieces(block, span, matches),
    is_example: block.kind == :example,
    is_cut_before: span.start > 0,
    is_cut_after: span.end < block.text.size,
  }
}

// The block with the most different matches wins, and prose explains more than an example does.
fn merit(block: Block, highlights: Highlights) -> (Int, Bool) {
  (variety(block.text, highlights.find_in(block.text)), block.kind != :example)
}

fn variety(text: Str, matches: [Span]) -> Int {
  Set.of(matches.map(span => words.stem(text[span.start..span.end].lower_ascii()))).size
}

// Returns the start of the first match that has the greatest variety of matches soon after it.
fn busiest_start(text: Str, matches: [Span]) -> Size {
  busiest = matches.min_by(first => {
    end = first.start + excerpt_size - lead_size
    -variety(text, matches.filter(span => first.start <= span.start and span.end <= end))
  })

  busiest?.start else 0
}

fn span_around(text: Str, focus: Size) -> Span {
  claim result.fits(text)
  claim is_between_words(text, result.start) and is_between_words(text, result.end)
  claim if focus < text.size { result.has(focus) }

  var start = max(0, min(focus - lead_size, text.size - excerpt_size))
  var end = min(text.size, start + excerpt_size)
  while start > 0 and not text[start - 1].is_space() { start -= 1 }
  while end < text.size and not text[end].is_space() { end += 1 }

  Span { start, end }
}
