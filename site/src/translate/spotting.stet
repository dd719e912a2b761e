// Finds names in a line of someone's text. Unlike the search, this takes them only as they're
// spelled.
import unicode
import ../manual/section { Span }

pub const blanks = ascii_set(" \t")

pub data Spot { span: Span, name: Text }

fn is_in_word(char: Char) -> Bool { char == '_' or unicode.is_word_char(char) }

pub fn is_in_name(char: Char) -> Bool { char == '-' or is_in_word(char) }

fn first_char(text: Str) -> Char? {
  var rest = text
  rest.next_char()
}

fn last_char(text: Str) -> Char? {
  var rest = text
  rest.next_back()
}

// Whether a name could start here, and not be the end of a longer one, as in my_dryLevel.
fn can_start(line: Str, at: Size) -> Bool {
  line.is_boundary(at) and not is_in_name(last_char(line[..at].trim_suffix(".")) else ' ')
}

// Whether a name could end here, and not be the start of a longer one, as in sprig.ini.bak.
fn can_end(line: Str, at: Size) -> Bool {
  line.is_boundary(at) and not is_in_name(first_char(line[at..].trim_prefix(".")) else ' ')
}

// Whether this stretch is just the name, with any spaces or tabs in place of its own space.
spec fn spells(line: Str, span: Span, name: Str) -> Bool {
  (first, second) = name.cut(' ')
  gap = span.start + first.size
  is_rest_right = if second is some(word) {
    next = span.end - word.size
    gap < next < line.size
      and appears_at(line.bytes, word.bytes, next)
      and line[next] is not ' ' | '\t'
      and every at in gap..next { line[at] is ' ' | '\t' }
  } else {
    span.end == gap
  }

  span.end <= line.size
    and first.size > 0
    and appears_at(line.bytes, first.bytes, span.start)
    and is_rest_right
}

pub spec fn stands_at(line: Str, span: Span, name: Str) -> Bool {
  opaque

  spells(line, span, name) and can_start(line, span.start) and can_end(line, span.end)
}

// Whether each spot is one of the names, and none is missed unless it starts inside another.
pub spec fn are_all_in(spots: [Spot], line: Str, names: [Text]) -> Bool {
  opaque

  are_real = every spot in spots {
    names.has(spot.name) and stands_at(line, spot.span, spot.name)
  }

  are_real and every name in names {
    every span: Span {
      if stands_at(line, span, name) {
        any spot in spots { spot.span.has(span.start) }
      }
    }
  }
}

// Where the name ends, if it's spelled from `start` on. A name is one word, or two for a command.
fn end_of(name: Str, line: Str, start: Size) -> Size? {
  claim every end: Size { (result == end) == spells(line, Span { start, end }, name) }
  claim if result is some(end) { start < end }

  if name.get(0) != line[start] { return none }

  (first, second) = name.cut(' ')
  if first.is_empty() or not line.bytes[start..].starts_with(first) { return none }
  gap = start + first.size
  word = second else return gap
  next = line.bytes.skip(gap, blanks)
  if next == gap or next == line.size or not line.bytes[next..].starts_with(word) { return none }
  next + word.size
}

fn spot_at(line: Str, start: Size, names: [Text]) -> Spot? {
  claim if result is some(spot) {
    spot.span.start == start < spot.span.end
      and names.has(spot.name)
      and stands_at(line, spot.span, spot.name)
  }

  claim if result is none {
    every name in names {
      every span: Span {
        if span.start == start { not stands_at(line, span, name) }
      }
    }
  }

  if not can_start(line, start) { return none }

  for name in names {
    end = end_of(name, line, start) else continue
    if can_end(line, end) { return Spot { span: Span { start, end }, name } }
  }

  none
}

// Returns them from left to right.
pub fn find_names(line: Str, names: [Text]) -> List<Spot> {
  claim are_all_in(result, line, names)

  var spots = List<Spot>(), free = 0
  for start in 0..line.size {
    invariant free <= start
      or (spots.last() is some(last) and last.span.start <= start and last.span.end == free)
    invariant every name in names {
      every span: Span {
        if span.start < start and stands_at(line, span, name) {
          any spot in spots { spot.span.has(span.start) }
        }
      }
    }

    if start < free { continue }
    spot = spot_at(line, start, names) else continue
    free = spot.span.end
    spots.push(spot)
  }

  spots
}

// Whether the line has this word, in any case, outside all the spots. Unlike a name, it counts
// beside a hyphen or a dot, since a script can well run `sprig ${1:-reset}`.
pub fn has_stray_word(line: Str, word: Str, spots: [Spot]) -> Bool {
  var done = 0
  for spot in spots {
    if has_word(line[done..spot.span.start], word) { return true }
    done = spot.span.end
  }

  has_word(line[done..], word)
}

fn has_word(text: Str, word: Str) -> Bool {
  text.lower_ascii().bytes.find_all_bytes(word.lower_ascii()).any(start => {
    before = last_char(text[..start])
    after = first_char(text[start + word.size..])
    not is_in_word(before else ' ') and not is_in_word(after else ' ')
  })
}

// Spells `name` with the spaces and tabs that part the words of `written`.
pub fn spaced_like(written: Str, name: Str) -> Text {
  (first, some(second)) = name.cut(' ') else return name
  gap = written.bytes.find_in(blanks) else return name
  "{first}{written[gap..written.bytes.skip(gap, blanks)]}{second}"
}
