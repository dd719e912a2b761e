// The forms of line that a translation cares about. It knows no more of the shell or TOML than this.
import ../manual/section { Span }
import ./spotting { blanks }

const digits = ascii_set("0123456789")
const most_digits = 9

pub fn is_comment(line: Str) -> Bool { line.get(line.bytes.skip(0, blanks)) == '#' }

fn is_blank_or_comment(rest: Str) -> Bool { rest.is_blank() or is_comment(rest) }

// Where the value starts, if an = follows the name that ends at `end`.
pub fn value_after(line: Str, end: Size) -> Size? {
  equals = line.bytes.skip(end, blanks)
  if line.get(equals) == '=' { line.bytes.skip(equals + 1, blanks) } else { none }
}

pub data Number { span: Span, value: Int }

// The number that this name is set to, if the line has nothing else but spaces and a comment.
pub fn number_set_by(line: Str, name: Span) -> Number? {
  if line.bytes.skip(0, blanks) != name.start { return none }

  start = try value_after(line, name.end)
  end = line.bytes.skip(start, digits)
  if end - start > most_digits or not is_blank_or_comment(line[end..]) { return none }
  Number { span: Span { start, end }, value: try line.bytes[start..end].parse_digits(10) }
}
