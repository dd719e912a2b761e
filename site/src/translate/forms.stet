// The forms of line that a translation cares about. It knows no more of the shell or TOML than
// this.
import unicode
import ../manual/section { Span }
import ./spotting { blanks }

const digits = ascii_set("0123456789")
const most_digits = 9
const check_words: List<Text> = ["if", "elif", "else", "while", "until", "for", "case"]
const word_ends = ascii_set(" \t;&|()<>\\")

pub fn is_comment(line: Str) -> Bool { line.get(line.bytes.skip(0, blanks)) == '#' }

pub fn is_blank_or_comment(rest: Str) -> Bool { rest.is_blank() or is_comment(rest) }

// The line as far as its end comment, which starts at the first # after a space or a tab, outside
// quotes. As in the shell and TOML, a backslash escapes a quote, unless it's within single ones.
pub fn code_of(line: Str) -> Str {
  claim line.starts_with(result)
  claim result == line
    or (result.size > 0 and line[result.size - 1] is ' ' | '\t' and line[result.size] == '#')

  var quote: u8? = none
  var is_escaped = false
  for at, byte in line.bytes {
    if byte == '#' and quote is none and at > 0 and blanks.has(line[at - 1]) { return line[..at] }

    if quote == byte and not is_escaped {
      quote = none
    } else if quote is none and byte is '"' | '\'' and not is_escaped {
      quote = byte
    }

    is_escaped = byte == '\\' and not is_escaped and quote != '\''
  }

  line
}

// Whether the next line is a part of this one.
pub fn is_continued(line: Str) -> Bool { line.trim_suffix("\r").ends_with("\\") }

// Whether the line may decide if those below it run. Once it's held, it's called a guard.
pub fn is_check(line: Str) -> Bool {
  code = code_of(line)
  (first_word, _) = unicode.trim(code).cut_in(word_ends)
  code.contains("&&") or code.contains("||") or check_words.has(first_word)
}

// The name of the bed, if this is a heading such as [cucumbers].
pub fn heading_of(line: Str) -> Str? {
  claim if is_comment(line) { result is none }

  if is_comment(line) { return none }

  // A pasted text can have a byte order mark or a no-break space, which mustn't hide a heading.
  (inside, some(rest)) = (try unicode.trim(line).strip_prefix("[")).cut(']') else return none
  if inside.is_blank() or inside.has('[') or not is_blank_or_comment(rest) { return none }

  // A shell's test has a space after its bracket, and then an option, a variable or a comparison.
  is_test = blanks.has(inside[0]) and (has_option(inside) or inside.has('$') or inside.has('='))
  if is_test { none } else { inside.trim() }
}

fn has_option(words: Str) -> Bool {
  words.bytes.find_all_bytes(" -").any(at => words.get(at + 2) is some('a'..='z' | 'A'..='Z'))
}

// Where the value starts, if an = follows the name that ends at `end`.
pub fn value_after(line: Str, end: Size) -> Size? {
  equals = line.bytes.skip(end, blanks)
  if line.get(equals) == '=' { line.bytes.skip(equals + 1, blanks) } else { none }
}

pub data Number { span: Span, value: Int }

// The number that this name is set to, if the line has nothing else but spaces and a comment.
pub fn number_set_by(line: Str, name: Span) -> Number? {
  claim if result is some(number) {
    name.end < number.span.start < number.span.end <= line.size
      and number.span.end - number.span.start <= 9
      and number.value == value_of_digits(line.bytes[number.span.start..number.span.end], 10)
  }

  if line.bytes.skip(0, blanks) != name.start { return none }

  start = try value_after(line, name.end)
  end = line.bytes.skip(start, digits)
  if end - start > most_digits or not is_blank_or_comment(line[end..]) { return none }
  Number { span: Span { start, end }, value: try line.bytes[start..end].parse_digits(10) }
}

// A line that starts with a name and =. It `is_spaced` like `name = value`, as a shell's isn't.
pub data Assignment { name: Str, is_spaced: Bool }

pub fn assignment_of(line: Str) -> Assignment? {
  start = line.bytes.skip(0, blanks)
  (name, _) =
    unicode.split_prefix_where(line[start..], char => char == '.' or spotting.is_in_name(char))
  if name.is_empty() { return none }

  end = start + name.size
  value = try value_after(line, end)
  is_spaced = blanks.has(line[end]) and blanks.has(line[value - 1])
  Assignment { name, is_spaced: is_spaced and not is_blank_or_comment(line[value..]) }
}
