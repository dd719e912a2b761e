// Cuts text into words. The manual and the query both go through here, so they always agree.
import ../manual/section { Span }

// `text` is in lower case, and `span` is where the word was found.
pub data Word { text: Text, span: Span }

fn is_upper(byte: u8) -> Bool { byte is 'A'..='Z' }

fn is_lower(byte: u8) -> Bool { byte is 'a'..='z' }

pub fn is_in_word(byte: u8) -> Bool { is_upper(byte) or is_lower(byte) or byte.is_digit() }

// A capital starts a word in soilDry, and the last of several does in HTTPPort.
fn is_hump(text: Str, at: Size) -> Bool {
  if at == 0 or not is_upper(text[at]) { return false }
  not is_upper(text[at - 1]) or (at + 1 < text.size and is_lower(text[at + 1]))
}

pub fn find_words(text: Str) -> List<Word> {
  var found = List<Word>(), start = 0
  for at in 0..=text.size {
    is_gap = at == text.size or not is_in_word(text[at])
    if not is_gap and not is_hump(text, at) { continue }

    if start < at {
      found.push(Word { text: text[start..at].lower_ascii(), span: Span { start, end: at } })
    }

    start = if is_gap { at + 1 } else { at }
  }

  found
}

pub fn split(text: Str) -> List<Text> { find_words(text).map(word => word.text) }

// Drops common English endings, so that "calibrate" and "calibrating" meet. A stem is only ever
// compared with another, so it needn't be a word.
pub fn stem(word: Str) -> Text {
  if word.size > 4 and word.strip_suffix("ies") is some(start) { return "{start}y" }

  var rest = word
  for ending in ["s", "ing", "ed", "e"] {
    if rest.strip_suffix(ending) is some(start) and start.size >= 3 { rest = start }
  }

  is_doubled =
    rest.size > 3 and is_lower(rest[rest.size - 1]) and rest[rest.size - 1] == rest[rest.size - 2]
  if is_doubled { rest[..rest.size - 1] } else { rest }
}

const fillers: List<Text> = split(
  "a an and are at be can do does for how i if in is it its me my of on or s should t the to what when where why with you your"
)

// Whether a word says too little to search for, as most of "how do I calibrate it" does.
pub fn is_filler(word: Str) -> Bool { fillers.has(word) }
