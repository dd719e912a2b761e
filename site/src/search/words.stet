// Cuts text into words. The manual and the query both go through here, so they always agree.
import unicode
import ../manual/section { Span }
import ./letters
import ./matching

// What the mark before a word makes of it: the "ve" of I've is an ending, and the C of °C a unit.
pub type Role = plain | ending | unit

// `text` is in lower case, and `span` is where the word was found.
pub data Word { text: Text, span: Span, role: Role } where text.size > 0 and span.start < span.end

// Whether the words lie in the text one after another.
pub spec fn lie_in(words: [Word], text: Str) -> Bool {
  (every word in words { word.span.fits(text) }) and every later in 0..words.size {
    every earlier in 0..later { words[earlier].span.end <= words[later].span.start }
  }
}

// What the words spell when they're run together.
pub spec fn letters_of(words: [Text]) -> [u8] { words.flat_map(word => word.bytes) }

pub fn run_together(words: [Text]) -> Text {
  claim result.bytes == letters_of(words)

  words.join("")
}

fn is_upper(byte: u8) -> Bool { byte is 'A'..='Z' }

fn is_lower(byte: u8) -> Bool { byte is 'a'..='z' }

pub fn is_in_word(byte: u8) -> Bool { is_upper(byte) or is_lower(byte) or byte.is_digit() }

// A capital starts a word in soilDry, and the last of several does in HTTPPort.
fn is_hump(text: Str, at: Size) -> Bool {
  if at == 0 or not is_upper(text[at]) { return false }
  not is_upper(text[at - 1]) or (at + 1 < text.size and is_lower(text[at + 1]))
}

fn role_of(word: Str, before: Str) -> Role {
  claim never panics

  if word.size > 2 { return :plain }
  var rest = before
  match rest.next_back() {
    some('°') if word.size == 1 and is_lower(word[0]) => :unit
    some('\'' | '’')
      if word is "ve" | "ll" | "re" | "d" | "m"
        and rest.next_back() is some(last)
        and unicode.is_letter(last) => :ending
    else => :plain
  }
}

pub fn find_words(text: Str) -> List<Word> {
  claim never panics
  claim terminates
  claim letters.are_words_of(result, text)

  var found = List<Word>(), start = 0
  for at in 0..text.size + 1 {
    invariant start <= at and (at <= text.size or start == at)
    invariant every inner in start..at { is_in_word(text[inner]) }
    invariant lie_in(found, text) and letters.cover(found, text, start)
    invariant every word in found { word.span.end <= start and letters.is_read_from(word, text) }

    is_gap = at == text.size or not is_in_word(text[at])
    if not is_gap and not is_hump(text, at) { continue }

    if start < at {
      word = text[start..at].lower_ascii()
      found.push(Word {
        text: word,
        span: Span { start, end: at },
        role: role_of(word, text[..start]),
      })
    }

    start = if is_gap { at + 1 } else { at }
  }

  found
}

pub fn split(text: Str) -> List<Text> {
  claim letters_of(result) == letters.letters_in(text)

  found = find_words(text)
  proof letters.words_spell(found, text, 0, found.size, 0, text.size)
  found.map(word => word.text)
}

// What's left of a name if case and separators don't count.
pub fn spell(name: Str) -> Text {
  claim result.bytes == letters.letters_in(name)

  run_together(split(name))
}

// Whether `next` follows with nothing between them, or with just a hyphen between two letters.
pub fn Word.runs_into(self, next: Word, text: Str) -> Bool {
  proved require @span.fits(text) and next.span.fits(text) and @span.end <= next.span.start
  claim never panics
  claim if result {
    every at in @span.end..next.span.start { text[at] == '-' }
  }

  gap = text[@span.end..next.span.start]
  gap == "" or (gap == "-" and not text[@span.end - 1].is_digit() and not next.text[0].is_digit())
}

pub fn join(parts: [Word]) -> Word {
  claim result.text.bytes == letters_of(parts.map(part => part.text))

  Word {
    text: run_together(parts.map(part => part.text)),
    span: Span { start: parts[0].span.start, end: parts[parts.size - 1].span.end },
    role: if parts.size == 1 { parts[0].role } else { :plain },
  }
}

// A word with hyphens between its letters. For Wi-Fi, `text` is "wifi".
pub data Hyphenated { text: Text, parts: List<Word> }

pub fn find_hyphenated(text: Str) -> List<Hyphenated> {
  claim never panics
  claim every word in result {
    not word.parts.is_empty() and every part in word.parts { part.span.fits(text) }
  }

  claim every word in result { letters.is_part_of(word.text, text) }

  if not text.has('-') { return [] }

  all = find_words(text)
  var found = List<Hyphenated>(), start = 0
  for end in 1..=all.size {
    if end < all.size and all[end - 1].runs_into(all[end], text) { continue }

    whole = join(all[start..end])
    if text[whole.span.start..whole.span.end].has('-') {
      proof letters.words_spell(all, text, 0, all.size, 0, text.size)
      proof letters.run_is_part(all.map(word => word.text), text, start, end, whole.text)
      found.push(Hyphenated { text: whole.text, parts: all[start..end] })
    }

    start = end
  }

  found
}

pub fn whole_words_of(name: Str) -> List<Text> {
  claim every word in result { letters.is_part_of(word, name) }
  claim every word: Text { result.has(word) == matching.has_word(name, word) }

  parts = split(name)
  proof letters.beginnings_are_parts(parts, name)
  parts + find_hyphenated(name).map(word => word.text)
}

// Drops common English endings, so that "calibrate" and "calibrating" meet. A stem is only ever
// compared with another, so it needn't be a word.
pub fn stem(word: Str) -> Text {
  claim never panics

  for ending in ["ies", "ied"] {
    if word.size > 4 and word.strip_suffix(ending) is some(start) { return "{start}y" }
  }

  var rest = word
  if word.size > 3 and word.strip_suffix("s") is some(start) { rest = start }
  for ending in ["ing", "ed", "e"] {
    start = rest.strip_suffix(ending) else continue
    if needs_silent_e(start) { return "{start}e" }
    if start.size >= 3 and start.bytes.find_in(vowels) is not none { rest = start }
  }

  is_doubled =
    rest.size > 3 and is_lower(rest[rest.size - 1]) and rest[rest.size - 1] == rest[rest.size - 2]
  if is_doubled { rest[..rest.size - 1] } else { rest }
}

const vowels = ascii_set("aeiouy")

// These are doubled before an ending, unless the word has a silent e. That leaves out s, for gases.
const doubling = ascii_set("bcdfgklmnprtvz")

// Whether what's before an ending is a short word without its e. "Noting" is from note, and not
// from not.
fn needs_silent_e(start: Str) -> Bool {
  vowel = start.bytes.find_in(vowels) else return false
  vowel + 2 == start.size and (doubling.has(start[vowel + 1]) or start == "us")
}

const fillers: List<Text> = split(
  "a an and are at be can do does for how i if in is it its me my of on or s should t the to what when where why with you your"
)

// Whether a word says too little to search for, as most of "how do I calibrate it" does.
pub fn is_filler(word: Str) -> Bool { fillers.has(word) }

// Such a word is only searched for if there's nothing else.
pub fn Word.is_ignored(self) -> Bool { @role == :ending or is_filler(@text) }
