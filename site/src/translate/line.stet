// Translates one line, as far as that can be done without looking at the others.
import ../manual/feature { Feature }
import ../manual/release { Release }
import ../manual/section { Span }
import ../search/highlight { Piece, Style }
import ../search/note { Note }
import ./faithful
import ./forms
import ./meaning { Job, Rename }
import ./spotting { Spot }

pub type Change = renamed(Rename) | converted(rename: Rename, old_time: Int, new_time: Int)

pub fn Change.rename(self) -> Rename {
  match self {
    :renamed(rename) | :converted(rename, _, _) => rename
  }
}

// Puts `text` in place of a stretch of the line. `change` is what the report says of that.
pub data Edit { span: Span, text: Text, change: Change } where not text.has('\n')

// Why a line can't be translated safely.
pub type Hold =
  | missing(Note)
  | unsettled(name: Text)
  | other_form(Rename)
  | not_whole(rename: Rename, seconds: Int)
  | redefined(Rename)
  | heading(beds_since: Release)
  | under_heading(number: Int, settings: List<Feature>)
  | joined(number: Int)
  | guarded(number: Int)

// Why a line that isn't held should still be looked at. A setting is also set on the line `other`,
// and on `more` besides. `name` has two meanings, and its last `word` is on the line without it.
pub type Flag =
  | set_twice(setting: Feature, other: Int, more: Int)
  | unknown(name: Text)
  | stray_word(word: Text, name: Text, is_in_comment: Bool)

// `text` is the line as it was typed. Its edits aren't made if it's held, and it has no spots in
// its end comment.
pub data Line {
  key number: Int,
  text: Text,
  spots: List<Spot> = [],
  edits: List<Edit> = [],
  holds: List<Hold> = [],
  flags: List<Flag> = [],
} where not text.has('\n') and are_in_order(edits, text.size)

fn are_in_order(edits: [Edit], size: Size) -> Bool {
  claim result == faithful.are_in_order(edits, size)

  var done = 0
  for at, one in edits {
    invariant done == faithful.end_of(edits[..at]) and faithful.are_in_order(edits[..at], size)

    if not (done <= one.span.start <= one.span.end <= size) { return false }
    done = one.span.end
  }

  true
}

// `names` are the job's, which are listed just once for all of its lines.
pub fn translate_line(number: Int, text: Str, job: Job, names: [Text]) -> Line {
  claim result.number == number and result.text == text and faithful.is_faithful(result, job, names)

  if forms.is_comment(text) { return Line { number, text } }

  code = forms.code_of(text)
  spots = spotting.find_names(code, names)
  var edits = List<Edit>(), holds = List<Hold>()
  for at, spot in spots {
    invariant not holds.is_empty()
      or every done in spots[..at] { faithful.is_carried_over(done, edits, code, job) }
    invariant every made in edits {
      any one in spots {
        faithful.renames(made, one, code, job) or faithful.converts(made, one, code, job)
      }
    }

    match verdict_on(spot, spots[0], code, job) {
      :edits(more) => edits.append(more)
      :hold(reason) => if not holds.has(reason) { holds.push(reason) }
    }
  }

  Line { number, text, spots, edits, holds }
}

type Verdict = edits(List<Edit>) | hold(Hold)

// `first` is the line's first name, which is the one that it may be setting.
fn verdict_on(spot: Spot, first: Spot, text: Str, job: Job) -> Verdict {
  claim if result is :edits(edits) {
    faithful.is_carried_over(spot, edits, text, job) and every made in edits {
      faithful.renames(made, spot, text, job) or faithful.converts(made, spot, text, job)
    }
  }

  match job.meaning_of(spot.name) {
    :unsettled => :hold(:unsettled(spot.name))
    :missing(feature) => :hold(:missing(Note(feature, spot.name, job.release)))
    :present(rename) if rename.new_name() == spot.name => :edits([])
    :present(rename) if rename.keeps_unit() =>
      :edits([respell(spot, text, rename, :renamed(rename))])
    :present(rename) if rename.converts_time() => verdict_on_time(spot, first, text, rename)
    :present(rename) => :hold(:redefined(rename))
  }
}

// A # that touches the time starts no end comment. What follows it may name the setting again, so
// long as it doesn't give it another.
fn verdict_on_time(spot: Spot, first: Spot, text: Str, rename: Rename) -> Verdict {
  is_set = spot == first
  is_mention = forms.value_after(text, spot.span.end) is none
    and rename.feature.history.any(
      naming => naming.name == first.name and naming.unit == rename.from.unit
    )
  if not is_set and not is_mention { return :hold(:other_form(rename)) }

  time = forms.number_set_by(text, first.span) else return :hold(:other_form(rename))
  new_time = rename.convert(time.value) else return :hold(:not_whole(rename, time.value))
  change = Change.converted(rename, time.value, new_time)
  name = respell(spot, text, rename, change)
  if is_set {
    :edits([name, Edit { span: time.span, text: "{new_time}", change }])
  } else {
    :edits([name])
  }
}

fn respell(spot: Spot, text: Str, rename: Rename, change: Change) -> Edit {
  written = text[spot.span.start..spot.span.end]
  Edit { span: spot.span, text: spotting.spaced_like(written, rename.new_name()), change }
}

pub fn Line.is_held(self) -> Bool { not @holds.is_empty() }

pub fn Line.is_changed(self) -> Bool { not @is_held() and not @edits.is_empty() }

pub fn Line.is_flagged(self) -> Bool { not @flags.is_empty() }

fn piece(text: Str, is_new: Bool) -> Piece {
  Piece { text, style: Style { is_match: is_new, is_code: false } }
}

// The line as it comes out, with what's new in it highlighted.
pub fn Line.pieces(self) -> List<Piece> {
  claim highlight.text_of(result) == faithful.output_of(self)
  claim every one in result { not one.text.has('\n') }

  if @is_held() { return [piece("# ", true), piece(@text, false)] }

  var pieces = List<Piece>(), done = 0
  for at, one in @edits {
    invariant done == faithful.end_of(@edits[..at])
    invariant highlight.text_of(pieces) == faithful.edited(@text.bytes, @edits[..at])

    pieces.push(piece(@text[done..one.span.start], false))
    pieces.push(piece(one.text, true))
    done = one.span.end
  }

  pieces.push(piece(@text[done..], false))
  pieces
}

pub fn Line.output(self) -> Text {
  claim result.bytes == faithful.output_of(self) and not result.has('\n')

  var output = ""
  for one in @pieces() { output.add(one.text) }

  output
}
