// Translates a settings file or a script to the picked release.
import ./context
import ./faithful
import ./flags
import ./line { Line }
import ./meaning { Job }

pub const most_characters = 100_000

// A text that ends in a line break has an empty last line.
pub data Translation { lines: List<Line> } where not lines.is_empty()

// Returns none if the text is too long.
pub fn translate(text: Str, job: Job) -> Translation? {
  claim (result is none) == (text.char_count() > 100_000)
  claim if result is some(Translation { lines }) {
    lines.size == text.bytes.parts('\n').size and every at, one in lines {
      one.number == at + 1
        and one.text.bytes == text.bytes.parts('\n')[at]
        and faithful.is_faithful(one, job, job.names())
    }
  }

  claim if result is some(Translation { lines }) {
    faithful.are_held_together(lines, lines.size) and faithful.keep_beds_apart(lines, job)
  }

  claim if result is some(Translation { lines }) { faithful.stop_at_guards(lines) }

  if text.char_count() > most_characters { return none }

  names = job.names()
  parts = text.split('\n').list()
  var lines = List.filled_by(parts.size, at => line.translate_line(at + 1, parts[at], job, names))
  context.add_holds(edit lines, job)
  flags.add_to(edit lines, job)
  Translation { lines }
}

pub fn Translation.output(self) -> Text {
  claim result.bytes.parts('\n').size == @lines.size
  claim every at, one in @lines { result.bytes.parts('\n')[at] == faithful.output_of(one) }

  var output = @lines[0].output()
  for at in 1..@lines.size {
    invariant output.bytes.parts('\n').size == at
    invariant every done in 0..at {
      output.bytes.parts('\n')[done] == faithful.output_of(@lines[done])
    }

    output.add("\n{@lines[at].output()}")
  }

  output
}
