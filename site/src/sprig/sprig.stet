// The manual of Sprig, a made-up greenhouse controller.
import ../manual/manual { Manual }
import ../manual/source
import ./names

const text: Str = embed "manual.txt"

// This is read when the page is built, so a mistake in the source stops the build.
pub const handbook: Manual = read_manual()

fn read_manual() -> Manual {
  source.parse(text, names.features) catch error { panic("manual.txt has a mistake: {error}") }
}
