import ./helpers { job_in, translation_of }

fn try_in(release: Release, text: Str, written_for: Release? = none) -> Acceptance? {
  job = job_in(release, written_for)
  accept(translation_of(text, job), job, false)
}

fn accept_in(release: Release, text: Str, written_for: Release? = none) -> Acceptance {
  try_in(release, text, written_for) else panic("It would be too long.")
}

test "changed lines are accepted, and every other stays as it was typed" {
  rest = "\r\n\n# dryLevel\n venttemp = 24\nlampHours = 4 # ventTemp\n"
  expect accept_in(:v6, "pumpMinutes = 10{rest}").draft.text == "watering.longest_run = 600{rest}"
}

test "a line that's only held by its neighbors isn't accepted" {
  held = "sprig backup june.sprig && \\\n  sprig upgrade --dry-run\n[a]\nsoilDryLevel = 1"
  expect accept_in(:v1, "sprig backup may.sprig\n{held}").draft.text
    == "sprig save may.sprig\n{held}"
}

test "the limit is on the box's characters, which don't include a held line's #" {
  mark = each("a", "🌱")
  start = "dryLevel\nlampHours "
  expect try_in(:v6, start + mark.repeat(99_969))?.draft.text.char_count() == 100_000
  expect try_in(:v6, start + mark.repeat(99_970)) is none
}

test "Written for moves to the picked release if a new sprig reset needs it to" {
  expect accept_in(:v3, "sprig restart\nsprig reset", :v5).draft
    == Draft { text: "sprig reset\nsprig wipe", written_for: :v3, is_moved: true }
  expect accept_in(:v6, "sprig wipe\n# sprig reset\nlampHours", each(none, :v2, :v4)).draft
    == Draft { text: "sprig reset\n# sprig reset\nlampHours", written_for: :v6, is_moved: true }
}

test "otherwise it stays" {
  expect accept_in(:v6, "sprig reset", :v2).draft
    == Draft { text: "sprig restart", written_for: :v2 }
  expect accept_in(:v6, "sprig wipe\nsprig reset lampHours", :v5).draft
    == Draft { text: "sprig reset\nsprig reset lampHours", written_for: :v5 }
  expect accept_in(:v6, "logDays\nsprig reset").draft
    == Draft { text: "history_retention\nsprig reset", written_for: none }
}

test "a line waits if its new sprig reset would be confused with a held one" {
  written_for: Release? = each(none, :v2, :v4)
  rest = "sprig wipe logDays\nsprig reset lampHours"
  expect accept_in(:v6, "logDays\n{rest}", written_for) == Acceptance {
    draft: Draft { text: "history_retention\n{rest}", written_for },
    name_at_stake: "sprig reset",
    left: [2],
  }
}
