// Each text that Ctrl+Z gives in turn, with | at the caret.
fn steps_back_from(texts: [Str]) -> List<Text> {
  var typing = Typing(texts[0]), seen = List<Text>()
  for text in texts[1..] { typing.add(text) }
  var box: Text = texts[texts.size - 1]
  while typing.step(:back, edit box) is some(caret) { seen.push("{box[..caret]}|{box[caret..]}") }

  seen
}

test "a run of keys is one step, and anything else is a step of its own" {
  expect steps_back_from(["[]", "[a]", "[aé]", "[aé🌱]"]) == ["[|]"]
  expect steps_back_from(["", "a", "ab", "xab", "xab cd", "xab cde"])
    == ["xab cd|", "xab|", "|ab", "|"]
  expect steps_back_from(["é1", "è1", "è1", "1"]) == ["è|1", "é|1"]
}

type Act = put(Text) | key(Char) | step(Direction)

test "a step only gives a text that the box has had, and its opposite takes it back" (
  first: Text,
  acts: List<Act>,
) {
  var typing = Typing(first), box = first, had = [first].list()
  for act in acts {
    before = copy box
    match act {
      :put(text) => had.push(text)
      :key(char) => had.push("{before}{char}")
      :step(direction) => {
        if typing.step(direction, edit box) is none { continue }
        expect had.has(box) and box != before
        var undoing = copy typing, undone = copy box
        _ = undoing.step(if direction == :back { :forward } else { :back }, edit undone)
        expect undone == before
        continue
      }
    }

    box = copy had[had.size - 1]
    typing.add(box)
    expect typing.latest == box
  }

  while typing.step(:back, edit box) is not none {}
  expect box == first
}
