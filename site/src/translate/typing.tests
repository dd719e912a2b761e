// Each text that Ctrl+Z gives in turn, with | at the caret.
fn steps_back_from(texts: [Str]) -> List<Text> {
  var typing = Typing(texts[0]), seen = List<Text>()
  for text in texts[1..] { typing.add(text) }
  while typing.step(:back) is some(caret) {
    seen.push("{typing.text[..caret]}|{typing.text[caret..]}")
  }

  seen
}

test "a run of keys is one step, and anything else is a step of its own" {
  expect steps_back_from(["[]", "[a]", "[aé]", "[aé🌱]"]) == ["[|]"]
  expect steps_back_from(["", "a", "ab", "xab", "xab cd", "xab cde"])
    == ["xab cd|", "xab|", "|ab", "|"]
  expect steps_back_from(["é1", "è1", "è1", "1"]) == ["è|1", "é|1"]
}

type Act = put(Text) | key(Char) | step(Direction)

test "a step only gives a text that the box has had, and its opposite takes it back" (
  first: Text,
  acts: List<Act>,
) {
  var typing = Typing(first), had = [first].list()
  for act in acts {
    before = copy typing.text
    match act {
      :put(text) => had.push(text)
      :key(char) => had.push("{before}{char}")
      :step(direction) => {
        if typing.step(direction) is none { continue }
        expect had.has(typing.text) and typing.text != before
        var undone = copy typing
        _ = undone.step(if direction == :back { :forward } else { :back })
        expect undone.text == before
        continue
      }
    }

    typing.add(had[had.size - 1])
    expect typing.text == had[had.size - 1]
  }

  while typing.step(:back) is not none {}
  expect typing.text == first
}
