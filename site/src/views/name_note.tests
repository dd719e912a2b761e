import ../manual/feature { named, removed }

test "a feature that comes back isn't just said to be removed" {
  history = [named(:v1, "fan"), removed(:v2, ""), named(:v4, "blower")]
  note = Note(Feature { id: "fan", kind: :setting, history }, "blower", each(:v2, :v3))
  expect detail(note) == "is its name in 4.0–6.0. It was removed after 1.0, and is back in 4.0."
}
