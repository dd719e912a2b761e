import ../manual/feature { named, removed }

fn standings_of(typed: Str) -> List<Standing> {
  fan = Feature {
    id: "fan",
    kind: :setting,
    history: [named(:v2, "fan"), named(:v3, "blower"), named(:v5, "fan"), removed(:v6, "")],
  }

  Release.all.map(release => Note(fan, typed, release).standing)
}

test "a name is absent, future, current, old and then gone" {
  expect standings_of("blower") == [
    :absent(:not_yet(:v2)), :future_name("fan"), :current, :current, :old_name("fan"),
    :absent(:removed(:v5)),
  ]
}

test "a name that comes back counts as old in between" {
  expect standings_of("fan")[1..5] == [:current, :old_name("blower"), :old_name("blower"), :current]
}

test "a feature that comes back was last seen just before each gap" {
  history = [named(:v1, "fan"), removed(:v2, ""), named(:v4, "blower"), removed(:v6, "")]
  fan = Feature { id: "fan", kind: :setting, history }
  gap = Standing.absent(:comes_back(:v1, :v4))
  expect Release.all.map(release => Note(fan, "blower", release).standing)
    == [:future_name("fan"), gap, gap, :current, :current, :absent(:removed(:v5))]
}
