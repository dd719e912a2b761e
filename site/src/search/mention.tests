import ../sprig/names { features }

fn describe(mentions: [Mention]) -> List<Text> {
  mentions.map(mention => "{mention.feature.id}: {mention.name()}")
}

fn whole(query: Str) -> List<Text> { describe(find_whole(words.split(query), features)) }

fn partial(query: Str) -> List<Text> { describe(find_partial(words.find_words(query), features)) }

test "a name is recognized however it's capitalized or separated" {
  query =
    each("soilDryLevel", "SOIL_DRY_LEVEL", "soildrylevel", " soil dry level ", "soil drylevel")
  expect whole(query) == ["dry: soilDryLevel"]
}

test "a name can be typed as more words than it has" {
  expect whole(each("AutoPilot", "turn on auto pilot", "aUtOpIlOt")) == ["away: Autopilot"]
}

test "a name is recognized among other words, and covers only its own" {
  mentions = find_whole(words.split("raise ventTemp today"), features)
  expect describe(mentions) == ["vent: ventTemp"]
  expect [0, 1, 2, 3].filter(position => mentions[0].covers(position)) == [1, 2]
}

test "a name that two features have had finds both" {
  expect whole("sprig reset") == ["restart: sprig reset", "erase: sprig reset"]
}

test "a name's words have to be complete, together and in order" {
  expect whole(each("", "dry", "level dry", "dry soil level", "dryLevels")) == []
}

test "a part of a name can be looked for too" {
  expect partial(each("holiday", "holi", "on holiday")) == ["away: Holiday mode"]
  expect partial(each("soilDryLev", "soildr")) == ["dry: soilDryLevel"]
  expect partial("setpoint") == ["vent: vent_setpoint", "heat: heating_setpoint"]
  expect partial(each("", "ho", "holiday slugs")) == []
}

test "three letters are enough to be a part of a name" {
  expect partial("hol") == ["away: Holiday mode"]
}
