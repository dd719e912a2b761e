import ./helpers { job_in }

const names: List<Text> = job_in(:v1).names()

fn found_in(line: Str) -> List<Text> {
  find_names(line, names).map(spot => line[spot.span.start..spot.span.end])
}

test "names are found from left to right, whatever marks are around them" {
  expect found_in("sprig save a && ./sprig reset; cp /card/sprig.ini .")
    == ["sprig save", "sprig reset", "sprig.ini"]
  expect found_in(each("dryLevel", "“dryLevel”", ".dryLevel.", "a..dryLevel..b", "🌱dryLevel=3"))
    == ["dryLevel"]
  expect found_in("sprig sprig upgrade --pretend") == ["--pretend"]
}

test "a name has to be spelled exactly" {
  expect found_in(each("", "drylevel", "dry_level", "Sprig reset", "sprigreset", "sprig", "sprig "))
    == []
}

test "a name doesn't count if a letter, digit, _ or - touches it, or a dot joins it to one" {
  (mark, dot) = (each("a", "Z", "7", "_", "-", "é", "温", "\u{301}"), each("", "."))
  for name in ["dryLevel", "sprig reset", "sprig.ini", "--dry-run"] {
    expect found_in("{mark}{dot}{name}") == [] and found_in("{name}{dot}{mark}") == []
  }
}

test "any spaces or tabs part a command's words, and its new name keeps them" {
  gap = each(" ", "   ", "\t", " \t ")
  expect find_names("sprig{gap}wipe", names).map(spot => spot.name) == ["sprig wipe"]
  expect spaced_like("sprig{gap}wipe", "sprig reset") == "sprig{gap}reset"
  expect spaced_like("dryLevel", "soilDryLevel") == "soilDryLevel"
}

test "each of Sprig's names is one word or two, and is found as itself" {
  for name in names {
    expect name.count(" ") <= 1 and find_names(name, names).map(spot => spot.name) == [name]
  }
}
