test "a heading is alone on its line, but for spaces and a comment" {
  for (text, bed) in [
    ("[cucumbers]", "cucumbers"),
    ("\t[ cucumbers ]  # north side", "cucumbers"),
    ("\u{feff}[cucumbers]\u{a0}", "cucumbers"),
    ("[cold-frame #2]\r", "cold-frame #2"),
    ("[\"Süße Erbsen\"]", "\"Süße Erbsen\""),
  ] {
    expect heading_of(text) == bed
  }
}

test "a shell's test isn't a heading" {
  text = each(
    "[ -f sprig.ini ]",
    "[ ! -d /card ]",
    "[ \"$1\" ]",
    "[ a = b ]",
    "[[ ok ]]",
    "[ ok ] && echo",
    "[]",
    "# [cucumbers]",
  )

  expect heading_of(text) is none
}

test "an assignment is spaced only if it has a value, and a space on each side of its =" {
  for (text, is_spaced) in [
    ("  a.b\t=  1", true),
    ("a.b=1", false),
    ("a.b =1", false),
    ("a.b= 1", false),
    ("a.b == 1", false),
    ("a.b = ", false),
  ] {
    expect assignment_of(text) == Assignment { name: "a.b", is_spaced }
  }

  expect assignment_of(each("", " = 1", "echo a = 1", "# a = 1", "a")) is none
}
