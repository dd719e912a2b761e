// An apostrophe or a degree sign cuts off a stray letter or two, as in I've and °C. Each is typed
// at a manual that has a word, a name and a title for it to begin.
import ../manual/feature { Feature, named }
import ./helpers { hits_of, ids_of, index_of, marks_of }
import ./index { Index }
import ./search { search }

fn manual_around(stray: Str, title: Str = "Oak") -> Index {
  history = [named(:v1, "hazel_{stray}xyz"), named(:v2, "walnut")]
  lines = [
    "# {title}", "## titled: Yew",
    "# Zinc {stray}xyz", "## begun: Birch {stray}xyz", "## whole: Birch {stray}",
    "# Yew", "## other: Birch", `## named: Set {tree}`,
  ]
  index_of(lines, [Feature { id: "tree", kind: :setting, history }])
}

test "an ending after a letter and an apostrophe changes no search" {
  ending = each("ve", "ll", "re", "d", "m")
  mark = each("'", "’")
  index = manual_around(ending, title: "Oak{mark}{ending}")
  expect ids_of(search(index, "oak", :v2)) == ["titled"]
  for word in ["birch", "BIRCH", "haz", "oak", "zinc", "birché"] {
    for typed in [ending, ending.upper_ascii()] {
      expect search(index, "{word}{mark}{typed}", :v2) == search(index, word, :v2)
    }
  }
}

test "the same letters anywhere else match what they begin" {
  ending = each("ve", "ll", "re", "d", "m")
  index = manual_around(ending)
  for text in ["birch {ending}", "birch '{ending}", "birch 5’{ending}", "birch'{ending}x"] {
    found = ids_of(search(index, text, :v2))
    expect (text, found.has("begun"), found.has("other")) == (text, true, false)
  }
}

test "a lone letter after a degree sign matches only itself, in a section, a title or a name" {
  letter = each("c", "f", "k")
  index = manual_around(letter)
  for typed in ["°{letter}", "20 °{letter.upper_ascii()}."] {
    results = search(index, typed, :v2)
    expect ids_of(results) == ["whole"] and hits_of(results).flat_map(marks_of) == [letter]
    expect ids_of(search(index, "zinc {typed}", :v2)) == ["whole"]
  }

  expect search(index, "haz °{letter}", :v2).notes.is_empty()
  expect search(index, "haz {letter}", :v2).notes.size == 1
  expect ids_of(search(index, each("° {letter}", "°{letter}x"), :v2)).has("begun")
}

test "such a letter can still be a whole word of a name" {
  history = [named(:v1, "maxTempC"), named(:v2, "ceiling")]
  index = index_of([`## top: Set {top}`], [Feature { id: "top", kind: :setting, history }])
  results = search(index, each("tem °C", "max temp °C"), :v2)
  expect ids_of(results) == ["top"] and not results.is_partial()
}
