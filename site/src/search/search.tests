// Which sections plain words find.
import ./helpers { ids_of, index_of, outline, outline_in_sprig, sprig_index }

test "a section needs every word, unless none has them all" {
  lines = ["# A", "## both: X", "Fan and vent.", "## one: X", "Vent only."]
  expect outline(search(index_of(lines), "how do I vent the fan?", :v1)) == ["A: both"]
  expect not search(index_of(lines), "vent fan", :v1).is_partial()
  expect outline(search(index_of(lines), "vent fan zebra", :v1)) == ["A: both"]
  expect search(index_of(lines), "vent fan zebra", :v1).is_partial()
}

test "a query with no words, or with unknown ones, finds nothing" {
  results = search(sprig_index, each("", " ", "?!", "温室", "zebra", "zebra yak"), :v3)
  expect results.chapters.is_empty() and not results.is_partial()
}

test "a word finds its forms, even where an ending changes its spelling" {
  for (text, id) in [("use phone app", "phone-app"), ("try webhook", "webhooks")] {
    results = search(sprig_index, text, :v5)
    expect (ids_of(results), results.is_partial()) == ([id], false)
  }
}

test "a word doesn't find another that only differs by a silent e" {
  expect outline_in_sprig("notes", :v3) == ["Records and backups: journal"]
  expect outline_in_sprig("fill", :v3) == ["Troubleshooting: stays-dry"]
}

test "a section is found only from when it's added until it's removed" {
  expect outline_in_sprig("webhook", :v3) == []
  expect outline_in_sprig("webhook", :v4) == ["Alerts: webhooks"]
  expect outline_in_sprig("moon", :v3) == ["Light and seasons: moon"]
  expect outline_in_sprig("moon", :v4) == []
}

test "a sentence that a later release adds doesn't match in an earlier one" {
  expect outline_in_sprig("forecast", :v5) == []
  expect outline_in_sprig("forecast", :v6) == ["Watering: rain"]
}
