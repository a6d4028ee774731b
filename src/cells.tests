test "a Writer keeps a name's own apostrophe, and never takes a line break for one" {
  var out = Writer(["name", "note"])
  out.write_row(["'50s Diner", "\u{2028}a\nb"])
  expect csv.rows(out.take_text(), ',') == [["name", "note"], ["'50s Diner", " a b"]]
}
