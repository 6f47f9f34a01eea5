test "words, quotations and dates are read across lines and comments" {
  var input = scanner("\u{feff}R-1, # the first\n C2 \" §4.2 \" as\nof 2000-02-29")
  expect words(edit input, "a name").map(each => each.text) == ["R-1", "C2"]
  expect wording_since(input, 0) == "R-1, C2"
  expect quoted(edit input, "a citation").text == "§4.2"
  need(edit input, "as of")
  expect "{date(edit input)}" == "2000-02-29" and is_finished(edit input)
}

test "a quotation has to say something, and close on its line" {
  var input = scanner(each("\"\"", "\"a\nb\"", "\"a\u{1b}b\"", "a"))
  expect quoted(edit input, "a citation") fails scan.ParseError { line: 1, .. }
}

test "days cover the whole calendar" {
  expect time.Date.of(0, 1, 1).map(first => day_of(first)) == 0
  expect time.Date.of(9999, 12, 31).map(last => day_of(last)) == last_day
}
