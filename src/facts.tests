fn declared(declaration: Str) -> Fact {
  var catalog = Catalog.new(), input = syntax.scanner(declaration)
  while not syntax.is_finished(edit input) { catalog.read_declaration(edit input, :building) }
  catalog.facts[0]
}

fn value(kind: Str, text: Str) -> Int {
  var input = syntax.scanner(text)
  declared("x: {kind}").read_value(edit input)
}

test "each kind of value is read as a whole number" {
  expect value("number", "35") == 3500 and value("number", "0.5") == 50
  expect value("number", "1000000000000") == 100_000_000_000_000
  expect value("count", "3") == 3 and value("count", "0") == 0
  expect value("count", "1000000000000") == 1_000_000_000_000
  expect value("date", "9999-12-31") == syntax.last_day
  expect value("date", "0000-01-02") == 1
  expect value("yes or no", "yes") == 1
  expect value("one of house, shop", "shop") == 1
}

test "a value that doesn't fit its fact is refused, and never rounded" {
  expect value(
    "number",
    each("35.001", "-1", "1000000000000.01", "tall", "35ft", ""),
  ) fails scan.ParseError { .. }
  expect value("count", each("2.5", "-1", "1000000000001")) fails scan.ParseError { .. }
  expect value("date", "2023-02-29") fails scan.ParseError { .. }
  expect value("one of house, shop", "barn") fails scan.ParseError {
    message: "`x` must be one of house, shop",
    ..,
  }
}

test "a name or a choice that would be ambiguous is refused" {
  text = each("x: date x: count", "not: date", "a.b: date", "x: one of a, a", "x: one of unknown")
  expect declared(text) fails scan.ParseError { .. }
}

test "facts can share a start date, and be sized by an earlier measure" {
  expect declared("x: number since began y: count since began sized by x").since == 1
  text = each("x: number since x", "x: date y: number sized by x", "x: number sized by y")
  expect declared(text) fails scan.ParseError { .. }
}

test "a start date can't be an ordinary date, and a size can't be about the parcel" {
  expect declared("x: date y: number since x") fails scan.ParseError {
    message: "the name `x` is taken",
    ..,
  }

  var catalog = Catalog.new(), input = syntax.scanner("lot: number use: yes or no sized by lot")
  catalog.read_declaration(edit input, :parcel)
  expect catalog.read_declaration(edit input, :building) fails scan.ParseError {
    message: "a size has to be a number or a count, about the building",
    ..,
  }
}
