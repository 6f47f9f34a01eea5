fn catalog() -> Catalog {
  var made = Catalog.new()
  _ = made.add(facts.Fact { name: "lot", scope: :parcel, kind: :number })
  _ = made.add(facts.Fact { name: "area", scope: :building, kind: :number })
  _ = made.add(facts.Fact { name: "use", scope: :building, kind: :choice(["house", "shop"]) })
  _ = made.add(facts.Fact { name: "units", scope: :building, kind: :count })
  _ = made.add(facts.Fact { name: "wells", scope: :parcel, kind: :count })
  made
}

fn limit(text: Str) -> Limit {
  var input = syntax.scanner(text)
  read_test(edit input, catalog()).limit
}

fn condition(text: Str) -> Condition {
  var input = syntax.scanner(text)
  read_condition(edit input, catalog())
}

test "each form of limit is read" {
  expect limit("area >= 2.5") == :at_least(Amount { value: 250 })
  expect limit("area<=40% of lot") == :at_most(Amount { value: 4000, percent_of: 0 })
  expect limit("area <= 0% of lot") == :at_most(Amount { value: 0, percent_of: 0 })
  expect limit("use is shop, house") == :one_of([1, 0])
  expect limit("use is not shop") == :none_of([1])
  expect limit("use is not shop, house") == :none_of([1, 0])
}

test "a limit that doesn't suit its fact is refused" {
  text = each("area < 3", "area is 3", "use <= shop", "size <= 3", "lot <= 5% of area")
  expect limit(text) fails scan.ParseError { .. }
  expect limit(each("area <= 5% of use", "lot <= 5% of lot")) fails scan.ParseError { .. }

  // A count isn't held in hundredths, so a percentage would be wrong by a factor of 100.
  expect limit(each("units <= 5% of lot", "area <= 5% of wells")) fails scan.ParseError {
    message: "a percentage compares two facts that are numbers",
    ..,
  }
}

test "`and` binds tighter than `or`" {
  shop = Condition.test(Test { fact: 2, limit: :one_of([1]) })
  large = Condition.test(Test { fact: 0, limit: :at_least(Amount { value: 900 }) })
  expect condition("use is shop or lot < 9 and not use is shop")
    == :any_of([:all_of([shop]), :all_of([:opposite(large), :opposite(shop)])])
}

test "endless nesting is refused" {
  expect condition("(".repeat(100_000)) fails scan.ParseError {
    message: "this condition is nested too deeply",
    ..,
  }
}
