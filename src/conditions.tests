fn catalog() -> Catalog {
  var made = Catalog.new()
  _ = made.add(facts.Fact { name: "lot", scope: :parcel, kind: :number })
  _ = made.add(facts.Fact { name: "area", scope: :building, kind: :number })
  _ = made.add(facts.Fact { name: "use", scope: :building, kind: :choice(["house", "shop"]) })
  _ = made.add(facts.Fact { name: "units", scope: :building, kind: :count })
  _ = made.add(facts.Fact { name: "wells", scope: :parcel, kind: :count })
  _ = made.add(facts.Fact { name: "platted", scope: :parcel, kind: :date })
  made
}

fn limit(text: Str) -> Limit {
  var input = syntax.scanner(text)
  read_test(edit input, catalog()).limit
}

fn condition(text: Str) -> Condition {
  var input = syntax.scanner(text)
  read_condition(edit input, catalog())
}

test "each form of limit is read" {
  expect limit("area >= 2.5") == :at_least(Amount { value: 250 })
  expect limit("area<=40% of lot") == :at_most(Amount { value: 2, per: 5, rate_of: 0 })
  expect limit("area <= 0% of lot") == :at_most(Amount { value: 0, rate_of: 0 })
  expect limit("use is shop, house") == :one_of([1, 0])
  expect limit("use is not shop") == :none_of([1])
  expect limit("use is not shop, house") == :none_of([1, 0])
}

test "a limit that doesn't suit its fact is refused" {
  text = each("area < 3", "area is 3", "use <= shop", "size <= 3")
  expect limit(text) fails scan.ParseError { .. }
  expect limit(each("area <= 5% of use", "lot <= 5% of lot")) fails scan.ParseError { .. }
}

test "a rate is held in the units of its two facts" {
  expect limit("area >= 3000 per wells") == :at_least(Amount { value: 300_000, rate_of: 4 })
  expect limit("units >= 1.5 per wells") == :at_least(Amount { value: 3, per: 2, rate_of: 4 })
  expect limit("units <= 1 per 300 lot") == :at_most(Amount { value: 1, per: 30_000, rate_of: 0 })
  expect limit("units <= 5% of lot") == :at_most(Amount { value: 1, per: 2000, rate_of: 0 })
  expect limit("area <= 5% of wells") == :at_most(Amount { value: 5, rate_of: 4 })
  expect limit("lot <= 5% of area") == :at_most(Amount { value: 1, per: 20, rate_of: 1 })
}

test "a rate is the same however it's written" {
  rate = each("3 per 2 wells", "150% of wells", "0.03 per 0.02 wells", "1.5 per 1 wells")
  expect limit("units >= {rate}") == limit("units >= 1.5 per wells")
}

test "a rate that makes no sense is refused" {
  wrong_kind = "a rate compares two facts that are numbers or counts"
  not_a_number = "this must be a number from 0 to 1000000000000, with at most two decimal places"
  (text, why) = each(
    ("area >= 1 per 0 lot", "a rate can't be per 0"),
    ("area >= 0 per 0.00 lot", "a rate can't be per 0"),
    ("area >= 1 per area", "a fact can't be the base of its own rate"),
    ("area >= 1 per use", wrong_kind),
    ("area >= 1 per platted", wrong_kind),
    ("platted >= 1 per lot", wrong_kind),
    ("platted >= 1990-01-01 per lot", wrong_kind),
    ("area >= 1.005 per lot", not_a_number),
    ("area >= 1 per 0.005 lot", not_a_number),
    ("area >= 1 per -2 lot", not_a_number),
    ("area >= 1 per 1000000000000.01 lot", not_a_number),
    ("area >= 1 per acre", "no fact is called `acre`"),
    ("area >= 1 per 2", "expected the name of a fact"),
    ("units >= 1.5", "`units` must be a whole number from 0 to 1000000000000"),
  )
  _ = limit(text) catch e {
    expect e.message == why
    return
  }

  panic("it was accepted")
}

test "`and` binds tighter than `or`" {
  shop = Condition.test(Test { fact: 2, limit: :one_of([1]) })
  large = Condition.test(Test { fact: 0, limit: :at_least(Amount { value: 900 }) })
  expect condition("use is shop or lot < 9 and not use is shop")
    == :any_of([:all_of([shop]), :all_of([:opposite(large), :opposite(shop)])])
}

test "endless nesting is refused" {
  expect condition("(".repeat(100_000)) fails scan.ParseError {
    message: "this condition is nested too deeply",
    ..,
  }
}
