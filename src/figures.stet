// What a rate comes to for the proposed building, such as 5 spaces for 3 dwellings.
import ./conditions { Test, amount_of }
import ./facts
import ./logic/formula { World }
import ./logic/region { fits }
import ./proposal { Proposal }
import ./questions { excess, is_met, present, value_in }

// This is in the units that the limited fact is held in.
fn figure(case: Proposal, test: Test) -> i128? {
  claim (result is not none)
    == (test.rate_of() is some(base)
      and case.ranges.get(case.variable(base, :proposed)) is some(range)
      and range.low == range.high)

  // The proposal meets the limit exactly when it's at the figure or on its permitted side.
  claim every world: World {
    if result is some(bound) and fits(world, case.ranges) {
      is_met(case, test, present(case), world)
        == if test.limit is :at_most(_) {
          value_in(case, test.fact, present(case), world) <= bound
        } else {
          value_in(case, test.fact, present(case), world) >= bound
        }
    }
  }

  // So would any other value that was proposed.
  claim every world: World, value: Int {
    if result is some(bound) and fits(world, case.ranges) and amount_of(test.limit) is some(rate) {
      if test.limit is :at_most(_) {
        (excess(case, value, rate, present(case), world) <= 0) == (value <= bound)
      } else {
        (excess(case, value, rate, present(case), world) >= 0) == (value >= bound)
      }
    }
  }

  :at_most(amount) | :at_least(amount) = test.limit else return none
  known = case.ranges[questions.measure(case, try amount.rate_of, :proposed)]
  if known.low != known.high { return none }
  total = i128(amount.value) * known.low
  (if test.limit is :at_most(_) { total } else { total + amount.per - 1 }) / amount.per
}

// The figure as a report gives it, if the limit has one.
pub fn written(case: Proposal, limit: Test?) -> Text? {
  test = try limit
  bound = try figure(case, test)
  if case.book.catalog.facts[test.fact].kind is :count { return "{bound}" }
  "{bound / facts.hundredths}.{Int(bound % facts.hundredths).zero_pad(2)}".without_trailing_zeros()
}
