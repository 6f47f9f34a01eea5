// When a miss is small enough to overlook. It's measured from the provision's own limit, since a
// variance holds only within its limit, and what's grandfathered may not grow at all.
import ./conditions { Test }
import ./logic/formula { Formula, World, holds, negation }
import ./logic/region { fits }
import ./proposal { Proposal }
import ./questions { excess, is_under, present, value_in }

// Whether the limited fact has a tolerance, and the proposal misses by no more than that.
pub spec fn is_forgiven(case: Proposal, standard: Test, world: [Int]) -> Bool {
  tolerance = case.book.tolerances.get(standard.fact) else return false
  value = value_in(case, standard.fact, present(case), world)
  match standard.limit {
    :at_most(most) => excess(case, value - tolerance.amount, most, present(case), world) <= 0
    :at_least(least) => excess(case, value + tolerance.amount, least, present(case), world) >= 0
    :one_of(_) | :none_of(_) => false
  }
}

pub fn forgiveness(case: Proposal, standard: Test) -> Formula {
  claim every world: World {
    if fits(world, case.ranges) { holds(result, world) == is_forgiven(case, standard, world) }
  }

  Test { fact, limit } = standard
  leeway = case.book.tolerances.get(fact)?.amount else return :constant(false)
  match limit {
    :at_most(most) => is_under(case, fact, most, false, present(case), offset: -leeway)
    :at_least(least) => negation(is_under(case, fact, least, true, present(case), offset: leeway))
    :one_of(_) | :none_of(_) => :constant(false)
  }
}
