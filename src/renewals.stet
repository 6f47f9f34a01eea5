// When a `since` date starts again for the proposed building, because the proposal changes its
// fact.
import ./dates
import ./facts { FactId }
import ./logic/formula { Formula, World, both, holds, negation, no_more, value_of }
import ./proposal { Proposal }

pub spec fn is_changed(case: Proposal, fact: FactId, world: [Int]) -> Bool {
  value_of(world, case.variable(fact, :proposed)) != value_of(world, case.variable(fact, :existing))
}

pub spec fn is_renewed(case: Proposal, date: FactId, world: [Int]) -> Bool {
  dates.is_renewable(case.book, date) and any fact: FactId {
    case.book.catalog.facts.get(fact)?.since == date and is_changed(case, fact, world)
  }
}

fn change(case: Proposal, fact: FactId) -> Formula {
  claim every world: World { holds(result, world) == is_changed(case, fact, world) }

  (before, after) = (case.variable(fact, :existing), case.variable(fact, :proposed))
  negation(both(no_more(before, after), no_more(after, before)))
}

pub fn renewal(case: Proposal, date: FactId) -> Formula {
  claim every world: World { holds(result, world) == is_renewed(case, date, world) }

  if not dates.is_renewable(case.book, date) { return :constant(false) }
  var any_change = Formula.constant(false)
  for id, fact in case.book.catalog.facts {
    if fact.since == date { any_change = formula.either(change(case, id), any_change) }
  }

  any_change
}
