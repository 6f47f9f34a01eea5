// Whether a proposal leaves a breach no worse than it is today, as it must to keep its rights.
import ./conditions { Test }
import ./facts { FactId }
import ./logic/formula { Formula, Link, Scale, Shift, World, both, holds, negation }
import ./logic/region { fits }
import ./proposal { Proposal }
import ./questions { excess, existing_on, measure, present, value_in }
import ./renewals

// Both buildings are measured by this standard, each with its own base.
pub spec fn is_no_worse(case: Proposal, standard: Test, world: [Int]) -> Bool {
  (as_it_stands, as_proposed) = (existing_on(case.today()), present(case))
  before = value_in(case, standard.fact, as_it_stands, world)
  after = value_in(case, standard.fact, as_proposed, world)
  is_no_larger(case, standard.fact, world) and match standard.limit {
    :at_most(amount) => excess(case, after, amount, as_proposed, world)
      <= excess(case, before, amount, as_it_stands, world)
    :at_least(amount) => excess(case, after, amount, as_proposed, world)
      >= excess(case, before, amount, as_it_stands, world)
    :one_of(_) | :none_of(_) => after == before
  }
}

pub spec fn is_no_larger(case: Proposal, fact: FactId, world: [Int]) -> Bool {
  declared = case.book.catalog.facts.get(fact) else return true
  every size in declared.sized_by {
    value_in(case, size, present(case), world)
      <= value_in(case, size, existing_on(case.today()), world)
  }
}

pub fn no_worse(case: Proposal, standard: Test) -> Formula {
  claim every world: World {
    if fits(world, case.ranges) { holds(result, world) == is_no_worse(case, standard, world) }
  }

  no_further = match standard.limit {
    :at_most(rate) if rate.base() is some(base) =>
      rises_no_more(case, standard.fact, rate.per, base, rate.value)
    :at_least(rate) if rate.base() is some(base) =>
      rises_no_more(case, base, rate.value, standard.fact, rate.per)
    :at_most(_) => no_larger(case, standard.fact)
    :at_least(_) => no_smaller(case, standard.fact)
    :one_of(_) | :none_of(_) =>
      both(no_larger(case, standard.fact), no_smaller(case, standard.fact))
  }

  sizes = case.book.catalog.facts[standard.fact].sized_by
  both(no_further, formula.all_of(sizes.map(size => no_larger(case, size))))
}

// Whether the proposal adds no more to one fact than to another, once each is scaled.
fn rises_no_more(
  case: Proposal,
  first: FactId,
  left_scale: Scale,
  second: FactId,
  right_scale: Scale,
) -> Formula {
  (left_from, left) = (measure(case, first, :existing), measure(case, first, :proposed))
  (right_from, right) = (measure(case, second, :existing), measure(case, second, :proposed))

  // A link is much cheaper to search than a shift.
  if right == right_from { return formula.no_more(left, left_from) }
  if left == left_from { return formula.no_more(right_from, right) }
  :atom(:shift(Shift {
    link: Link { left, right, left_scale, right_scale },
    left_from,
    right_from,
  }))
}

// A rule may limit a `since` date, which grows to the day of the review if it's renewed.
fn no_larger(case: Proposal, fact: FactId) -> Formula {
  before = case.variable(fact, :existing)
  formula.choose(
    renewals.renewal(case, fact),
    negation(questions.at_most(case, before, case.today() - 1)),
    formula.no_more(case.variable(fact, :proposed), before),
  )
}

fn no_smaller(case: Proposal, fact: FactId) -> Formula {
  before = case.variable(fact, :existing)
  formula.choose(
    renewals.renewal(case, fact),
    questions.at_most(case, before, case.today()),
    formula.no_more(before, case.variable(fact, :proposed)),
  )
}
