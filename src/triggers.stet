// The facts that could have brought a building under a provision, such as its use or its lot's
// area, or further into breach of it, such as a banned shop's size. earning_days.stet lets no day
// earn rights that's before they took their present values.
import ./book { Provision, Requirement }
import ./conditions { Test, is_named, is_tighter }
import ./facts { FactId }
import ./logic/formula { Formula, World, both, holds, negation, value_of }
import ./logic/region { fits }
import ./proposal { Former, Proposal }
import ./questions { is_met, present }

// Whether this fact is a trigger of the provision at `at`, which sets `standard`. The limited fact
// is one, which matters if it's itself a `since` date.
pub spec fn is_trigger(
  case: Proposal,
  requirement: Requirement,
  at: Int,
  standard: Test,
  fact: FactId,
  world: [Int],
) -> Bool {
  standard.fact == fact
    or standard.rate_of() == fact
    or (case.book.catalog.facts.get(standard.fact) is some(feature) and feature.sized_by.has(fact))
    or any position, provision in requirement.provisions {
      is_named(fact, provision.condition)
        and (position == at
          or (position < at
            and could_relieve(provision, standard, case.today())
            and is_met(case, provision.area, present(case), world)))
    }
}

// Whether a `was` line shows a change in a trigger, or in a fact whose `since` date is one.
pub spec fn restarts_clock(
  case: Proposal,
  requirement: Requirement,
  at: Int,
  standard: Test,
  former: Former,
  world: [Int],
) -> Bool {
  not case.book.is_zoning(former.fact)
    and former.value != value_of(world, case.variable(former.fact, :existing))
    and (is_trigger(case, requirement, at, standard, former.fact, world)
      or (case.book.catalog.facts.get(former.fact)?.since is some(date)
        and is_trigger(case, requirement, at, standard, date, world)))
}

// Whether a higher provision could spare a building from `standard`. One list of choices may allow
// what another forbids, so only a bound can be ruled out as being at least as strict.
pub fn could_relieve(higher: Provision, standard: Test, day: Int) -> Bool {
  claim result
    == (higher.period.includes(day)
      and (higher.standard is none
        or (higher.standard is some(other) and not is_tighter(other, standard))))

  higher.period.includes(day)
    and not (higher.standard is some(other)
      and other.limit is :at_most(_) | :at_least(_)
      and other.is_as_strict_as(standard))
}

pub fn restart(
  case: Proposal,
  requirement: Requirement,
  at: Size,
  standard: Test,
  former: Former,
) -> Formula {
  claim every world: World {
    if fits(world, case.ranges) {
      holds(result, world) == restarts_clock(case, requirement, at, standard, former, world)
    }
  }

  if case.book.is_zoning(former.fact) { return :constant(false) }
  current = case.variable(former.fact, :existing)
  differs = formula.either(
    questions.at_most(case, current, former.value - 1),
    negation(questions.at_most(case, current, former.value)),
  )
  named = triggered_by(case, requirement, at, standard, former.fact)
  date = case.book.catalog.facts[former.fact].since else return both(differs, named)
  both(differs, formula.either(named, triggered_by(case, requirement, at, standard, date)))
}

pub fn triggered_by(
  case: Proposal,
  requirement: Requirement,
  at: Size,
  standard: Test,
  fact: FactId,
) -> Formula {
  claim every world: World {
    if fits(world, case.ranges) {
      holds(result, world) == is_trigger(case, requirement, at, standard, fact, world)
    }
  }

  if requirement.provisions[at].condition.names(fact)
      or standard.fact == fact
      or standard.rate_of() == fact
      or case.book.catalog.facts[standard.fact].sized_by.has(fact) {
    return :constant(true)
  }

  formula.any_of(
    requirement.provisions[..at].map(
      higher => if higher.condition.names(fact) and could_relieve(higher, standard, case.today()) {
        questions.meets(case, higher.area, present(case))
      } else {
        Formula.constant(false)
      }
    )
  )
}
