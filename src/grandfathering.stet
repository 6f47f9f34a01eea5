// The right of something that was lawful before a provision controlled it to continue. That it
// mustn't grow is for growth.stet to judge.
part proofs/grandfathering

import ./book { Provision, Requirement }
import ./conditions { Test }
import ./doubt { may_control }
import ./facts { FactId }
import ./lawfulness { Feature, was_lawful }
import ./logic/formula { Formula, World, both, holds, negation }
import ./logic/priority
import ./logic/region { fits }
import ./proposal { Proposal }
import ./questions { controls, existing_on, is_met, stated_date }
import ./syntax { Day }
import ./triggers { Trigger, were_in_place }

// Whether the existing building has rights against the provision at `at`, which sets `standard`.
pub spec fn has_rights(
  case: Proposal,
  requirement: Requirement,
  at: Int,
  standard: Test,
  world: [Int],
) -> Bool {
  not case.is_vacant
    and is_nonconforming(case, requirement, standard, world)
    and any day in 0..=case.today() {
      predates(case, requirement, standard.fact, day, world)
        and were_in_place(case, requirement, at, standard, day, world)
        and own_were_in_place(case, requirement, day, world)
    }
}

// A day also has to count for the provision that controls the existing building. Otherwise one that
// a newer use put in breach could gain rights by coming under a second rule.
pub spec fn own_were_in_place(
  case: Proposal,
  requirement: Requirement,
  day: Int,
  world: [Int],
) -> Bool {
  every own, provision in requirement.provisions {
    if controls(case, requirement, own, existing_on(case.today()), world)
        and provision.standard is some(broken) {
      were_in_place(case, requirement, own, broken, day, world)
    }
  }
}

// Whether on this day the feature was there, and was lawful, and the building was free of the
// provision that controls it now.
pub spec fn predates(
  case: Proposal,
  requirement: Requirement,
  fact: FactId,
  day: Int,
  world: [Int],
) -> Bool {
  was_there(case, fact, day, world)
    and was_free(case, requirement, day, world)
    and was_lawful(case, Feature { fact, requirement: requirement.name }, day, world)
}

// Whether the provision that controls the existing building today can't have controlled it then.
pub spec fn was_free(case: Proposal, requirement: Requirement, day: Int, world: [Int]) -> Bool {
  every own in 0..requirement.provisions.size {
    if controls(case, requirement, own, existing_on(case.today()), world) {
      not may_control(case, requirement, own, existing_on(day), world)
    }
  }
}

// A fact about the parcel may be older than the building, but earns no rights without one.
pub spec fn was_there(case: Proposal, fact: FactId, day: Int, world: [Int]) -> Bool {
  stated_date(case, case.book.start_of(fact), world) <= day
    and if case.book.catalog.facts.get(fact)?.scope == :parcel {
      stated_date(case, case.book.built, world) <= day
    }
}

// Whether the building as it stands already breaks a limit that's at least as strict. If it
// doesn't, then it's the proposal, by a change of use say, that takes it further out of compliance.
pub spec fn is_nonconforming(
  case: Proposal,
  requirement: Requirement,
  standard: Test,
  world: [Int],
) -> Bool {
  as_it_stands = existing_on(case.today())
  any at, provision in requirement.provisions {
    controls(case, requirement, at, as_it_stands, world)
      and provision.standard is some(limit)
      and limit.is_as_strict_as(standard)
      and not is_met(case, limit, as_it_stands, world)
  }
}

pub fn rights(case: Proposal, requirement: Requirement, at: Size, standard: Test) -> Formula {
  claim every world: World {
    if fits(world, case.ranges) {
      holds(result, world) == has_rights(case, requirement, at, standard, world)
    }
  }

  if case.is_vacant { return :constant(false) }
  days = lawfulness.last_days(
    case,
    Feature { fact: standard.fact, requirement: requirement.name },
    requirement,
  )
  prove every world: World, day: Day {
    if fits(world, case.ranges)
        and day <= case.today()
        and predates(case, requirement, standard.fact, day, world) {
      any last in days {
        day <= last and predates(case, requirement, standard.fact, last, world)
      }
    }
  } by {
    last_days_suffice(case, requirement, standard.fact, days, day, world)
  }

  standing = own_contenders(case, requirement, standard)
  dated = triggers.find(case, requirement, at, standard)
  own_dated = List.filled_by(standing.size, own => own_triggers(case, requirement, standing, own))

  // Today earns nothing, since the building's own provision controls it.
  earlier = days.filter(day => day < case.today()).map(day => formula.all_of([
    triggers.in_place(dated, case, day),
    came_first(case, requirement, standing, standard.fact, day),
    priority.winner_has(standing, own_dated.map(each => triggers.in_place(each, case, day))),
  ]))
  both(nonconforming(case, requirement, standard), formula.any_of(earlier))
}

// Whether the first of these formulas that holds is that of the existing building's provision.
spec fn picks_own(
  standing: [Formula],
  case: Proposal,
  requirement: Requirement,
  world: [Int],
) -> Bool {
  every own: Int {
    priority.wins(standing, own, world)
      == controls(case, requirement, own, existing_on(case.today()), world)
  }
}

// Whether each provision applies to the existing building, if that's nonconforming. These are
// repeated for every past day, so one that can't control it, or isn't strict enough, is plainly
// false.
fn own_contenders(case: Proposal, requirement: Requirement, standard: Test) -> List<Formula> {
  claim result.size == requirement.provisions.size
  claim every world: World {
    if fits(world, case.ranges) and is_nonconforming(case, requirement, standard, world) {
      picks_own(result, case, requirement, world)
    }
  }

  contenders = questions.contenders(case, requirement, existing_on(case.today()))
  List.filled_by(contenders.size, own => {
    is_strict =
      requirement.provisions[own].standard is some(limit) and limit.is_as_strict_as(standard)
    if is_strict and priority.can_win(contenders, own, case.ranges) {
      contenders[own]
    } else {
      Formula.constant(false)
    }
  })
}

// The triggers of a provision, if it could be the existing building's own.
fn own_triggers(
  case: Proposal,
  requirement: Requirement,
  standing: [Formula],
  own: Size,
) -> List<Trigger> {
  claim every world: World, day: Int {
    if fits(world, case.ranges) and holds(standing[own], world) {
      triggers.all_began(result, case, day, world)
        == if requirement.provisions[own].standard is some(broken) {
          were_in_place(case, requirement, own, broken, day, world)
        } else {
          true
        }
    }
  }

  if standing[own] is :constant(false) { return [] }
  broken = requirement.provisions[own].standard else return []
  triggers.find(case, requirement, own, broken)
}

fn came_first(
  case: Proposal,
  requirement: Requirement,
  standing: [Formula],
  fact: FactId,
  day: Int,
) -> Formula {
  claim every world: World {
    if fits(world, case.ranges) and picks_own(standing, case, requirement, world) {
      holds(result, world) == predates(case, requirement, fact, day, world)
    }
  }

  was_exempt =
    both(there(case, fact, day), doubt.escaped(case, requirement, existing_on(day), standing))
  if was_exempt is :constant(false) { return was_exempt }
  both(was_exempt, lawfulness.lawful(case, Feature { fact, requirement: requirement.name }, day))
}

fn there(case: Proposal, fact: FactId, day: Int) -> Formula {
  claim every world: World {
    if fits(world, case.ranges) { holds(result, world) == was_there(case, fact, day, world) }
  }

  had_begun = questions.at_most(case, case.variable(case.book.start_of(fact), :existing), day)
  if case.book.catalog.facts[fact].scope is :building { return had_begun }
  both(had_begun, questions.at_most(case, case.variable(case.book.built, :existing), day))
}

fn nonconforming(case: Proposal, requirement: Requirement, standard: Test) -> Formula {
  claim every world: World {
    if fits(world, case.ranges) {
      holds(result, world) == is_nonconforming(case, requirement, standard, world)
    }
  }

  as_it_stands = existing_on(case.today())
  conforms = requirement.provisions.map(
    provision => if provision.standard is some(limit) and limit.is_as_strict_as(standard) {
      questions.meets(case, limit, as_it_stands)
    } else {
      Formula.constant(true)
    }
  )
  negation(priority.winner_has(questions.contenders(case, requirement, as_it_stands), conforms))
}
