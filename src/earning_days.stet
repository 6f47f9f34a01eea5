// Which days in the past earn the existing building its rights. `earns_rights` is the whole rule.
// `at` is the position of the provision that controls the proposal, and `existing_at` that of the
// one that controls the existing building today, which is often the same.
part proofs/earning_days

import ./book { Period, Provision, Requirement }
import ./conditions { Test }
import ./dates
import ./doubt { may_control }
import ./facts { FactId }
import ./lawfulness { Feature, was_lawful }
import ./logic/formula { Formula, World, both, holds, negation }
import ./logic/priority
import ./logic/region { fits }
import ./proposal { Proposal }
import ./questions { controls, existing_on, stated_date }
import ./syntax { Day }
import ./triggers { is_trigger, restarts_clock }

// Whether this day earns rights against the provision at `at`, which sets `standard`.
pub spec fn earns_rights(
  case: Proposal,
  requirement: Requirement,
  at: Int,
  standard: Test,
  day: Int,
  world: [Int],
) -> Bool {
  predates(case, requirement, standard.fact, day, world)
    and counts_for(case, requirement, at, standard, day, world)
    and counts_for_existing(case, requirement, day, world)
}

// Whether on this day the feature was there, and was lawful, and the building was free of the
// provision that controls it now.
pub spec fn predates(
  case: Proposal,
  requirement: Requirement,
  fact: FactId,
  day: Int,
  world: [Int],
) -> Bool {
  was_there(case, fact, day, world)
    and was_free(case, requirement, day, world)
    and was_lawful(case, Feature { fact, requirement: requirement.name }, day, world)
}

// A fact about the parcel may be older than the building, but earns no rights without one.
pub spec fn was_there(case: Proposal, fact: FactId, day: Int, world: [Int]) -> Bool {
  stated_date(case, dates.start_of(case.book, fact), world) <= day
    and if case.book.catalog.facts.get(fact)?.scope == :parcel {
      stated_date(case, case.book.built, world) <= day
    }
}

// Whether the provision that controls the existing building today can't have controlled it then.
pub spec fn was_free(case: Proposal, requirement: Requirement, day: Int, world: [Int]) -> Bool {
  every existing_at in 0..requirement.provisions.size {
    if controls(case, requirement, existing_at, existing_on(case.today()), world) {
      not may_control(case, requirement, existing_at, existing_on(day), world)
    }
  }
}

// A day counts for a provision if each of its triggers already had its value.
pub spec fn counts_for(
  case: Proposal,
  requirement: Requirement,
  at: Int,
  standard: Test,
  day: Int,
  world: [Int],
) -> Bool {
  (every fact: FactId {
    if dates.added_by(case.book, standard, fact) is some(since)
        and is_trigger(case, requirement, at, standard, fact, world) {
      stated_date(case, since, world) <= day
    }
  })
    and every former in case.formers {
      if restarts_clock(case, requirement, at, standard, former, world) {
        not former.period.includes(day)
      }
    }
}

// A day also has to count for the provision that controls the existing building. Otherwise one that
// a newer use put in breach could gain rights by coming under a second rule.
pub spec fn counts_for_existing(
  case: Proposal,
  requirement: Requirement,
  day: Int,
  world: [Int],
) -> Bool {
  every existing_at, provision in requirement.provisions {
    if controls(case, requirement, existing_at, existing_on(case.today()), world)
        and provision.standard is some(broken) {
      counts_for(case, requirement, existing_at, broken, day, world)
    }
  }
}

// Whether some provision controls the existing building, and the first of these formulas that holds
// is that provision's.
pub spec fn picks_existing(
  standing: [Formula],
  case: Proposal,
  requirement: Requirement,
  world: [Int],
) -> Bool {
  (any existing_at: Int { priority.wins(standing, existing_at, world) })
    and every existing_at: Int {
      priority.wins(standing, existing_at, world)
        == controls(case, requirement, existing_at, existing_on(case.today()), world)
    }
}

// Whether any day earns rights. `standing` has a formula for each provision, by which it picks the
// existing building's.
pub fn any_earns(
  case: Proposal,
  requirement: Requirement,
  at: Size,
  standard: Test,
  standing: [Formula],
) -> Formula {
  require standing.size == requirement.provisions.size
  claim every world: World {
    if fits(world, case.ranges) and picks_existing(standing, case, requirement, world) {
      holds(result, world)
        == any day in 0..=case.today() { earns_rights(case, requirement, at, standard, day, world) }
    }
  }

  days = lawfulness.last_days(
    case,
    Feature { fact: standard.fact, requirement: requirement.name },
    requirement,
  )
  prove every world: World, day: Day {
    if fits(world, case.ranges)
        and day <= case.today()
        and predates(case, requirement, standard.fact, day, world) {
      any last in days {
        day <= last and predates(case, requirement, standard.fact, last, world)
      }
    }
  } by {
    last_days_suffice(case, requirement, standard.fact, days, day, world)
  }

  // A day that counts makes every later day count too.
  prove every world: World, position: Int, limit: Test, day: Day, later: Int {
    if day <= later and counts_for(case, requirement, position, limit, day, world) {
      counts_for(case, requirement, position, limit, later, world)
    }
  }

  prove every world: World, day: Day {
    if fits(world, case.ranges)
        and day <= case.today()
        and earns_rights(case, requirement, at, standard, day, world) {
      any last in days { earns_rights(case, requirement, at, standard, last, world) }
    }
  }

  starts = starts_of(case, requirement, at, standard)
  existing_starts = List.filled_by(
    standing.size,
    existing_at => starts_if_standing(case, requirement, standing, existing_at),
  )

  // Today earns nothing, since the existing building's provision controls it.
  earlier = days.filter(day => day < case.today()).map(day => formula.all_of([
    in_place(starts, case, day),
    came_first(case, requirement, standing, standard.fact, day),
    priority.winner_has(standing, existing_starts.map(each => in_place(each, case, day))),
  ]))
  formula.any_of(earlier)
}

fn came_first(
  case: Proposal,
  requirement: Requirement,
  standing: [Formula],
  fact: FactId,
  day: Int,
) -> Formula {
  claim every world: World {
    if fits(world, case.ranges) and picks_existing(standing, case, requirement, world) {
      holds(result, world) == predates(case, requirement, fact, day, world)
    }
  }

  was_exempt =
    both(there(case, fact, day), doubt.escaped(case, requirement, existing_on(day), standing))
  if was_exempt is :constant(false) { return was_exempt }
  both(was_exempt, lawfulness.lawful(case, Feature { fact, requirement: requirement.name }, day))
}

fn there(case: Proposal, fact: FactId, day: Int) -> Formula {
  claim every world: World {
    if fits(world, case.ranges) { holds(result, world) == was_there(case, fact, day, world) }
  }

  had_begun =
    questions.at_most(case, case.variable(dates.start_of(case.book, fact), :existing), day)
  if case.book.catalog.facts[fact].scope is :building { return had_begun }
  both(had_begun, questions.at_most(case, case.variable(case.book.built, :existing), day))
}

// A fact took its value on one of the proposal's dates, or after the period of a `was` line.
type Onset = on(FactId) | after(Period)

// A fact's onset, and when that fact is a trigger.
data Start { onset: Onset, when: Formula }

spec fn all_began(starts: [Start], case: Proposal, day: Int, world: [Int]) -> Bool {
  every start in starts {
    if holds(start.when, world) {
      match start.onset {
        :on(date) => stated_date(case, date, world) <= day
        :after(period) => not period.includes(day)
      }
    }
  }
}

// These are the same for every past day, so they're found once.
fn starts_of(case: Proposal, requirement: Requirement, at: Size, standard: Test) -> List<Start> {
  claim every world: World, day: Int {
    if fits(world, case.ranges) {
      all_began(result, case, day, world) == counts_for(case, requirement, at, standard, day, world)
    }
  }

  var starts = List<Start>()
  for id in 0..case.book.catalog.facts.size {
    invariant every world: World, day: Int {
      if fits(world, case.ranges) {
        all_began(starts, case, day, world) == every done: FactId {
          if done < id
              and dates.added_by(case.book, standard, done) is some(since)
              and is_trigger(case, requirement, at, standard, done, world) {
            stated_date(case, since, world) <= day
          }
        }
      }
    }

    since = dates.added_by(case.book, standard, id) else continue
    starts.push(Start {
      onset: :on(since),
      when: triggers.triggered_by(case, requirement, at, standard, id),
    })
  }

  starts + case.formers.map(former => Start {
    onset: :after(former.period),
    when: triggers.restart(case, requirement, at, standard, former),
  })
}

// The starts of a provision's triggers, if it could be the existing building's.
fn starts_if_standing(
  case: Proposal,
  requirement: Requirement,
  standing: [Formula],
  existing_at: Size,
) -> List<Start> {
  claim every world: World, day: Int {
    if fits(world, case.ranges) and holds(standing[existing_at], world) {
      all_began(result, case, day, world)
        == if requirement.provisions[existing_at].standard is some(broken) {
          counts_for(case, requirement, existing_at, broken, day, world)
        } else {
          true
        }
    }
  }

  if standing[existing_at] is :constant(false) { return [] }
  broken = requirement.provisions[existing_at].standard else return []
  starts_of(case, requirement, existing_at, broken)
}

fn in_place(starts: [Start], case: Proposal, day: Int) -> Formula {
  claim every world: World {
    if fits(world, case.ranges) { holds(result, world) == all_began(starts, case, day, world) }
  }

  formula.all_of(starts.map(start => {
    had_begun: Formula = match start.onset {
      :on(date) => questions.at_most(case, case.variable(date, :existing), day)
      :after(period) => :constant(not period.includes(day))
    }

    formula.either(had_begun, negation(start.when))
  }))
}
