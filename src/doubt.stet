// What's in doubt about a day in the past. A proposal doesn't say what a fact was before its
// `since` date, so a provision whose condition names that fact may or may not have applied.
import ./book { Provision, Requirement }
import ./conditions { Condition, is_named }
import ./dates
import ./facts { FactId }
import ./logic/formula { Formula, World, both, holds, negation }
import ./logic/priority
import ./logic/region { fits }
import ./proposal { Proposal }
import ./questions { View, is_met, is_true, stated_date }

pub spec fn is_known(case: Proposal, fact: FactId, day: Int, world: [Int]) -> Bool {
  date = dates.known_from(case.book, fact) else return true
  case.former_value(fact, day) is not none or stated_date(case, date, world) <= day
}

pub spec fn is_all_known(case: Proposal, condition: Condition, day: Int, world: [Int]) -> Bool {
  every fact: FactId {
    if is_named(fact, condition) { is_known(case, fact, day, world) }
  }
}

pub spec fn is_sure(case: Proposal, condition: Condition, view: View, world: [Int]) -> Bool {
  is_all_known(case, condition, view.day, world) and is_true(case, condition, view, world)
}

pub spec fn must_apply(case: Proposal, provision: Provision, view: View, world: [Int]) -> Bool {
  provision.period.includes(view.day)
    and is_met(case, provision.area, view, world)
    and is_sure(case, provision.condition, view, world)
}

pub spec fn may_apply(case: Proposal, provision: Provision, view: View, world: [Int]) -> Bool {
  provision.period.includes(view.day)
    and is_met(case, provision.area, view, world)
    and (is_true(case, provision.condition, view, world)
      or not is_all_known(case, provision.condition, view.day, world))
}

pub spec fn may_control(
  case: Proposal,
  requirement: Requirement,
  at: Int,
  view: View,
  world: [Int],
) -> Bool {
  provisions = requirement.provisions
  0 <= at < provisions.size
    and may_apply(case, provisions[at], view, world)
    and every higher in 0..at { not must_apply(case, provisions[higher], view, world) }
}

fn known(case: Proposal, fact: FactId, day: Int) -> Formula {
  claim every world: World {
    if fits(world, case.ranges) { holds(result, world) == is_known(case, fact, day, world) }
  }

  date = dates.known_from(case.book, fact) else return :constant(true)
  if case.former_value(fact, day) is not none { return :constant(true) }
  questions.at_most(case, case.variable(date, :existing), day)
}

pub fn all_known(case: Proposal, condition: Condition, day: Int) -> Formula {
  claim every world: World {
    if fits(world, case.ranges) {
      holds(result, world) == is_all_known(case, condition, day, world)
    }
  }

  match condition {
    :test(test) => {
      base = test.rate_of() else return known(case, test.fact, day)
      both(known(case, test.fact, day), known(case, base, day))
    }
    :opposite(inner) => all_known(case, inner, day)
    :all_of(parts) | :any_of(parts) => formula.all_of(parts.map(part => all_known(case, part, day)))
  }
}

// Whether the provision applied, taking `guess` for its condition if that isn't known.
fn applied(case: Proposal, provision: Provision, view: View, guess: Formula) -> Formula {
  claim every world: World {
    if fits(world, case.ranges) {
      holds(result, world)
        == if holds(guess, world) {
          may_apply(case, provision, view, world)
        } else {
          must_apply(case, provision, view, world)
        }
    }
  }

  if not provision.period.includes(view.day) { return :constant(false) }
  covers = questions.meets(case, provision.area, view)
  if covers is :constant(false) { return covers }
  is_settled = all_known(case, provision.condition, view.day)
  as_stated = questions.satisfies(case, provision.condition, view)
  both(covers, formula.choose(is_settled, as_stated, guess))
}

// Whether the provision that wins among `contenders` can't have controlled. One pass serves them
// all, since a formula for each would repeat every provision above it.
pub fn escaped(
  case: Proposal,
  requirement: Requirement,
  view: View,
  contenders: [Formula],
) -> Formula {
  require contenders.size == requirement.provisions.size
  claim every world: World {
    if fits(world, case.ranges) {
      holds(result, world) == every at in 0..contenders.size {
        if priority.wins(contenders, at, world) {
          not may_control(case, requirement, at, view, world)
        }
      }
    }
  }

  provisions = requirement.provisions
  var rest = Formula.constant(true)
  for at in reverse 0..provisions.size {
    invariant every world: World {
      if fits(world, case.ranges) {
        holds(rest, world) == every i in at..provisions.size {
          if holds(contenders[i], world) and every j in at..i { not holds(contenders[j], world) } {
            not may_apply(case, provisions[i], view, world)
              or any j in at..i { must_apply(case, provisions[j], view, world) }
          }
        }
      }
    }

    rest = formula.choose(
      contenders[at],
      negation(applied(case, provisions[at], view, :constant(true))),
      formula.either(applied(case, provisions[at], view, :constant(false)), rest),
    )
  }

  rest
}

// Whether each provision that may have controlled has its outcome.
pub fn either_way(
  case: Proposal,
  requirement: Requirement,
  view: View,
  outcomes: [Formula],
) -> Formula {
  require outcomes.size == requirement.provisions.size
  claim every world: World {
    if fits(world, case.ranges) {
      holds(result, world) == every at, outcome in outcomes {
        if may_control(case, requirement, at, view, world) { holds(outcome, world) }
      }
    }
  }

  // One guess is enough if it's the worst: a doubtful provision applied just if its outcome fails.
  contenders = List.filled_by(
    outcomes.size,
    at => applied(case, requirement.provisions[at], view, negation(outcomes[at])),
  )
  priority.winner_has(contenders, outcomes)
}
