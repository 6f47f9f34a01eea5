// What it takes to comply with a requirement, and whether a proposal does.
part proofs/compliance

import ./book { Requirement, Variance }
import ./conditions
import ./dates
import ./doubt
import ./earning_days
import ./facts
import ./grandfathering { has_rights }
import ./growth { is_no_worse }
import ./lawfulness
import ./logic/answer { Answer, is_pair }
import ./logic/formula { Formula, Variable, World, holds }
import ./logic/priority
import ./logic/region { Range, fits }
import ./logic/search { all_hold }
import ./proposal { Proposal }
import ./questions { controls, is_met, present }
import ./reasons { is_reason }
import ./tolerances { is_forgiven }
import ./variances

// Why a proposal passes or fails under a provision.
pub table Basis             | passes: Bool {
  met                       | true
  waived                    | true
  within_variance           | true
  grandfathered             | true
  within_tolerance          | true
  beyond_variance           | false
  variance_conditions_unmet | false
  beyond_grandfathering     | false
  violated                  | false
}

// `variance` is the one that the basis speaks of, if it does.
pub data Ground { basis: Basis, when: Formula, variance: Variance? = none }

// Whether the provision at this position would let the proposal through, if it controlled.
pub spec fn is_allowed(case: Proposal, requirement: Requirement, at: Int, world: [Int]) -> Bool {
  provision = requirement.provisions.get(at) else return false
  standard = provision.standard else return true
  is_met(case, standard, present(case), world)
    or (has_rights(case, requirement, at, standard, world) and is_no_worse(case, standard, world))
    or is_forgiven(case, standard, world)
    or any variance in case.variances {
      variances.excuses(case, variance, provision, present(case), world)
    }
}

pub spec fn complies(case: Proposal, requirement: Requirement, world: [Int]) -> Bool {
  every at in 0..requirement.provisions.size {
    if controls(case, requirement, at, present(case), world) {
      is_allowed(case, requirement, at, world)
    }
  }
}

pub spec fn passes(case: Proposal, requirements: [Requirement], world: [Int]) -> Bool {
  every requirement in requirements { complies(case, requirement, world) }
}

pub spec fn always_passes(case: Proposal, requirements: [Requirement]) -> Bool {
  every world: World {
    if fits(world, case.ranges) { passes(case, requirements, world) }
  }
}

pub spec fn always_fails(case: Proposal, requirements: [Requirement]) -> Bool {
  every world: World {
    if fits(world, case.ranges) { not passes(case, requirements, world) }
  }
}

// Whether two ways to fill in the facts, which differ only in this one, have different results.
pub spec fn could_change(case: Proposal, requirements: [Requirement], variable: Variable) -> Bool {
  variable < case.ranges.size and any passing: World, failing: World {
    is_pair(passing, failing, variable, case.ranges)
      and passes(case, requirements, passing)
      and not passes(case, requirements, failing)
  }
}

// The proposal as it is if the provision applies. When the district is unknown, this keeps every
// other district's rules out of the provision's history, which would otherwise be most of the work.
pub fn supposing(case: Proposal, requirement: Requirement, at: Size) -> Proposal {
  claim result.is_same_but_for_ranges(case)
  claim every world: World {
    if fits(world, case.ranges) and controls(case, requirement, at, present(case), world) {
      fits(world, result.ranges)
    }
  }

  claim every world: World {
    is_allowed(result, requirement, at, world) == is_allowed(case, requirement, at, world)
  }

  area = requirement.provisions[at].area
  :one_of([only]) = area.limit else return case
  if case.former_value(area.fact, case.today()) is not none { return case }
  if dates.is_renewable(case.book, area.fact) { return case }
  range = Range { low: only, high: only }
  narrowed = case.with_range(case.variable(area.fact, :proposed), range)
  prove every world: World {
    is_allowed(narrowed, requirement, at, world) == is_allowed(case, requirement, at, world)
  } by {
    ranges_are_not_law(case, narrowed, requirement, at, world)
  }

  narrowed
}

// Whether the first of these grounds that holds, if any does, is the true reason.
pub spec fn gives_reason(
  grounds: [Ground],
  case: Proposal,
  requirement: Requirement,
  at: Int,
  world: [Int],
) -> Bool {
  every position, ground in grounds {
    if holds(ground.when, world)
        and every earlier in 0..position { not holds(grounds[earlier].when, world) } {
      is_reason(ground.basis, ground.variance, case, requirement, at, world)
    }
  }
}

// The ways to pass under a provision. The first that holds is the one that a finding gives.
pub fn ways_to_pass(case: Proposal, requirement: Requirement, at: Size) -> List<Ground> {
  claim every ground in result { ground.basis.passes }
  claim every world: World {
    if fits(world, case.ranges) { gives_reason(result, case, requirement, at, world) }
  }

  claim every world: World {
    if fits(world, case.ranges) {
      (any ground in result { holds(ground.when, world) })
        == is_allowed(case, requirement, at, world)
    }
  }

  provision = requirement.provisions[at]
  standard = provision.standard else return [Ground { basis: :waived, when: :constant(true) }]
  met = Ground { basis: :met, when: questions.meets(case, standard, present(case)) }
  relieved = case.variances.map(variance => Ground {
    basis: :within_variance,
    when: variances.excuse(case, variance, provision, present(case)),
    variance,
  })

  rights = grandfathering.rights(case, requirement, at, standard)
  continues = formula.both(growth.no_worse(case, standard), rights)
  forgiven = Ground { basis: :within_tolerance, when: tolerances.forgiveness(case, standard) }
  [met] + relieved + [Ground { basis: :grandfathered, when: continues }, forgiven]
}

fn allowance(case: Proposal, requirement: Requirement, at: Size) -> Formula {
  claim every world: World {
    if fits(world, case.ranges) {
      holds(result, world) == is_allowed(case, requirement, at, world)
    }
  }

  formula.any_of(ways_to_pass(case, requirement, at).map(ground => ground.when))
}

pub fn compliance(case: Proposal, requirement: Requirement) -> Formula {
  claim every world: World {
    if fits(world, case.ranges) { holds(result, world) == complies(case, requirement, world) }
  }

  contenders = questions.contenders(case, requirement, present(case))

  // Most provisions are superseded or for other districts, and tracing a history is costly.
  allowances = List.filled_by(
    contenders.size,
    at => if priority.can_win(contenders, at, case.ranges) {
      allowance(supposing(case, requirement, at), requirement, at)
    } else {
      Formula.constant(true)
    },
  )

  priority.winner_has(contenders, allowances)
}

// Judges some requirements together.
pub fn judge(case: Proposal, requirements: [Requirement]) -> Answer {
  claim (result is :yes) == always_passes(case, requirements)
  claim (result is :no) == always_fails(case, requirements)
  claim if result is :depends_on(variables) {
    every variable: Variable {
      variables.has(variable) == could_change(case, requirements, variable)
    }
  }

  claim if result is :depends_on(variables) { variables.size > 0 }

  goals = requirements.map(requirement => compliance(case, requirement))
  prove every world: World {
    if fits(world, case.ranges) { all_hold(goals, world) == passes(case, requirements, world) }
  }

  answer.decide(goals, case.ranges)
}
