// When a variance excuses a building from a provision.
import ./book { Provision, Variance }
import ./logic/formula { Formula, World, both, holds }
import ./logic/region { fits }
import ./proposal { Proposal }
import ./questions { View, existing_on, is_met, is_true, present }

pub fn covers(variance: Variance, provision: Provision, day: Int) -> Bool {
  variance.relaxes == provision.citation and variance.period.includes(day)
}

pub spec fn excuses(
  case: Proposal,
  variance: Variance,
  provision: Provision,
  view: View,
  world: [Int],
) -> Bool {
  variance.relaxes == provision.citation
    and variance.period.includes(view.day)
    and is_true(case, variance.condition, view, world)
    and is_met(case, variance.limit, view, world)
}

pub fn excuse(case: Proposal, variance: Variance, provision: Provision, view: View) -> Formula {
  claim every world: World {
    if fits(world, case.ranges) {
      holds(result, world) == excuses(case, variance, provision, view, world)
    }
  }

  if not covers(variance, provision, view.day) { return :constant(false) }
  both(
    questions.satisfies(case, variance.condition, view),
    questions.meets(case, variance.limit, view),
  )
}

// Whether the variance hasn't expired, and both the existing building and the proposal keep its
// conditions. Rights that have lapsed can't be won back by a proposal.
pub spec fn is_standing(case: Proposal, variance: Variance, world: [Int]) -> Bool {
  variance.period.includes(case.today())
    and is_true(case, variance.condition, existing_on(case.today()), world)
    and is_true(case, variance.condition, present(case), world)
}

pub fn still_stands(case: Proposal, variance: Variance) -> Formula {
  claim every world: World {
    if fits(world, case.ranges) { holds(result, world) == is_standing(case, variance, world) }
  }

  if not variance.period.includes(case.today()) { return :constant(false) }
  both(
    questions.satisfies(case, variance.condition, existing_on(case.today())),
    questions.satisfies(case, variance.condition, present(case)),
  )
}
