// What must never happen to a parcel's neighbors. These are stated without the definitions of
// variances and grandfathering, so a mistake in those can't hide here too.
import ./book { Requirement }
import ./compliance { complies }
import ./conditions { Test }
import ./logic/formula { World }
import ./proposal { Proposal }
import ./questions { View, controls, excess, is_met, is_true, present, value_in }

// If a proposal passes though it breaks the limit that controls it, then either the town granted
// this parcel a variance from that very provision, or the breach was there already and was as bad.
pub proof fn no_new_breach_passes(
  case: Proposal,
  requirement: Requirement,
  at: Size,
  limit: Test,
  world: World,
) {
  require controls(case, requirement, at, present(case), world)
  require requirement.provisions[at].standard == limit,
    not is_met(case, limit, present(case), world)
  require complies(case, requirement, world)

  claim was_as_bad(case, limit, world) or any variance in case.book.variances {
    variance.parcel == case.parcel
      and variance.relaxes == requirement.provisions[at].citation
      and variance.period.start <= case.today()
      and not (variance.period.until is some(expiry) and expiry <= case.today())
      and is_true(case, variance.condition, present(case), world)
      and is_met(case, variance.limit, present(case), world)
  }
}

pub spec fn was_as_bad(case: Proposal, limit: Test, world: [Int]) -> Bool {
  before = value_in(case, limit.fact, View { stage: :existing, day: case.today() }, world)
  after = value_in(case, limit.fact, present(case), world)
  not case.is_vacant and match limit.limit {
    :at_most(amount) => excess(case, before, amount, present(case), world)
      >= excess(case, after, amount, present(case), world)
    :at_least(amount) => excess(case, before, amount, present(case), world)
      <= excess(case, after, amount, present(case), world)
    :one_of(_) | :none_of(_) => before == after
  }
}
