// What must never happen to a parcel's neighbors or its owner. The three parts in harms/ have the
// claims in the order of README.md, which names each one, and then their terms. This file has the
// two terms that most of them use.
//
// The claims say what a proposal that `complies` must be like. They do that in terms of their own,
// and not by the definitions of variances, grandfathering and tolerances, so a mistake in those
// can't hide here too. The exception is `no_proposal_earns_rights`, which compares `has_rights`
// with and without a change. The steps of a proof may use any definition.
part harms/limits, harms/newer_facts, harms/changes, proofs/harms

import ./book { Provision, Requirement }
import ./compliance { complies }
import ./conditions { Amount, Condition, Test, is_named }
import ./dates
import ./doubt
import ./earning_days
import ./facts { FactId }
import ./grandfathering
import ./growth
import ./lawfulness
import ./logic/formula { World, value_of }
import ./logic/region { fits }
import ./proposal { Proposal, Stage }
import ./questions {
  View, controls, excess, existing_on, is_applicable, is_met, is_true, present, value_in,
}
import ./ranking
import ./syntax { Day }
import ./triggers { is_trigger }
import ./variances

// Whether there's an existing building, and the proposal is no further past the limit than it is.
pub spec fn was_as_bad(case: Proposal, limit: Test, world: [Int]) -> Bool {
  as_it_stands = View { stage: :existing, day: case.today() }
  before = value_in(case, limit.fact, as_it_stands, world)
  after = value_in(case, limit.fact, present(case), world)
  not case.is_vacant and match limit.limit {
    :at_most(amount) => excess(case, before, amount, as_it_stands, world)
      >= excess(case, after, amount, present(case), world)
    :at_least(amount) => excess(case, before, amount, as_it_stands, world)
      <= excess(case, after, amount, present(case), world)
    :one_of(_) | :none_of(_) => before == after
  }
}

// Whether the limited fact has a tolerance, and the proposal misses by no more than that.
pub spec fn is_slight(case: Proposal, limit: Test, world: [Int]) -> Bool {
  tolerance = case.book.tolerances.get(limit.fact) else return false
  amount = conditions.amount_of(limit.limit) else return false
  miss =
    excess(case, value_in(case, limit.fact, present(case), world), amount, present(case), world)
  -tolerance.amount * amount.per <= miss <= tolerance.amount * amount.per
}
