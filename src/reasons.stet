// What each reason that a ruling can give says about a proposal.
import ./book { Provision, Requirement, Variance }
import ./compliance { Basis, is_allowed }
import ./grandfathering { has_rights }
import ./growth { is_no_worse }
import ./proposal { Proposal }
import ./questions { is_met, is_true, present }
import ./tolerances { is_forgiven }

// Whether this is why the proposal passes or fails under the provision at `at`. `variance` is the
// one that the reason speaks of, and none if it speaks of none.
pub spec fn is_reason(
  basis: Basis,
  variance: Variance?,
  case: Proposal,
  requirement: Requirement,
  at: Int,
  world: [Int],
) -> Bool {
  provision = requirement.provisions.get(at) else return false
  standard = provision.standard else return basis is :waived and variance is none
  is_within_limit = is_met(case, standard, present(case), world)
  is_barred = not is_allowed(case, requirement, at, world)
  is_older = has_rights(case, requirement, at, standard, world)
  has_usable = any each in case.variances { is_usable(case, each, provision, world) }

  if variance is some(cited) {
    return case.variances.has(cited) and match basis {
      :within_variance => not is_within_limit and is_within(case, cited, provision, world)
      :beyond_variance => is_barred and is_usable(case, cited, provision, world)
      :variance_conditions_unmet =>
        is_barred and is_granted(case, cited, provision) and not has_usable and not is_older
      else => false
    }
  }

  is_unexcused = not is_within_limit
    and every each in case.variances { not is_within(case, each, provision, world) }
  is_protected = is_older and is_no_worse(case, standard, world)
  match basis {
    :met => is_within_limit
    :grandfathered => is_unexcused and is_protected
    :within_tolerance => is_unexcused and not is_protected and is_forgiven(case, standard, world)
    :beyond_grandfathering => is_barred and not has_usable and is_older
    :violated => is_barred
      and not is_older
      and every each in case.variances { not is_granted(case, each, provision) }
    else => false
  }
}

// Whether a variance is from this provision, and is in force on the day of the review.
pub spec fn is_granted(case: Proposal, variance: Variance, provision: Provision) -> Bool {
  variance.relaxes == provision.citation and variance.period.includes(case.today())
}

// Whether the proposal also keeps its conditions.
pub spec fn is_usable(
  case: Proposal,
  variance: Variance,
  provision: Provision,
  world: [Int],
) -> Bool {
  is_granted(case, variance, provision) and is_true(case, variance.condition, present(case), world)
}

// Whether the proposal also keeps its limit.
pub spec fn is_within(
  case: Proposal,
  variance: Variance,
  provision: Provision,
  world: [Int],
) -> Bool {
  is_usable(case, variance, provision, world) and is_met(case, variance.limit, present(case), world)
}
