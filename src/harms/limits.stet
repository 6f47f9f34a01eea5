// No proposal is judged by the wrong limit, or gets past the right one without a reason.
part of harms

// The provision that controls is in force and applies, and no other that does takes precedence.
pub proof fn nothing_outranked_controls(
  case: Proposal,
  requirement: Requirement,
  at: Size,
  view: View,
  world: World,
) {
  require case.book.requirements.has(requirement), controls(case, requirement, at, view, world)

  claim is_applicable(case, requirement.provisions[at], view, world)
  claim every other in requirement.provisions {
    if is_applicable(case, other, view, world) {
      not ranking.outranks(other, requirement.provisions[at], case.book.overlays)
    }
  }
}

// If a proposal passes though it breaks the limit that controls it, then either the town granted
// this parcel a variance from that very provision, and it keeps every limit which that one sets in
// its place, or the breach was there already and was as bad, or it's no more than the tolerance on
// that very fact.
pub proof fn no_new_breach_passes(
  case: Proposal,
  requirement: Requirement,
  at: Size,
  limit: Test,
  world: World,
) {
  require controls(case, requirement, at, present(case), world)
  require requirement.provisions[at].standard == limit,
    not is_met(case, limit, present(case), world)
  require complies(case, requirement, world)

  claim was_as_bad(case, limit, world)
    or is_slight(case, limit, world)
    or any variance in case.book.variances {
      variance.parcel == case.parcel
        and variance.relaxes == requirement.provisions[at].citation
        and variance.period.start <= case.today()
        and not (variance.period.until is some(expiry) and expiry <= case.today())
        and is_true(case, variance.condition, present(case), world)
        and every part in case.book.variances {
          if part.citation == variance.citation and part.relaxes == variance.relaxes {
            is_met(case, part.limit, present(case), world)
          }
        }
    }
}

// Grandfathering never lets a shortfall grow, whichever of a rate's two facts the proposal changes.
pub proof fn no_shortfall_grows(
  case: Proposal,
  requirement: Requirement,
  at: Size,
  limit: Test,
  base: FactId,
  world: World,
) {
  require controls(case, requirement, at, present(case), world)
  require requirement.provisions[at].standard == limit, limit.rate_of() == base
  require every variance in case.variances {
    variance.relaxes != requirement.provisions[at].citation
      or not is_met(case, variance.limit, present(case), world)
  }

  require complies(case, requirement, world)

  claim is_slight(case, limit, world)
    or shortfall(case, limit, base, :proposed, world)
      <= shortfall(case, limit, base, :existing, world)
}

// Adding tolerances to a book, to make that of `lenient`, never changes which provision controls or
// turns a pass into a failure. Nor does it forgive anything under a limit on another fact.
pub proof fn tolerances_only_forgive_their_own_facts(
  case: Proposal,
  lenient: Proposal,
  requirement: Requirement,
  world: World,
) {
  spec before = case.book.tolerances
  spec after = lenient.book.tolerances

  require lenient.is_same_but_for_ranges_and_tolerances(case)
  require every fact: FactId {
    before.get(fact) is none or before.get(fact) == after.get(fact)
  }

  claim every at: Int, view: View {
    controls(lenient, requirement, at, view, world) == controls(case, requirement, at, view, world)
  }

  claim if complies(case, requirement, world) { complies(lenient, requirement, world) }
  claim every at, provision in requirement.provisions {
    if controls(case, requirement, at, present(case), world)
        and provision.standard is some(limit)
        and before.get(limit.fact) == after.get(limit.fact) {
      complies(lenient, requirement, world) == complies(case, requirement, world)
    }
  }

  compliance.same_law(case, lenient, requirement, world)

  // A tolerance bears on a provision only through its limit's fact. The proof is slow without this.
  prove every at, provision in requirement.provisions {
    if provision.standard is some(limit) and before.get(limit.fact) == after.get(limit.fact) {
      compliance.is_allowed(lenient, requirement, at, world)
        == compliance.is_allowed(case, requirement, at, world)
    }
  }
}

// The terms of these claims

// How far a building is on the wrong side of a rate. It's times `per`, so nothing is rounded.
pub spec fn shortfall(
  case: Proposal,
  limit: Test,
  base: FactId,
  stage: Stage,
  world: [Int],
) -> Int {
  has = value_in(case, limit.fact, View { stage, day: case.today() }, world)
  size = value_in(case, base, View { stage, day: case.today() }, world)
  match limit.limit {
    :at_least(rate) => max(rate.value * size - has * rate.per, 0)
    :at_most(rate) => max(has * rate.per - rate.value * size, 0)
    :one_of(_) | :none_of(_) => 0
  }
}
