// What a proposal changes neither wins a building rights, nor costs it any without a reason.
part of harms

// A building that would have no rights if nothing changed, as in `same`, gains none by a proposal.
// Unlike the other claims, this one rests on the definition of `has_rights`.
pub proof fn no_proposal_earns_rights(
  case: Proposal,
  requirement: Requirement,
  at: Size,
  limit: Test,
  world: World,
  same: World,
) {
  require changes_nothing(case, requirement, world, same)
  require grandfathering.has_rights(case, requirement, at, limit, world)

  claim any existing_at, provision in requirement.provisions {
    controls(case, requirement, existing_at, present(case), same)
      and provision.standard is some(broken)
      and grandfathering.has_rights(case, requirement, existing_at, broken, same)
  }

  claim complies(case, requirement, same)

  // With no change, the proposed building is the existing one, so it's judged by its own provision.
  spec as_it_stands = View { stage: :existing, day: case.today() }
  same_past_same_law(case, world, same)
  prove every fact: FactId {
    value_in(case, fact, present(case), same) == value_in(case, fact, as_it_stands, same)
  }

  prove every condition: Condition {
    is_true(case, condition, present(case), same) == is_true(case, condition, as_it_stands, same)
  } by {
    same_at_both_stages(case, condition, same)
  }

  prove every existing_at: Size {
    controls(case, requirement, existing_at, present(case), same)
      == controls(case, requirement, existing_at, as_it_stands, world)
  }

  prove every existing_at, provision in requirement.provisions {
    if controls(case, requirement, existing_at, as_it_stands, world)
        and provision.standard is some(broken) {
      grandfathering.has_rights(case, requirement, existing_at, broken, same)
        and growth.is_no_worse(case, broken, same)
    }
  } by {
    if controls(case, requirement, existing_at, as_it_stands, world)
        and provision.standard is some(broken) {
      prove grandfathering.has_rights(case, requirement, existing_at, broken, world)
      rights_carry_over(case, requirement, existing_at, broken, world, same)
    }
  }
}

// A building that's protected if nothing changes, as in `same`, stays so under any proposal that
// the same provision controls, and that makes it no worse or larger and keeps its variances'
// conditions.
pub proof fn no_harmless_change_loses_rights(
  case: Proposal,
  requirement: Requirement,
  at: Size,
  limit: Test,
  world: World,
  same: World,
) {
  spec now = present(case)

  require changes_nothing(case, requirement, world, same)
  require controls(case, requirement, at, now, same), controls(case, requirement, at, now, world)
  require requirement.provisions[at].standard == limit, not is_met(case, limit, now, same)
  require complies(case, requirement, same), not is_slight(case, limit, same)
  require was_as_bad(case, limit, world), had_its_sizes(case, limit.fact, case.today(), world)
  require every variance in case.variances {
    variance.relaxes != requirement.provisions[at].citation
      and is_true(case, variance.condition, now, world)
  }

  claim complies(case, requirement, world)

  rights_carry_over(case, requirement, at, limit, same, world)
}

// A use that's only proposed never counts as an old one. If the proposal changes a fact whose date
// belongs only to the building, then every test of that date judges the proposed building as if it
// began on the day of the review.
pub proof fn no_proposed_use_is_old(case: Proposal, use: FactId, date: FactId, world: World) {
  spec facts = case.book.catalog.facts

  require facts.get(use)?.since == date, facts.get(date)?.is_past == true, date != case.book.built
  require every fact in facts { fact.since != date or fact.scope is :building }
  require value_of(world, case.variable(use, :proposed))
    != value_of(world, case.variable(use, :existing))

  claim every day: Int, cutoff: Day {
    is_met(case, no_later_than(date, cutoff), View { stage: :proposed, day }, world)
      == (case.today() <= cutoff)
  }

  claim every day: Int {
    value_in(case, date, View { stage: :proposed, day }, world) == case.today()
  }
}

// The terms of these claims

// Whether `same` has the parcel and the existing building of `world`, and proposes no change.
pub spec fn changes_nothing(
  case: Proposal,
  requirement: Requirement,
  world: [Int],
  same: [Int],
) -> Bool {
  (every fact: FactId, stage: Stage {
    value_of(same, case.variable(fact, stage)) == value_of(world, case.variable(fact, :existing))
  })
    and every provision in requirement.provisions {
      is_met(case, provision.area, present(case), same)
        == is_met(case, provision.area, present(case), world)
    }
}

pub spec fn no_later_than(date: FactId, cutoff: Day) -> Test {
  Test { fact: date, limit: :at_most(Amount { value: cutoff }) }
}
