// What must never happen to a parcel's neighbors or its owner. These are stated without the
// definitions of variances, grandfathering and tolerances, so a mistake in those can't hide here
// too.
part proofs/harms

import ./book { Provision, Requirement }
import ./compliance { complies }
import ./conditions { Amount, Condition, Test, is_named }
import ./dates
import ./doubt
import ./earning_days
import ./facts { FactId }
import ./grandfathering
import ./growth
import ./lawfulness
import ./logic/formula { World, value_of }
import ./logic/region { fits }
import ./proposal { Proposal, Stage }
import ./questions {
  View, controls, excess, existing_on, is_applicable, is_met, is_true, present, value_in,
}
import ./ranking
import ./syntax { Day }
import ./triggers { is_trigger }
import ./variances

// The provision that controls is in force and applies, and no other that does takes precedence.
pub proof fn nothing_outranked_controls(
  case: Proposal,
  requirement: Requirement,
  at: Size,
  view: View,
  world: World,
) {
  require case.book.requirements.has(requirement), controls(case, requirement, at, view, world)

  claim is_applicable(case, requirement.provisions[at], view, world)
  claim every other in requirement.provisions {
    if is_applicable(case, other, view, world) {
      not ranking.outranks(other, requirement.provisions[at], case.book.overlays)
    }
  }
}

// If a proposal passes though it breaks the limit that controls it, then either the town granted
// this parcel a variance from that very provision, and it keeps every limit which that one sets in
// its place, or the breach was there already and was as bad, or it's no more than the tolerance on
// that very fact.
pub proof fn no_new_breach_passes(
  case: Proposal,
  requirement: Requirement,
  at: Size,
  limit: Test,
  world: World,
) {
  require controls(case, requirement, at, present(case), world)
  require requirement.provisions[at].standard == limit,
    not is_met(case, limit, present(case), world)
  require complies(case, requirement, world)

  claim was_as_bad(case, limit, world)
    or is_slight(case, limit, world)
    or any variance in case.book.variances {
      variance.parcel == case.parcel
        and variance.relaxes == requirement.provisions[at].citation
        and variance.period.start <= case.today()
        and not (variance.period.until is some(expiry) and expiry <= case.today())
        and is_true(case, variance.condition, present(case), world)
        and every part in case.book.variances {
          if part.citation == variance.citation and part.relaxes == variance.relaxes {
            is_met(case, part.limit, present(case), world)
          }
        }
    }
}

pub spec fn was_as_bad(case: Proposal, limit: Test, world: [Int]) -> Bool {
  as_it_stands = View { stage: :existing, day: case.today() }
  before = value_in(case, limit.fact, as_it_stands, world)
  after = value_in(case, limit.fact, present(case), world)
  not case.is_vacant and match limit.limit {
    :at_most(amount) => excess(case, before, amount, as_it_stands, world)
      >= excess(case, after, amount, present(case), world)
    :at_least(amount) => excess(case, before, amount, as_it_stands, world)
      <= excess(case, after, amount, present(case), world)
    :one_of(_) | :none_of(_) => before == after
  }
}

// Whether the limited fact has a tolerance, and the proposal misses by no more than that.
pub spec fn is_slight(case: Proposal, limit: Test, world: [Int]) -> Bool {
  tolerance = case.book.tolerances.get(limit.fact) else return false
  amount = conditions.amount_of(limit.limit) else return false
  miss =
    excess(case, value_in(case, limit.fact, present(case), world), amount, present(case), world)
  -tolerance.amount * amount.per <= miss <= tolerance.amount * amount.per
}

// Grandfathering never lets a shortfall grow, whichever of a rate's two facts the proposal changes.
pub proof fn no_shortfall_grows(
  case: Proposal,
  requirement: Requirement,
  at: Size,
  limit: Test,
  base: FactId,
  world: World,
) {
  require controls(case, requirement, at, present(case), world)
  require requirement.provisions[at].standard == limit, limit.rate_of() == base
  require every variance in case.variances {
    variance.relaxes != requirement.provisions[at].citation
      or not is_met(case, variance.limit, present(case), world)
  }

  require complies(case, requirement, world)

  claim is_slight(case, limit, world)
    or shortfall(case, limit, base, :proposed, world)
      <= shortfall(case, limit, base, :existing, world)
}

// How far a building is on the wrong side of a rate. It's times `per`, so nothing is rounded.
pub spec fn shortfall(
  case: Proposal,
  limit: Test,
  base: FactId,
  stage: Stage,
  world: [Int],
) -> Int {
  has = value_in(case, limit.fact, View { stage, day: case.today() }, world)
  size = value_in(case, base, View { stage, day: case.today() }, world)
  match limit.limit {
    :at_least(rate) => max(rate.value * size - has * rate.per, 0)
    :at_most(rate) => max(has * rate.per - rate.value * size, 0)
    :one_of(_) | :none_of(_) => 0
  }
}

// An old building lends no rights to a use or a lot that brought it under a rule. Say that a
// proposal passes, with no variance or tolerance, though it breaks a provision, and that the one at
// `existing_at` has controlled the existing building since `start`. Then whatever its newer facts
// were before, as in `earlier`, the building at either stage would be in breach with those too.
pub proof fn no_newer_fact_borrows_rights(
  case: Proposal,
  requirement: Requirement,
  at: Size,
  existing_at: Size,
  limit: Test,
  start: Day,
  stage: Stage,
  world: World,
  earlier: World,
) {
  spec now = View { stage, day: case.today() }
  spec breached = if stage is :proposed { at } else { existing_at }

  require fits(world, case.ranges), controls(case, requirement, at, present(case), world)
  require start <= case.today(),
    every day in start..=case.today() {
      controls(case, requirement, existing_at, View { stage: :existing, day }, world)
    }

  require requirement.provisions[at].standard == limit,
    not is_met(case, limit, present(case), world)
  require every variance in case.variances {
    variance.relaxes != requirement.provisions[at].citation
  }

  require complies(case, requirement, world), not is_slight(case, limit, world)

  // Only the newer facts and their dates differ, and the parcel is in the same district and
  // overlays.
  require every fact: FactId {
    is_as_new_as(case, fact, start, world)
      or changed_after(case, fact, start - 1, world)
      or is_newer_date(case, fact, start, world)
      or value_in(case, fact, now, earlier) == value_in(case, fact, now, world)
  }

  require every provision in requirement.provisions {
    is_met(case, provision.area, now, earlier) == is_met(case, provision.area, now, world)
      and is_met(case, provision.area, now, world)
        == is_met(case, provision.area, present(case), world)
  }

  claim is_applicable(case, requirement.provisions[breached], now, earlier)
  claim every other, provision in requirement.provisions {
    if controls(case, requirement, other, now, earlier) {
      provision.standard is some(broken) and not is_met(case, broken, now, earlier)
    }
  }

  // The rights were earned before `start`, so no trigger is among the newer facts.
  prove grandfathering.has_rights(case, requirement, at, limit, world)
  prove controls(case, requirement, breached, now, world)
  prove requirement.provisions[breached].standard is not none
  spec standard = requirement.provisions[breached].standard else limit
  prove any day in 0..start {
    earning_days.counts_for(case, requirement, breached, standard, day, world)
  }

  same_triggers_same_breach(case, requirement, breached, standard, stage, world, earlier)
}

pub spec fn is_as_new_as(case: Proposal, fact: FactId, day: Int, world: [Int]) -> Bool {
  date = case.book.catalog.facts.get(fact)?.since else return false
  value_in(case, date, View { stage: :existing, day }, world) >= day
}

// Whether a `was` line gives this fact another value than today's, on this day or a later one. A
// rezoning is a change of law, and not of the parcel.
pub spec fn changed_after(case: Proposal, fact: FactId, day: Int, world: [Int]) -> Bool {
  fact != case.book.district and not case.book.overlays.has(fact) and any former in case.formers {
    former.fact == fact
      and former.value != value_in(case, fact, View { stage: :existing, day }, world)
      and day <= proposal.last_day(former)
  }
}

// Whether this is `built` or a `since` date, and is no earlier than the day.
pub spec fn is_newer_date(case: Proposal, date: FactId, day: Int, world: [Int]) -> Bool {
  declared = case.book.catalog.facts.get(date) else return false
  declared.scope is :parcel
    and declared.since is none
    and (date == case.book.built or any fact in case.book.catalog.facts { fact.since == date })
    and value_in(case, date, View { stage: :existing, day }, world) >= day
}

// No rights rest on a use, a lot or a size that came only after the day that earns them. If a
// breach passes with no variance or tolerance, then on some day the feature was there at its
// present size, the provision at `existing_at`, which controls the existing building today, didn't
// control it, and the feature was lawful, whatever the newer facts were then.
pub proof fn no_rights_rest_on_newer_facts(
  case: Proposal,
  requirement: Requirement,
  at: Size,
  existing_at: Size,
  limit: Test,
  world: World,
) {
  require case.book.requirements.has(requirement)
  require controls(case, requirement, at, present(case), world)
  require controls(
    case,
    requirement,
    existing_at,
    View { stage: :existing, day: case.today() },
    world,
  )
  require requirement.provisions[at].standard == limit,
    not is_met(case, limit, present(case), world)
  require every variance in case.variances {
    variance.relaxes != requirement.provisions[at].citation
  }

  require complies(case, requirement, world), not is_slight(case, limit, world)

  claim any day in 0..=case.today() {
    value_in(case, dates.start_of(case.book, limit.fact), View { stage: :existing, day }, world)
        <= day
      and had_its_sizes(case, limit.fact, day, world)
      and had_its_base(case, limit, day, world)
      and had_its_building(case, limit.fact, day, world)
      and had_its_choices(case, requirement.provisions[at], day, world)
      and had_its_choices(case, requirement.provisions[existing_at], day, world)
      and every earlier: World {
        if could_have_been(case, day, world, earlier) {
          not controls(case, requirement, existing_at, View { stage: :existing, day }, earlier)
            and kept_the_law(case, requirement, limit.fact, day, earlier)
        }
      }
  }

  // The breach can only have passed by rights, and the day that earned them is the one that's
  // wanted.
  prove grandfathering.has_rights(case, requirement, at, limit, world)
  prove every day: Int {
    if earning_days.counts_for(case, requirement, at, limit, day, world) {
      had_its_sizes(case, limit.fact, day, world) and had_its_base(case, limit, day, world)
    }
  }

  prove every day: Int, earlier: World {
    if earning_days.predates(case, requirement, limit.fact, day, world)
        and could_have_been(case, day, world, earlier) {
      not controls(case, requirement, existing_at, View { stage: :existing, day }, earlier)
        and kept_the_law(case, requirement, limit.fact, day, earlier)
    }
  } by {
    doubt_covers_every_past(case, requirement, View { stage: :existing, day }, world, earlier)
    lawful_in_every_past(case, requirement, limit.fact, day, world, earlier)
  }
}

// Whether each measure that a fact is `sized by` already had its value, and the proposal adds
// nothing.
pub spec fn had_its_sizes(case: Proposal, fact: FactId, day: Int, world: [Int]) -> Bool {
  declared = case.book.catalog.facts.get(fact) else return true
  then = View { stage: :existing, day }
  every size in declared.sized_by {
    value_in(case, size, present(case), world) <= value_in(case, size, then, world)
      and if case.book.catalog.facts.get(size)?.since is some(date) {
        value_in(case, date, then, world) <= day
      }
  }
}

// Whether a rate's base already had its value. A building has none until it's built.
pub spec fn had_its_base(case: Proposal, limit: Test, day: Int, world: [Int]) -> Bool {
  id = limit.rate_of() else return true
  base = case.book.catalog.facts.get(id) else return true
  (base.scope is :parcel and base.since is none)
    or value_in(case, base.since else case.book.built, View { stage: :existing, day }, world) <= day
}

// Whether the building already stood, if this is a fact about the parcel.
pub spec fn had_its_building(case: Proposal, fact: FactId, day: Int, world: [Int]) -> Bool {
  case.book.catalog.facts.get(fact)?.scope != :parcel
    or value_in(case, case.book.built, View { stage: :existing, day }, world) <= day
}

// Whether no `was` line shows a later change in a fact that the provision limits or depends on.
pub spec fn had_its_choices(case: Proposal, provision: Provision, day: Int, world: [Int]) -> Bool {
  every fact: FactId {
    if provision.standard?.fact == fact or is_named(fact, provision.condition) {
      not changed_after(case, fact, day, world)
    }
  }
}

// Whether things could have been as in `earlier` on that day. Only the facts that came after it
// differ, and the parcel is in the same district and overlays.
pub spec fn could_have_been(case: Proposal, day: Int, world: [Int], earlier: [Int]) -> Bool {
  (every fact: FactId, stage: Stage {
    came_after(case, fact, day, world)
      or value_in(case, fact, View { stage, day }, earlier)
        == value_in(case, fact, View { stage, day }, world)
  })
    and every requirement in case.book.requirements {
      every provision in requirement.provisions {
        every stage: Stage {
          is_met(case, provision.area, View { stage, day }, earlier)
            == is_met(case, provision.area, View { stage, day }, world)
        }
      }
    }
}

// Whether this fact's `since` date is after the day, or it's such a date, and no `was` line says
// what it was then.
pub spec fn came_after(case: Proposal, fact: FactId, day: Int, world: [Int]) -> Bool {
  declared = case.book.catalog.facts.get(fact) else return false
  (declared.since is not none or (declared.is_past and fact != case.book.built))
    and value_in(case, declared.since else fact, View { stage: :existing, day }, world) > day
    and case.former_value(fact, day) is none
}

// Whether the existing building met each limit that controlled this requirement or this fact, or
// else a variance from it.
pub spec fn kept_the_law(
  case: Proposal,
  objecting: Requirement,
  fact: FactId,
  day: Int,
  world: [Int],
) -> Bool {
  then = View { stage: :existing, day }
  every requirement in case.book.requirements {
    every at, provision in requirement.provisions {
      if controls(case, requirement, at, then, world)
          and provision.standard is some(limit)
          and (requirement.name == objecting.name or limit.fact == fact) {
        is_met(case, limit, then, world) or any variance in case.variances {
          variance.relaxes == provision.citation
            and variance.period.includes(day)
            and is_true(case, variance.condition, then, world)
            and is_met(case, variance.limit, then, world)
        }
      }
    }
  }
}

// A building that would have no rights if nothing changed, as in `same`, gains none by a proposal.
pub proof fn no_proposal_earns_rights(
  case: Proposal,
  requirement: Requirement,
  at: Size,
  limit: Test,
  world: World,
  same: World,
) {
  require changes_nothing(case, requirement, world, same)
  require grandfathering.has_rights(case, requirement, at, limit, world)

  claim any existing_at, provision in requirement.provisions {
    controls(case, requirement, existing_at, present(case), same)
      and provision.standard is some(broken)
      and grandfathering.has_rights(case, requirement, existing_at, broken, same)
  }

  claim complies(case, requirement, same)

  // With no change, the proposed building is the existing one, so it's judged by its own provision.
  spec as_it_stands = View { stage: :existing, day: case.today() }
  same_past_same_law(case, world, same)
  prove every fact: FactId {
    value_in(case, fact, present(case), same) == value_in(case, fact, as_it_stands, same)
  }

  prove every condition: Condition {
    is_true(case, condition, present(case), same) == is_true(case, condition, as_it_stands, same)
  } by {
    same_at_both_stages(case, condition, same)
  }

  prove every existing_at: Size {
    controls(case, requirement, existing_at, present(case), same)
      == controls(case, requirement, existing_at, as_it_stands, world)
  }

  prove every existing_at, provision in requirement.provisions {
    if controls(case, requirement, existing_at, as_it_stands, world)
        and provision.standard is some(broken) {
      grandfathering.has_rights(case, requirement, existing_at, broken, same)
        and growth.is_no_worse(case, broken, same)
    }
  } by {
    if controls(case, requirement, existing_at, as_it_stands, world)
        and provision.standard is some(broken) {
      prove grandfathering.has_rights(case, requirement, existing_at, broken, world)
      rights_carry_over(case, requirement, existing_at, broken, world, same)
    }
  }
}

// A building that's protected if nothing changes, as in `same`, stays so under any proposal that
// the same provision controls, and that makes it no worse or larger and keeps its variances'
// conditions.
pub proof fn no_harmless_change_loses_rights(
  case: Proposal,
  requirement: Requirement,
  at: Size,
  limit: Test,
  world: World,
  same: World,
) {
  spec now = present(case)

  require changes_nothing(case, requirement, world, same)
  require controls(case, requirement, at, now, same), controls(case, requirement, at, now, world)
  require requirement.provisions[at].standard == limit, not is_met(case, limit, now, same)
  require complies(case, requirement, same), not is_slight(case, limit, same)
  require was_as_bad(case, limit, world), had_its_sizes(case, limit.fact, case.today(), world)
  require every variance in case.variances {
    variance.relaxes != requirement.provisions[at].citation
      and is_true(case, variance.condition, now, world)
  }

  claim complies(case, requirement, world)

  rights_carry_over(case, requirement, at, limit, same, world)
}

// Whether `same` has the parcel and the existing building of `world`, and proposes no change.
pub spec fn changes_nothing(
  case: Proposal,
  requirement: Requirement,
  world: [Int],
  same: [Int],
) -> Bool {
  (every fact: FactId, stage: Stage {
    value_of(same, case.variable(fact, stage)) == value_of(world, case.variable(fact, :existing))
  })
    and every provision in requirement.provisions {
      is_met(case, provision.area, present(case), same)
        == is_met(case, provision.area, present(case), world)
    }
}

// A lot that may be vacant is never compliant by grandfathering. If `built` is left out, it may be
// the day of the review, and then only a variance or a tolerance lets the parcel break a limit.
pub proof fn no_empty_lot_has_rights(
  case: Proposal,
  requirement: Requirement,
  at: Size,
  limit: Test,
  world: World,
) {
  require controls(case, requirement, at, present(case), world)
  require requirement.provisions[at].standard == limit
  require case.is_vacant or not had_its_building(case, limit.fact, case.today() - 1, world)
  require complies(case, requirement, world)

  claim is_met(case, limit, present(case), world)
    or is_slight(case, limit, world)
    or any variance in case.variances { variance.relaxes == requirement.provisions[at].citation }
}

// A use that's only proposed never counts as an old one. If the proposal changes a fact whose date
// belongs only to the building, then every test of that date judges the proposed building as if it
// began on the day of the review.
pub proof fn no_proposed_use_is_old(case: Proposal, use: FactId, date: FactId, world: World) {
  spec facts = case.book.catalog.facts

  require facts.get(use)?.since == date, facts.get(date)?.is_past == true, date != case.book.built
  require every fact in facts { fact.since != date or fact.scope is :building }
  require value_of(world, case.variable(use, :proposed))
    != value_of(world, case.variable(use, :existing))

  claim every day: Int, cutoff: Day {
    is_met(case, no_later_than(date, cutoff), View { stage: :proposed, day }, world)
      == (case.today() <= cutoff)
  }

  claim every day: Int {
    value_in(case, date, View { stage: :proposed, day }, world) == case.today()
  }
}

pub spec fn no_later_than(date: FactId, cutoff: Day) -> Test {
  Test { fact: date, limit: :at_most(Amount { value: cutoff }) }
}

// Adding tolerances to a book, to make that of `lenient`, never changes which provision controls or
// turns a pass into a failure. Nor does it forgive anything under a limit on another fact.
pub proof fn tolerances_only_forgive_their_own_facts(
  case: Proposal,
  lenient: Proposal,
  requirement: Requirement,
  world: World,
) {
  spec before = case.book.tolerances
  spec after = lenient.book.tolerances

  require lenient.is_same_but_for_ranges_and_tolerances(case)
  require every fact: FactId {
    before.get(fact) is none or before.get(fact) == after.get(fact)
  }

  claim every at: Int, view: View {
    controls(lenient, requirement, at, view, world) == controls(case, requirement, at, view, world)
  }

  claim if complies(case, requirement, world) { complies(lenient, requirement, world) }
  claim every at, provision in requirement.provisions {
    if controls(case, requirement, at, present(case), world)
        and provision.standard is some(limit)
        and before.get(limit.fact) == after.get(limit.fact) {
      complies(lenient, requirement, world) == complies(case, requirement, world)
    }
  }

  compliance.same_law(case, lenient, requirement, world)

  // A tolerance bears on a provision only through its limit's fact. The proof is slow without this.
  prove every at, provision in requirement.provisions {
    if provision.standard is some(limit) and before.get(limit.fact) == after.get(limit.fact) {
      compliance.is_allowed(lenient, requirement, at, world)
        == compliance.is_allowed(case, requirement, at, world)
    }
  }
}
