// No rights come from a use, a lot, a size or a building that's too new to have earned them.
part of harms

// No rights rest on a use, a lot or a size that came only after the day that earns them. If a
// breach passes with no variance or tolerance, then on some day the feature was there at its
// present size, the provision at `existing_at`, which controls the existing building today, didn't
// control it, and the feature was lawful, whatever the newer facts were then.
pub proof fn no_rights_rest_on_newer_facts(
  case: Proposal,
  requirement: Requirement,
  at: Size,
  existing_at: Size,
  limit: Test,
  world: World,
) {
  spec as_it_stands = View { stage: :existing, day: case.today() }

  require case.book.requirements.has(requirement)
  require controls(case, requirement, at, present(case), world)
  require controls(case, requirement, existing_at, as_it_stands, world)
  require requirement.provisions[at].standard == limit,
    not is_met(case, limit, present(case), world)
  require every variance in case.variances {
    variance.relaxes != requirement.provisions[at].citation
  }

  require complies(case, requirement, world), not is_slight(case, limit, world)

  claim any day in 0..=case.today() {
    value_in(case, dates.start_of(case.book, limit.fact), View { stage: :existing, day }, world)
        <= day
      and had_its_sizes(case, limit.fact, day, world)
      and had_its_base(case, limit, day, world)
      and had_its_building(case, limit.fact, day, world)
      and had_its_choices(case, requirement.provisions[at], day, world)
      and had_its_choices(case, requirement.provisions[existing_at], day, world)
      and every earlier: World {
        if could_have_been(case, day, world, earlier) {
          not controls(case, requirement, existing_at, View { stage: :existing, day }, earlier)
            and kept_the_law(case, requirement, limit.fact, day, earlier)
        }
      }
  }

  // The breach can only have passed by rights, and the day that earned them is the one that's
  // wanted.
  prove grandfathering.has_rights(case, requirement, at, limit, world)
  prove every day: Int {
    if earning_days.counts_for(case, requirement, at, limit, day, world) {
      had_its_sizes(case, limit.fact, day, world) and had_its_base(case, limit, day, world)
    }
  }

  prove every day: Int, earlier: World {
    if earning_days.predates(case, requirement, limit.fact, day, world)
        and could_have_been(case, day, world, earlier) {
      not controls(case, requirement, existing_at, View { stage: :existing, day }, earlier)
        and kept_the_law(case, requirement, limit.fact, day, earlier)
    }
  } by {
    doubt_covers_every_past(case, requirement, View { stage: :existing, day }, world, earlier)
    lawful_in_every_past(case, requirement, limit.fact, day, world, earlier)
  }
}

// A lot that may be vacant is never compliant by grandfathering. If `built` is left out, it may be
// the day of the review, and then only a variance or a tolerance lets the parcel break a limit.
pub proof fn no_empty_lot_has_rights(
  case: Proposal,
  requirement: Requirement,
  at: Size,
  limit: Test,
  world: World,
) {
  require controls(case, requirement, at, present(case), world)
  require requirement.provisions[at].standard == limit
  require case.is_vacant or not had_its_building(case, limit.fact, case.today() - 1, world)
  require complies(case, requirement, world)

  claim is_met(case, limit, present(case), world)
    or is_slight(case, limit, world)
    or any variance in case.variances { variance.relaxes == requirement.provisions[at].citation }
}

// An old building lends no rights to a use or a lot that brought it under a rule. Say that a
// proposal passes, with no variance or tolerance, though it breaks a provision, and that the one at
// `existing_at` has controlled the existing building since `start`. Then whatever its newer facts
// were before, as in `earlier`, the building at either stage would be in breach with those too.
pub proof fn no_newer_fact_borrows_rights(
  case: Proposal,
  requirement: Requirement,
  at: Size,
  existing_at: Size,
  limit: Test,
  start: Day,
  stage: Stage,
  world: World,
  earlier: World,
) {
  spec now = View { stage, day: case.today() }
  spec breached = if stage is :proposed { at } else { existing_at }

  require fits(world, case.ranges), controls(case, requirement, at, present(case), world)
  require start <= case.today(),
    every day in start..=case.today() {
      controls(case, requirement, existing_at, View { stage: :existing, day }, world)
    }

  require requirement.provisions[at].standard == limit,
    not is_met(case, limit, present(case), world)
  require every variance in case.variances {
    variance.relaxes != requirement.provisions[at].citation
  }

  require complies(case, requirement, world), not is_slight(case, limit, world)

  // Only the newer facts and their dates differ, and the parcel is in the same district and
  // overlays.
  require every fact: FactId {
    is_as_new_as(case, fact, start, world)
      or changed_after(case, fact, start - 1, world)
      or is_newer_date(case, fact, start, world)
      or value_in(case, fact, now, earlier) == value_in(case, fact, now, world)
  }

  require every provision in requirement.provisions {
    is_met(case, provision.area, now, earlier) == is_met(case, provision.area, now, world)
      and is_met(case, provision.area, now, world)
        == is_met(case, provision.area, present(case), world)
  }

  claim is_applicable(case, requirement.provisions[breached], now, earlier)
  claim every other, provision in requirement.provisions {
    if controls(case, requirement, other, now, earlier) {
      provision.standard is some(broken) and not is_met(case, broken, now, earlier)
    }
  }

  // The rights were earned before `start`, so no trigger is among the newer facts.
  prove grandfathering.has_rights(case, requirement, at, limit, world)
  prove requirement.provisions[breached].standard is not none
  spec standard = requirement.provisions[breached].standard else limit
  prove any day in 0..start {
    earning_days.counts_for(case, requirement, breached, standard, day, world)
  }

  same_triggers_same_breach(case, requirement, breached, standard, stage, world, earlier)
}

// The terms of these claims

// Whether each measure that a fact is `sized by` already had its value, and the proposal adds
// nothing.
pub spec fn had_its_sizes(case: Proposal, fact: FactId, day: Int, world: [Int]) -> Bool {
  declared = case.book.catalog.facts.get(fact) else return true
  then = View { stage: :existing, day }
  every size in declared.sized_by {
    value_in(case, size, present(case), world) <= value_in(case, size, then, world)
      and if case.book.catalog.facts.get(size)?.since is some(date) {
        value_in(case, date, then, world) <= day
      }
  }
}

// Whether a rate's base already had its value. A building has none until it's built.
pub spec fn had_its_base(case: Proposal, limit: Test, day: Int, world: [Int]) -> Bool {
  id = limit.rate_of() else return true
  base = case.book.catalog.facts.get(id) else return true
  (base.scope is :parcel and base.since is none)
    or value_in(case, base.since else case.book.built, View { stage: :existing, day }, world) <= day
}

// Whether the building already stood, if this is a fact about the parcel.
pub spec fn had_its_building(case: Proposal, fact: FactId, day: Int, world: [Int]) -> Bool {
  case.book.catalog.facts.get(fact)?.scope != :parcel
    or value_in(case, case.book.built, View { stage: :existing, day }, world) <= day
}

// Whether no `was` line shows a later change in a fact that the provision limits or depends on.
pub spec fn had_its_choices(case: Proposal, provision: Provision, day: Int, world: [Int]) -> Bool {
  every fact: FactId {
    if provision.standard?.fact == fact or is_named(fact, provision.condition) {
      not changed_after(case, fact, day, world)
    }
  }
}

// Whether a `was` line gives this fact another value than today's, on this day or a later one. A
// rezoning is a change of law, and not of the parcel.
pub spec fn changed_after(case: Proposal, fact: FactId, day: Int, world: [Int]) -> Bool {
  fact != case.book.district and not case.book.overlays.has(fact) and any former in case.formers {
    former.fact == fact
      and former.value != value_in(case, fact, View { stage: :existing, day }, world)
      and day <= proposal.last_day(former)
  }
}

// Whether things could have been as in `earlier` on that day. Only the facts that came after it
// differ, and the parcel is in the same district and overlays.
pub spec fn could_have_been(case: Proposal, day: Int, world: [Int], earlier: [Int]) -> Bool {
  (every fact: FactId, stage: Stage {
    came_after(case, fact, day, world)
      or value_in(case, fact, View { stage, day }, earlier)
        == value_in(case, fact, View { stage, day }, world)
  })
    and every requirement in case.book.requirements {
      every provision in requirement.provisions {
        every stage: Stage {
          is_met(case, provision.area, View { stage, day }, earlier)
            == is_met(case, provision.area, View { stage, day }, world)
        }
      }
    }
}

// Whether this fact's `since` date is after the day, or it's such a date, and no `was` line says
// what it was then.
pub spec fn came_after(case: Proposal, fact: FactId, day: Int, world: [Int]) -> Bool {
  declared = case.book.catalog.facts.get(fact) else return false
  (declared.since is not none or (declared.is_past and fact != case.book.built))
    and value_in(case, declared.since else fact, View { stage: :existing, day }, world) > day
    and case.former_value(fact, day) is none
}

// Whether the existing building met each limit that controlled this requirement or this fact, or
// else a variance from it.
pub spec fn kept_the_law(
  case: Proposal,
  objecting: Requirement,
  fact: FactId,
  day: Int,
  world: [Int],
) -> Bool {
  then = View { stage: :existing, day }
  every requirement in case.book.requirements {
    every at, provision in requirement.provisions {
      if controls(case, requirement, at, then, world)
          and provision.standard is some(limit)
          and (requirement.name == objecting.name or limit.fact == fact) {
        is_met(case, limit, then, world) or any variance in case.variances {
          variance.relaxes == provision.citation
            and variance.period.includes(day)
            and is_true(case, variance.condition, then, world)
            and is_met(case, variance.limit, then, world)
        }
      }
    }
  }
}

pub spec fn is_as_new_as(case: Proposal, fact: FactId, day: Int, world: [Int]) -> Bool {
  date = case.book.catalog.facts.get(fact)?.since else return false
  value_in(case, date, View { stage: :existing, day }, world) >= day
}

// Whether this is `built` or a `since` date, and is no earlier than the day.
pub spec fn is_newer_date(case: Proposal, date: FactId, day: Int, world: [Int]) -> Bool {
  declared = case.book.catalog.facts.get(date) else return false
  declared.scope is :parcel
    and declared.since is none
    and (date == case.book.built or any fact in case.book.catalog.facts { fact.since == date })
    and value_in(case, date, View { stage: :existing, day }, world) >= day
}
