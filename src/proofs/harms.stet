// Why only a change in a trigger, or in the feature itself, can have put a building in breach, and
// why what's unknown on a past day can't have changed whether it was lawful.
part of harms

proof fn same_triggers_same_breach(
  case: Proposal,
  requirement: Requirement,
  at: Size,
  limit: Test,
  stage: Stage,
  world: World,
  earlier: World,
) {
  spec now = View { stage, day: case.today() }

  require fits(world, case.ranges), controls(case, requirement, at, now, world)
  require requirement.provisions[at].standard == limit, not is_met(case, limit, now, world)
  require every fact: FactId {
    if is_trigger(case, requirement, at, limit, fact, world) {
      value_in(case, fact, now, earlier) == value_in(case, fact, now, world)
    }
  }

  require every provision in requirement.provisions {
    is_met(case, provision.area, now, earlier) == is_met(case, provision.area, now, world)
      and is_met(case, provision.area, now, world)
        == is_met(case, provision.area, present(case), world)
  }

  claim is_applicable(case, requirement.provisions[at], now, earlier)
  claim every other, provision in requirement.provisions {
    if controls(case, requirement, other, now, earlier) {
      provision.standard is some(broken) and not is_met(case, broken, now, earlier)
    }
  }

  same_facts_same_truth(case, requirement.provisions[at].condition, now, world, earlier)
  prove not is_met(case, limit, now, earlier)

  // A higher provision that applies to the earlier facts is at least as strict, so it's broken too.
  prove every other, provision in requirement.provisions {
    if other < at and is_applicable(case, provision, now, earlier) {
      not triggers.could_relieve(provision, limit, case.today())
    }
  }

  prove every tighter: Test {
    if conditions.is_tighter(tighter, limit) { not is_met(case, tighter, now, earlier) }
  } by {
    tighter_is_broken_too(case, tighter, limit, now, earlier)
  }
}

proof fn tighter_is_broken_too(
  case: Proposal,
  tighter: Test,
  limit: Test,
  view: View,
  world: [Int],
) {
  require conditions.is_tighter(tighter, limit), not is_met(case, limit, view, world)
  require if limit.rate_of() is some(base) { value_in(case, base, view, world) >= 0 }
  claim not is_met(case, tighter, view, world)

  spec size = if conditions.amount_of(limit.limit) is some(amount) and amount.base() is some(base) {
    value_in(case, base, view, world)
  } else {
    1
  }

  prove is_met(case, limit, view, world)
    == conditions.admits(limit.limit, value_in(case, limit.fact, view, world), size)
}

proof fn same_facts_same_truth(
  case: Proposal,
  condition: Condition,
  view: View,
  a: [Int],
  b: [Int],
) {
  require every fact: FactId {
    if is_named(fact, condition) {
      value_in(case, fact, view, a) == value_in(case, fact, view, b)
    }
  }

  claim is_true(case, condition, view, a) == is_true(case, condition, view, b)
}

proof fn doubt_covers_every_past(
  case: Proposal,
  requirement: Requirement,
  view: View,
  world: [Int],
  earlier: [Int],
) {
  require could_have_been(case, view.day, world, earlier), case.book.requirements.has(requirement)
  claim every at: Int {
    if controls(case, requirement, at, view, earlier) {
      doubt.may_control(case, requirement, at, view, world)
    }
  }

  known_is_settled(case, view, world, earlier)
}

proof fn known_is_settled(case: Proposal, view: View, world: [Int], earlier: [Int]) {
  require could_have_been(case, view.day, world, earlier)
  claim every condition: Condition {
    if doubt.is_all_known(case, condition, view.day, world) {
      is_true(case, condition, view, earlier) == is_true(case, condition, view, world)
    }
  } by {
    if doubt.is_all_known(case, condition, view.day, world) {
      same_facts_same_truth(case, condition, view, earlier, world)
    }
  }
}

proof fn lawful_in_every_past(
  case: Proposal,
  objecting: Requirement,
  fact: FactId,
  day: Int,
  world: [Int],
  earlier: [Int],
) {
  spec then = View { stage: :existing, day }

  require could_have_been(case, day, world, earlier)
  require lawfulness.was_lawful(
    case,
    lawfulness.Feature { fact, requirement: objecting.name },
    day,
    world,
  )

  claim kept_the_law(case, objecting, fact, day, earlier)

  known_is_settled(case, then, world, earlier)
  prove every limit: Test {
    if doubt.is_all_known(case, :test(limit), day, world) {
      is_met(case, limit, then, earlier) == is_met(case, limit, then, world)
    }
  }

  prove every requirement in case.book.requirements {
    every at: Int {
      if controls(case, requirement, at, then, earlier) {
        doubt.may_control(case, requirement, at, then, world)
      }
    }
  }
}

// Rights against a provision don't depend on what's proposed, except through a variance's
// conditions.
proof fn rights_carry_over(
  case: Proposal,
  requirement: Requirement,
  at: Size,
  limit: Test,
  a: [Int],
  b: [Int],
) {
  require have_same_past(case, a, b), grandfathering.has_rights(case, requirement, at, limit, a)
  require every provision in requirement.provisions {
    is_met(case, provision.area, present(case), a) == is_met(case, provision.area, present(case), b)
  }

  require every variance in case.variances {
    if variances.is_standing(case, variance, a) { variances.is_standing(case, variance, b) }
  }

  claim grandfathering.has_rights(case, requirement, at, limit, b)

  same_past_same_law(case, a, b)
  prove every provision: Provision, day: Int {
    if lawfulness.was_allowed(case, provision, day, a) {
      lawfulness.was_allowed(case, provision, day, b)
    }
  }

  prove every feature: lawfulness.Feature, day: Int {
    if lawfulness.was_lawful(case, feature, day, a) { lawfulness.was_lawful(case, feature, day, b) }
  }

  prove every position: Int, standard: Test, day: Int {
    earning_days.counts_for(case, requirement, position, standard, day, a)
      == earning_days.counts_for(case, requirement, position, standard, day, b)
  }
}

spec fn have_same_past(case: Proposal, a: [Int], b: [Int]) -> Bool {
  every fact: FactId {
    value_of(a, case.variable(fact, :existing)) == value_of(b, case.variable(fact, :existing))
  }
}

proof fn same_past_same_law(case: Proposal, a: [Int], b: [Int]) {
  require have_same_past(case, a, b)

  claim every test: Test, day: Int {
    is_met(case, test, existing_on(day), a) == is_met(case, test, existing_on(day), b)
  }

  claim every condition: Condition, day: Int {
    is_true(case, condition, existing_on(day), a) == is_true(case, condition, existing_on(day), b)
  } by {
    same_facts_same_truth(case, condition, existing_on(day), a, b)
  }

  claim every requirement: Requirement, at: Int, day: Int {
    controls(case, requirement, at, existing_on(day), a)
      == controls(case, requirement, at, existing_on(day), b)
  }

  claim every condition: Condition, day: Int {
    doubt.is_all_known(case, condition, day, a) == doubt.is_all_known(case, condition, day, b)
  }

  claim every requirement: Requirement, at: Int, day: Int {
    doubt.may_control(case, requirement, at, existing_on(day), a)
      == doubt.may_control(case, requirement, at, existing_on(day), b)
  }
}

proof fn same_at_both_stages(case: Proposal, condition: Condition, world: [Int]) {
  spec as_it_stands = existing_on(case.today())

  require every fact: FactId {
    value_in(case, fact, present(case), world) == value_in(case, fact, as_it_stands, world)
  }

  claim is_true(case, condition, present(case), world)
    == is_true(case, condition, as_it_stands, world)
}
