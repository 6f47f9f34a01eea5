// Why only a change in a trigger, or in the feature itself, can have put a building in breach.
part of harms

proof fn same_triggers_same_breach(
  case: Proposal,
  requirement: Requirement,
  at: Size,
  limit: Test,
  world: World,
  former: World,
) {
  spec now = present(case)

  require fits(world, case.ranges), controls(case, requirement, at, now, world)
  require requirement.provisions[at].standard == limit, not is_met(case, limit, now, world)
  require every fact: FactId {
    if fact == limit.fact or is_trigger(case, requirement, at, limit, fact, world) {
      value_in(case, fact, now, former) == value_in(case, fact, now, world)
    }
  }

  require every provision in requirement.provisions {
    is_met(case, provision.area, now, former) == is_met(case, provision.area, now, world)
  }

  claim is_applicable(case, requirement.provisions[at], now, former)
  claim every other, provision in requirement.provisions {
    if controls(case, requirement, other, now, former) {
      provision.standard is some(own) and not is_met(case, own, now, former)
    }
  }

  same_truth(case, requirement.provisions[at].condition, world, former)
  prove is_applicable(case, requirement.provisions[at], now, former)
  prove not is_met(case, limit, now, former)
  prove every other, provision in requirement.provisions {
    if other < at and is_applicable(case, provision, now, former) {
      not triggers.could_relieve(provision, limit, case.today())
    }
  } by {
    if not (any fact: FactId {
      is_named(fact, provision.condition)
        and not is_trigger(case, requirement, at, limit, fact, world)
    }) {
      same_truth(case, provision.condition, world, former)
    }
  }
}

proof fn same_truth(case: Proposal, condition: Condition, a: [Int], b: [Int]) {
  require every fact: FactId {
    if is_named(fact, condition) {
      value_in(case, fact, present(case), a) == value_in(case, fact, present(case), b)
    }
  }

  claim is_true(case, condition, present(case), a) == is_true(case, condition, present(case), b)
}
