// Why it's enough to try the last day of each stretch in which the law stood still. A later
// day of a stretch is as good as an earlier one, since no less is known about it.
part of earning_days

proof fn last_days_suffice(
  case: Proposal,
  requirement: Requirement,
  fact: FactId,
  days: [Int],
  day: Day,
  world: [Int],
) {
  spec feature = Feature { fact, requirement: requirement.name }

  require fits(world, case.ranges), day <= case.today(), days.has(case.today())
  require every each in 0..case.today() {
    days.has(each) or lawfulness.is_same_law(case, feature, requirement, each, each + 1)
  }

  require predates(case, requirement, fact, day, world)

  claim any last in days {
    day <= last and predates(case, requirement, fact, last, world)
  }

  decreases case.today() - day

  if not days.has(day) {
    no_more_doubt(case, requirement, day, day + 1, world)
    still_lawful(case, feature, requirement, day, day + 1, world)
    last_days_suffice(case, requirement, fact, days, day + 1, world)
  }
}

proof fn still_lawful(
  case: Proposal,
  feature: Feature,
  objecting: Requirement,
  a: Int,
  b: Int,
  world: [Int],
) {
  require fits(world, case.ranges), a <= b
  require lawfulness.is_same_law(case, feature, objecting, a, b),
    was_lawful(case, feature, a, world)
  claim was_lawful(case, feature, b, world)

  still_known(case, a, b, world)
  prove every provision: Provision {
    if lawfulness.was_allowed(case, provision, a, world) {
      lawfulness.was_allowed(case, provision, b, world)
    }
  } by {
    prove every variance in case.variances {
      questions.is_true(case, variance.condition, existing_on(a), world)
        == questions.is_true(case, variance.condition, existing_on(b), world)
    } by {
      same_parcel_same_truth(case, variance.condition, a, b, world)
    }
  }

  prove every requirement in case.book.requirements {
    lawfulness.was_lawful_under(case, feature, requirement, b, world)
  } by {
    if feature.concerns(requirement) { no_more_doubt(case, requirement, a, b, world) }
  }
}

proof fn no_more_doubt(case: Proposal, requirement: Requirement, a: Int, b: Int, world: [Int]) {
  require fits(world, case.ranges), a <= b
  require lawfulness.is_steady(case, requirement, a, b), lawfulness.is_same_parcel(case, a, b)
  claim every at: Int {
    if may_control(case, requirement, at, existing_on(b), world) {
      may_control(case, requirement, at, existing_on(a), world)
    }
  }

  prove every provision in requirement.provisions {
    (not doubt.may_apply(case, provision, existing_on(b), world)
        or doubt.may_apply(case, provision, existing_on(a), world))
      and (not doubt.must_apply(case, provision, existing_on(a), world)
        or doubt.must_apply(case, provision, existing_on(b), world))
  } by {
    same_parcel_same_truth(case, provision.condition, a, b, world)
  }
}

proof fn still_known(case: Proposal, a: Int, b: Int, world: [Int]) {
  require lawfulness.is_same_parcel(case, a, b), a <= b
  claim every condition: conditions.Condition {
    if doubt.is_all_known(case, condition, a, world) {
      doubt.is_all_known(case, condition, b, world)
    }
  }
}

proof fn same_parcel_same_truth(
  case: Proposal,
  condition: conditions.Condition,
  a: Int,
  b: Int,
  world: [Int],
) {
  require every fact: FactId { case.former_value(fact, a) == case.former_value(fact, b) }
  claim questions.is_true(case, condition, existing_on(a), world)
    == questions.is_true(case, condition, existing_on(b), world)
}
