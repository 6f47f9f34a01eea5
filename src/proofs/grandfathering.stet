// Why it's enough to try the last day of each stretch in which the law stood still.
part of grandfathering

proof fn last_days_suffice(
  case: Proposal,
  requirement: Requirement,
  at: Int,
  fact: FactId,
  days: [Int],
  day: Day,
  world: [Int],
) {
  spec feature = Feature { fact, requirement: requirement.name }

  require fits(world, case.ranges), day <= case.today(), days.has(case.today())
  require every each in 0..case.today() {
    days.has(each) or history.is_same_law(case, feature, requirement, each, each + 1)
  }

  require predates(case, requirement, at, fact, day, world)

  claim any last in days {
    day <= last and predates(case, requirement, at, fact, last, world)
  }

  decreases case.today() - day

  if not days.has(day) {
    same_control(case, requirement, :proposed, day, day + 1, world)
    same_lawfulness(case, feature, requirement, day, day + 1, world)
    last_days_suffice(case, requirement, at, fact, days, day + 1, world)
  }
}

proof fn same_lawfulness(
  case: Proposal,
  feature: Feature,
  own: Requirement,
  a: Int,
  b: Int,
  world: [Int],
) {
  require fits(world, case.ranges)
  require history.is_same_law(case, feature, own, a, b), was_lawful(case, feature, a, world)
  claim was_lawful(case, feature, b, world)

  prove every provision: Provision {
    history.was_allowed(case, provision, a, world) == history.was_allowed(case, provision, b, world)
  } by {
    prove every variance in case.variances {
      questions.is_true(case, variance.condition, existing_on(a), world)
        == questions.is_true(case, variance.condition, existing_on(b), world)
    } by {
      same_truth(case, variance.condition, :existing, a, b, world)
    }
  }

  prove every requirement in case.book.requirements {
    history.was_lawful_under(case, feature, requirement, b, world)
  } by {
    if feature.concerns(requirement) { same_control(case, requirement, :existing, a, b, world) }
  }
}

proof fn same_control(
  case: Proposal,
  requirement: Requirement,
  stage: Stage,
  a: Int,
  b: Int,
  world: [Int],
) {
  require fits(world, case.ranges)
  require history.is_steady(case, requirement, a, b), history.is_same_parcel(case, a, b)
  claim every at: Int {
    controls(case, requirement, at, View { stage, day: a }, world)
      == controls(case, requirement, at, View { stage, day: b }, world)
  }

  prove every provision in requirement.provisions {
    questions.is_applicable(case, provision, View { stage, day: a }, world)
      == questions.is_applicable(case, provision, View { stage, day: b }, world)
  } by {
    same_truth(case, provision.condition, stage, a, b, world)
  }
}

proof fn same_truth(
  case: Proposal,
  condition: conditions.Condition,
  stage: Stage,
  a: Int,
  b: Int,
  world: [Int],
) {
  require every fact: FactId { case.former_value(fact, a) == case.former_value(fact, b) }
  claim questions.is_true(case, condition, View { stage, day: a }, world)
    == questions.is_true(case, condition, View { stage, day: b }, world)
}
