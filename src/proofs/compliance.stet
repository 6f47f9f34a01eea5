// Once every fact has a value, it makes no difference what ranges they were first known to lie in.
part of compliance

pub proof fn ranges_are_not_law(
  a: Proposal,
  b: Proposal,
  requirement: Requirement,
  at: Size,
  world: [Int],
) {
  require b.is_same_but_for_ranges(a)
  claim is_allowed(a, requirement, at, world) == is_allowed(b, requirement, at, world)
  claim every basis: Basis, variance: Variance? {
    is_reason(basis, variance, a, requirement, at, world)
      == is_reason(basis, variance, b, requirement, at, world)
  }

  same_law(a, b, requirement, world)
}

// Tolerances make no difference to what's met, what controls, what was lawful or who has rights.
pub proof fn same_law(a: Proposal, b: Proposal, requirement: Requirement, world: [Int]) {
  require b.is_same_but_for_ranges_and_tolerances(a)

  claim every fact: facts.FactId, view: questions.View {
    questions.value_in(a, fact, view, world) == questions.value_in(b, fact, view, world)
  }

  claim every test: conditions.Test, view: questions.View {
    is_met(a, test, view, world) == is_met(b, test, view, world)
  }

  claim every condition: conditions.Condition, view: questions.View {
    questions.is_true(a, condition, view, world) == questions.is_true(b, condition, view, world)
  } by {
    same_tests_same_truth(a, b, condition, view, world)
  }

  claim every each: Requirement, position: Int, view: questions.View {
    controls(a, each, position, view, world) == controls(b, each, position, view, world)
  }

  claim every condition: conditions.Condition, day: Int {
    doubt.is_all_known(a, condition, day, world) == doubt.is_all_known(b, condition, day, world)
  }

  claim every each: Requirement, position: Int, view: questions.View {
    doubt.may_control(a, each, position, view, world)
      == doubt.may_control(b, each, position, view, world)
  }

  claim every provision: book.Provision, day: Int {
    lawfulness.was_allowed(a, provision, day, world)
      == lawfulness.was_allowed(b, provision, day, world)
  }

  claim every feature: lawfulness.Feature, day: Int {
    lawfulness.was_lawful(a, feature, day, world) == lawfulness.was_lawful(b, feature, day, world)
  }

  claim every at: Size, standard: conditions.Test, day: Int {
    earning_days.counts_for(a, requirement, at, standard, day, world)
      == earning_days.counts_for(b, requirement, at, standard, day, world)
  }

  claim every at: Size, standard: conditions.Test, day: Int {
    earning_days.earns_rights(a, requirement, at, standard, day, world)
      == earning_days.earns_rights(b, requirement, at, standard, day, world)
  }

  claim every at: Size, standard: conditions.Test {
    has_rights(a, requirement, at, standard, world)
      == has_rights(b, requirement, at, standard, world)
  }
}

proof fn same_tests_same_truth(
  a: Proposal,
  b: Proposal,
  condition: conditions.Condition,
  view: questions.View,
  world: [Int],
) {
  require every test: conditions.Test {
    is_met(a, test, view, world) == is_met(b, test, view, world)
  }

  claim questions.is_true(a, condition, view, world) == questions.is_true(b, condition, view, world)
}
