// Which provision controls a requirement, and why the proposal passes or fails under it.
import ./book { Requirement, Variance }
import ./compliance { Basis, Ground, gives_reason, is_allowed }
import ./grandfathering
import ./logic/formula { Formula, World, holds }
import ./logic/priority
import ./logic/region { fits }
import ./logic/search
import ./proposal { Proposal }
import ./questions { controls, is_applicable, present }
import ./reasons { is_reason }
import ./variances

// `at` is the provision's position in its requirement.
pub data Ruling { at: Size, basis: Basis, variance: Variance? }

// Whether this ruling names the provision that controls, and the result that it really gives, and
// the reason.
pub spec fn is_right(
  ruling: Ruling,
  case: Proposal,
  requirement: Requirement,
  world: [Int],
) -> Bool {
  fits(world, case.ranges)
    and controls(case, requirement, ruling.at, present(case), world)
    and ruling.basis.passes == is_allowed(case, requirement, ruling.at, world)
    and is_reason(ruling.basis, ruling.variance, case, requirement, ruling.at, world)
}

// Every ruling that some way to fill in the missing facts would lead to.
pub fn possible_rulings(case: Proposal, requirement: Requirement) -> List<Ruling> {
  // Nothing is cited that couldn't control.
  claim every ruling in result {
    any world: World { is_right(ruling, case, requirement, world) }
  }

  // Whatever the missing facts are, the provision that controls is cited.
  claim every world: World, at: Size {
    if fits(world, case.ranges) and controls(case, requirement, at, present(case), world) {
      any ruling in result {
        ruling.at == at and is_right(ruling, case, requirement, world)
      }
    }
  }

  contenders = questions.contenders(case, requirement, present(case))
  var rulings = List<Ruling>()
  for at in 0..contenders.size {
    invariant every world: World, done: Size {
      if done < at
          and fits(world, case.ranges)
          and controls(case, requirement, done, present(case), world) {
        any ruling in rulings {
          ruling.at == done and is_right(ruling, case, requirement, world)
        }
      }
    }

    rulings.append(rulings_under(case, requirement, at, priority.winner_is(contenders, at)))
  }

  rulings
}

fn rulings_under(
  case: Proposal,
  requirement: Requirement,
  at: Size,
  in_control: Formula,
) -> List<Ruling> {
  proved require every world: World {
    if fits(world, case.ranges) {
      holds(in_control, world) == controls(case, requirement, at, present(case), world)
    }
  }

  claim every ruling in result {
    ruling.at == at and any world: World { is_right(ruling, case, requirement, world) }
  }

  claim every world: World {
    if fits(world, case.ranges) and holds(in_control, world) {
      any ruling in result { is_right(ruling, case, requirement, world) }
    }
  }

  if not search.is_possible([in_control], case.ranges) { return [] }
  supposed = compliance.supposing(case, requirement, at)
  prove every world: World, basis: Basis, variance: Variance? {
    is_reason(basis, variance, supposed, requirement, at, world)
      == is_reason(basis, variance, case, requirement, at, world)
  } by {
    compliance.ranges_are_not_law(case, supposed, requirement, at, world)
  }

  grounds = all_grounds(supposed, requirement, at)
  conditions = grounds.map(ground => ground.when)
  var rulings = List<Ruling>()
  for position, ground in grounds {
    invariant every ruling in rulings {
      ruling.at == at and any world: World { is_right(ruling, case, requirement, world) }
    }

    invariant every world: World {
      if fits(world, case.ranges) and holds(in_control, world) {
        (every done in 0..position { not holds(conditions[done], world) })
          or any ruling in rulings { is_right(ruling, case, requirement, world) }
      }
    }

    if search.is_possible([in_control, priority.winner_is(conditions, position)], case.ranges) {
      rulings.push(Ruling { at, basis: ground.basis, variance: ground.variance })
    }
  }

  rulings
}

// The first of these that holds explains the result, and the last always holds.
fn all_grounds(case: Proposal, requirement: Requirement, at: Size) -> List<Ground> {
  claim result.size > 0 and result[result.size - 1].when is :constant(true)
  claim every world: World {
    if fits(world, case.ranges) { gives_reason(result, case, requirement, at, world) }
  }

  claim every world: World {
    every position, ground in result {
      if fits(world, case.ranges)
          and holds(ground.when, world)
          and every earlier in 0..position { not holds(result[earlier].when, world) } {
        ground.basis.passes == is_allowed(case, requirement, at, world)
      }
    }
  }

  compliance.ways_to_pass(case, requirement, at)
    + near_misses(case, requirement, at)
    + [Ground { basis: :violated, when: :constant(true) }]
}

// The exceptions that come close, so that a failure can say why they don't help.
fn near_misses(case: Proposal, requirement: Requirement, at: Size) -> List<Ground> {
  claim every ground in result { not ground.basis.passes }
  claim every world: World {
    if fits(world, case.ranges) and not is_allowed(case, requirement, at, world) {
      gives_reason(result, case, requirement, at, world)
    }
  }

  claim every world: World {
    if fits(world, case.ranges) and not is_allowed(case, requirement, at, world) {
      (any ground in result { holds(ground.when, world) })
        or is_reason(:violated, none, case, requirement, at, world)
    }
  }

  provision = requirement.provisions[at]
  granted = case.variances.filter(variance => variances.covers(variance, provision, case.today()))
  exceeded = granted.map(variance => Ground {
    basis: :beyond_variance,
    when: questions.satisfies(case, variance.condition, present(case)),
    variance,
  })

  unmet = granted.map(variance => Ground {
    basis: :variance_conditions_unmet,
    when: :constant(true),
    variance,
  })

  standard = provision.standard else return []
  rights = grandfathering.rights(case, requirement, at, standard)
  exceeded + [Ground { basis: :beyond_grandfathering, when: rights }] + unmet
}

// Whether it's possible that none of the requirement's provisions applies.
pub spec fn could_lack_provision(case: Proposal, requirement: Requirement) -> Bool {
  any world: World {
    fits(world, case.ranges) and every provision in requirement.provisions {
      not is_applicable(case, provision, present(case), world)
    }
  }
}

pub fn may_not_apply(case: Proposal, requirement: Requirement) -> Bool {
  claim result == could_lack_provision(case, requirement)

  contenders = questions.contenders(case, requirement, present(case))
  search.is_possible([formula.negation(formula.any_of(contenders))], case.ranges)
}
