// The right of something that was lawful before a provision controlled it to continue. These
// modules decide the parts of that:
// - earning_days.stet, which days in the past earn the right;
// - triggers.stet, which facts must already have had their values on such a day;
// - lawfulness.stet, whether a feature was lawful on it;
// - doubt.stet, what isn't known about it;
// - growth.stet, whether a proposal keeps within the right.
import ./book { Requirement }
import ./conditions { Test }
import ./earning_days { earns_rights, picks_existing }
import ./logic/formula { Formula, World, both, holds, negation }
import ./logic/priority
import ./logic/region { fits }
import ./proposal { Proposal }
import ./questions { controls, existing_on, is_met }

// Whether the existing building has rights against the provision at `at`, which sets `standard`.
pub spec fn has_rights(
  case: Proposal,
  requirement: Requirement,
  at: Int,
  standard: Test,
  world: [Int],
) -> Bool {
  not case.is_vacant
    and is_nonconforming(case, requirement, standard, world)
    and any day in 0..=case.today() { earns_rights(case, requirement, at, standard, day, world) }
}

// Whether the building as it stands already breaks a limit that's at least as strict. If it
// doesn't, then it's the proposal, by a change of use say, that takes it further out of compliance.
pub spec fn is_nonconforming(
  case: Proposal,
  requirement: Requirement,
  standard: Test,
  world: [Int],
) -> Bool {
  as_it_stands = existing_on(case.today())
  any existing_at, provision in requirement.provisions {
    controls(case, requirement, existing_at, as_it_stands, world)
      and provision.standard is some(limit)
      and limit.is_as_strict_as(standard)
      and not is_met(case, limit, as_it_stands, world)
  }
}

pub fn rights(case: Proposal, requirement: Requirement, at: Size, standard: Test) -> Formula {
  claim every world: World {
    if fits(world, case.ranges) {
      holds(result, world) == has_rights(case, requirement, at, standard, world)
    }
  }

  if case.is_vacant { return :constant(false) }
  standing = existing_contenders(case, requirement, standard)
  earned = earning_days.any_earns(case, requirement, at, standard, standing)
  both(nonconforming(case, requirement, standard), earned)
}

// Whether each provision applies to the existing building, if that's nonconforming. These are
// repeated for every past day, so one that can't control it, or isn't strict enough, is plainly
// false.
fn existing_contenders(case: Proposal, requirement: Requirement, standard: Test) -> List<Formula> {
  claim result.size == requirement.provisions.size
  claim every world: World {
    if fits(world, case.ranges) and is_nonconforming(case, requirement, standard, world) {
      picks_existing(result, case, requirement, world)
    }
  }

  contenders = questions.contenders(case, requirement, existing_on(case.today()))
  List.filled_by(contenders.size, existing_at => {
    is_strict = requirement.provisions[existing_at].standard is some(limit)
      and limit.is_as_strict_as(standard)
    if is_strict and priority.can_win(contenders, existing_at, case.ranges) {
      contenders[existing_at]
    } else {
      Formula.constant(false)
    }
  })
}

fn nonconforming(case: Proposal, requirement: Requirement, standard: Test) -> Formula {
  claim every world: World {
    if fits(world, case.ranges) {
      holds(result, world) == is_nonconforming(case, requirement, standard, world)
    }
  }

  as_it_stands = existing_on(case.today())
  conforms = requirement.provisions.map(
    provision => if provision.standard is some(limit) and limit.is_as_strict_as(standard) {
      questions.meets(case, limit, as_it_stands)
    } else {
      Formula.constant(true)
    }
  )
  negation(priority.winner_has(questions.contenders(case, requirement, as_it_stands), conforms))
}
