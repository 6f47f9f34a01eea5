// Which requirements are to blame when a proposal can't meet them all together.
import ./book { Requirement }
import ./compliance { always_fails, complies }
import ./logic/formula { Formula, World, holds }
import ./logic/region { fits }
import ./logic/search { all_hold }
import ./proposal { Proposal }

// Whether one of the named requirements fails whatever the missing facts are, and that wouldn't be
// so with any of them left out.
pub spec fn is_conflict(names: [Text], case: Proposal) -> Bool {
  (every world: World {
    if fits(world, case.ranges) {
      any requirement in case.book.requirements {
        names.has(requirement.name) and not complies(case, requirement, world)
      }
    }
  })
    and every name in names {
      (any requirement in case.book.requirements { requirement.name == name })
        and any world: World {
          fits(world, case.ranges) and meets_the_rest(name, names, case, world)
        }
    }
}

pub spec fn meets_the_rest(left_out: Text, names: [Text], case: Proposal, world: [Int]) -> Bool {
  every requirement in case.book.requirements {
    if names.has(requirement.name) and requirement.name != left_out {
      complies(case, requirement, world)
    }
  }
}

// Drops each requirement in turn, and puts it back if the rest could then be met.
pub fn smallest(case: Proposal) -> List<Text> {
  proved require always_fails(case, case.book.requirements)
  claim is_conflict(result, case)

  requirements = case.book.requirements
  var goals = requirements.map(requirement => compliance.compliance(case, requirement))
  var names = List<Text>()
  for at, requirement in requirements {
    invariant goals.size == requirements.size
    invariant every name in names {
      any done in 0..at { requirements[done].name == name }
    }

    invariant every world: World {
      every position, each in requirements {
        if fits(world, case.ranges) {
          holds(goals[position], world)
            == (complies(case, each, world) or (position < at and not names.has(each.name)))
        }
      }
    }

    invariant every world: World { not (fits(world, case.ranges) and all_hold(goals, world)) }
    invariant every name in names {
      any world: World {
        fits(world, case.ranges) and every position, each in requirements {
          each.name == name or holds(goals[position], world)
        }
      }
    }

    dropped = replace(edit goals[at], :constant(true))
    if search.is_possible(goals, case.ranges) {
      goals[at] = dropped
      names.push(requirement.name)
    }
  }

  names
}
