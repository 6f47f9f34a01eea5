// Lists of conditions in which the first one that holds wins.
import ./formula { Formula, World, both, holds, negation }
import ./region { Range, fits }
import ./search

pub spec fn wins(conditions: [Formula], at: Int, world: [Int]) -> Bool {
  0 <= at < conditions.size
    and holds(conditions[at], world)
    and every earlier in 0..at { not holds(conditions[earlier], world) }
}

pub fn winner_is(conditions: [Formula], at: Size) -> Formula {
  require at < conditions.size
  claim every world: World { holds(result, world) == wins(conditions, at, world) }

  if conditions[at] is :constant(false) { return :constant(false) }
  both(conditions[at], negation(formula.any_of(conditions[..at])))
}

pub fn can_win(conditions: [Formula], at: Size, ranges: [Range]) -> Bool {
  require at < conditions.size
  claim result == any world: World { fits(world, ranges) and wins(conditions, at, world) }

  search.is_possible([winner_is(conditions, at)], ranges)
}

// Whether the winner's outcome holds. If nothing wins, this holds.
pub fn winner_has(conditions: [Formula], outcomes: [Formula]) -> Formula {
  require outcomes.size == conditions.size
  claim every world: World {
    holds(result, world) == every at in 0..conditions.size {
      if wins(conditions, at, world) { holds(outcomes[at], world) }
    }
  }

  var rest = Formula.constant(true)
  for at in reverse 0..conditions.size {
    invariant every world: World {
      holds(rest, world) == every i in at..conditions.size {
        if holds(conditions[i], world) and every j in at..i { not holds(conditions[j], world) } {
          holds(outcomes[i], world)
        }
      }
    }

    rest = formula.choose(conditions[at], outcomes[at], rest)
  }

  rest
}
