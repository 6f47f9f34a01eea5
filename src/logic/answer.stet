// Answers whether some formulas all hold, when each variable is only known to lie in a range.
import ./formula { Formula, Variable, World, holds, negation }
import ./region { Range, fits }
import ./search { all_hold, is_possible }
import ./twin

pub type Answer = yes | no | depends_on(List<Variable>)

// Whether changing this variable alone can turn a world that passes into one that fails.
pub spec fn matters(variable: Variable, goals: [Formula], ranges: [Range]) -> Bool {
  any passing: World, failing: World {
    is_pair(passing, failing, variable, ranges)
      and all_hold(goals, passing)
      and not all_hold(goals, failing)
  }
}

pub spec fn is_pair(a: [Int], b: [Int], variable: Variable, ranges: [Range]) -> Bool {
  fits(a, ranges) and fits(b, ranges) and twin.agree_except(a, b, variable)
}

pub fn decide(goals: [Formula], ranges: [Range]) -> Answer {
  claim (result is :yes) == every world: World {
    if fits(world, ranges) { all_hold(goals, world) }
  }

  claim (result is :no) == every world: World {
    if fits(world, ranges) { not all_hold(goals, world) }
  }

  claim if result is :depends_on(variables) {
    every variable: Variable {
      variables.has(variable) == (variable < ranges.size and matters(variable, goals, ranges))
    }
  }

  // An open answer always names something.
  claim if result is :depends_on(variables) { variables.size > 0 }

  if not is_possible(goals, ranges) { return :no }
  if not goals.any(goal => is_possible([negation(goal)], ranges)) { return :yes }

  // This walks every formula, so it's done once and not for each variable.
  if goals.any(goal => twin.mentions(goal, ranges.size)) {
    panic("each variable in a formula has a range")
  }

  var variables = List<Variable>()
  for variable in 0..ranges.size {
    if can_flip(variable, goals, ranges) { variables.push(variable) }
  }

  prove every passing: World, failing: World {
    if fits(passing, ranges)
        and fits(failing, ranges)
        and all_hold(goals, passing)
        and not all_hold(goals, failing) {
      any variable in 0..ranges.size { matters(variable, goals, ranges) }
    }
  } by {
    some_variable_matters(goals, ranges, passing, failing, 0)
  }

  :depends_on(variables)
}

// Whether no goal depends on this variable, so that it can serve as another's twin.
spec fn leave_spare(goals: [Formula], spare: Variable) -> Bool {
  every goal in goals {
    every a: World, b: World {
      if twin.agree_except(a, b, spare) { holds(goal, a) == holds(goal, b) }
    }
  }
}

fn can_flip(variable: Variable, goals: [Formula], ranges: [Range]) -> Bool {
  require variable < ranges.size
  proved require leave_spare(goals, ranges.size)
  claim result == matters(variable, goals, ranges)

  if ranges[variable].low == ranges[variable].high { return false }
  for goal in goals {
    if twin.mentions(goal, variable) and breaking_pair(goal, variable, goals, ranges) is not none {
      return true
    }
  }

  false
}

// Finds a world where all the goals hold, and a change to the variable there that breaks `goal`.
fn breaking_pair(
  goal: Formula,
  variable: Variable,
  goals: [Formula],
  ranges: [Range],
) -> (World, World)? {
  require variable < ranges.size
  proved require goals.has(goal), leave_spare(goals, ranges.size)
  claim if result is some((passing, failing)) {
    is_pair(passing, failing, variable, ranges)
      and all_hold(goals, passing)
      and not holds(goal, failing)
  }

  claim every passing: World, failing: World {
    if result is none and is_pair(passing, failing, variable, ranges) and all_hold(goals, passing) {
      holds(goal, failing)
    }
  }

  spare = ranges.size
  changed = twin.renamed(goal, variable, spare)
  wider = ranges + [ranges[variable]]
  wanted = [negation(changed)] + goals

  // A pair of worlds is the same thing as one wider world, whose spare holds the changed value.
  prove every passing: World, failing: World {
    if is_pair(passing, failing, variable, ranges) {
      fits(passing + [failing[variable]], wider)
        and all_hold(wanted, passing + [failing[variable]])
          == (all_hold(goals, passing) and not holds(goal, failing))
    }
  } by {
    spec joined = passing + [failing[variable]]
    spec moved = failing + [failing[variable]]
    prove twin.agree_except(joined, passing, spare)
    prove twin.agree_except(moved, failing, spare)
  }

  world = try search.find_world(wanted, wider)
  passing = copy world[..spare]
  var failing = passing
  failing[variable] = world[spare]
  (passing, failing)
}

// Change a passing world into a failing one, a variable at a time. Some step has to break it.
proof fn some_variable_matters(
  goals: [Formula],
  ranges: [Range],
  passing: World,
  failing: World,
  done: Size,
) {
  require fits(passing, ranges), all_hold(goals, passing)
  require fits(failing, ranges), not all_hold(goals, failing)
  require done <= ranges.size, every i in 0..done { passing[i] == failing[i] }
  claim any variable in 0..ranges.size { matters(variable, goals, ranges) }
  decreases ranges.size - done

  if done < ranges.size {
    spec next = passing.with_item_at(done, failing[done])
    if all_hold(goals, next) {
      some_variable_matters(goals, ranges, next, failing, done + 1)
    }
  }
}
