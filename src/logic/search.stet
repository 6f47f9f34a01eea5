// Finds a world in which some formulas all hold, or shows that there is none.
import ./formula { Atom, Formula, World, holds }
import ./region { Range, Region, fits }

pub spec fn all_hold(goals: [Formula], world: [Int]) -> Bool {
  every goal in goals { holds(goal, world) }
}

pub fn find_world(goals: [Formula], ranges: [Range]) -> World? {
  claim if result is some(world) { fits(world, ranges) and all_hold(goals, world) }
  claim if result is none {
    every world: World { not (fits(world, ranges) and all_hold(goals, world)) }
  }

  var dead_ends = List.filled(goals.size, 0)
  search(goals, Region.new(ranges), edit dead_ends)
}

pub fn is_possible(goals: [Formula], ranges: [Range]) -> Bool {
  claim result == any world: World { fits(world, ranges) and all_hold(goals, world) }

  find_world(goals, ranges) is not none
}

// `dead_ends` counts how often each goal has ended a branch, and only affects the order of splits.
// Such goals go first, or a clash between two of them would be found again for every way to satisfy
// the goals that have nothing to do with it.
fn search(goals: [Formula], region: Region, edit dead_ends: List<Int>) -> World? {
  proved require region.holds_its_example()
  claim if result is some(world) { region.contains(world) and all_hold(goals, world) }
  claim if result is none {
    every world: World { not (region.contains(world) and all_hold(goals, world)) }
  }

  match next_step(goals, region, dead_ends) {
    :done => return region.example()
    :dead_end(goal) => dead_ends[goal] += 1
    :split(goal, atom) => {
      if search_part(goals, region.assuming(atom, true), goal, edit dead_ends) is some(world) {
        return world
      }

      return search_part(goals, region.assuming(atom, false), goal, edit dead_ends)
    }
  }

  none
}

fn search_part(goals: [Formula], part: Region?, goal: Size, edit dead_ends: List<Int>) -> World? {
  proved require if part is some(region) { region.holds_its_example() }
  claim if result is some(world) {
    part is some(region) and region.contains(world) and all_hold(goals, world)
  }

  claim if result is none and part is some(region) {
    every world: World { not (region.contains(world) and all_hold(goals, world)) }
  }

  if part is some(region) { return search(goals, region, edit dead_ends) }
  dead_ends[goal] += 1
  none
}

// Each number is the position of the goal that is to blame.
type Step = done | dead_end(Size) | split(Size, Atom)

fn next_step(goals: [Formula], region: Region, dead_ends: [Int]) -> Step {
  claim every world: World {
    if region.contains(world) {
      match result {
        :done => all_hold(goals, world)
        :dead_end(_) => not all_hold(goals, world)
        :split(_, _) => true
      }
    }
  }

  var step = Step.done
  for at, goal in goals {
    match region.outlook(goal) {
      :settled(true) => {}
      :settled(false) => return :dead_end(at)
      :open(atom) => if not (step is :split(best, _) and dead_ends[best] >= dead_ends[at]) {
        step = :split(at, atom)
      }
    }
  }

  step
}
