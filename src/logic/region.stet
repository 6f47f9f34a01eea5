// A set of worlds, which a search narrows by assuming one atom at a time.
import ./formula { Atom, Formula, Link, Shift, Variable, World }
import ./formula { atom_holds, holds, link_holds, shift_holds, value_of }
import ./linear/inequality
import ./linear/solver
import ./loops

// Values are never negative, which is what lets a loop of links be refuted.
pub type Value = Int where it >= 0
pub data Range { low: Value, high: Value } where low <= high

pub type Region {
  ranges: List<Range>,
  links: List<Link> = [],
  shifts: List<Shift> = [],
  guess: World = [],  // What the solver last found, if it has been needed.
}

// A loop of links can creep up through a whole range, so after this the solver takes over.
const most_raises = 1000

// What a region says about a formula. If that's open, the atom is one that's worth splitting on.
pub type Outlook = settled(Bool) | open(Atom)

// Whether a world gives each variable a value in its range.
pub spec fn fits(world: [Int], ranges: [Range]) -> Bool {
  world.size == ranges.size
    and every i in 0..ranges.size { ranges[i].low <= world[i] <= ranges[i].high }
}

pub spec fn Region.contains(self, world: [Int]) -> Bool {
  fits(world, @ranges)
    and (every link in @links { link_holds(link, world) })
    and every shift in @shifts { shift_holds(shift, world) }
}

// The operations that make a region keep its example inside it. So it's never empty, and a search
// always has an answer at hand.
pub spec fn Region.holds_its_example(self) -> Bool { @contains(@example()) }

pub fn Region.new(ranges: [Range]) -> Region {
  claim every world: World { result.contains(world) == fits(world, ranges) }
  claim result.holds_its_example()

  Region { ranges }
}

// The world in the ranges that's nearest to the guess. With no guess, that's their lowest corner.
pub fn Region.example(self) -> World {
  List.filled_by(@ranges.size, variable => @example_of(variable))
}

fn Region.example_of(self, variable: Variable) -> Value {
  Range { low, high } = @ranges[variable]
  if @guess.get(variable) is some(guessed) { guessed.clamp(low, high) } else { low }
}

fn Region.link_answer(self, link: Link) -> Bool? {
  claim every world: World {
    if result is some(answer) and @contains(world) { link_holds(link, world) == answer }
  }

  if @implies(link) { true } else if @implies(link.opposite()) { false } else { none }
}

fn Region.implies(self, link: Link) -> Bool {
  claim every world: World {
    if result and @contains(world) { link_holds(link, world) }
  }

  @links.has(link) or least_right(link, @ranges[link.left].high) <= @ranges[link.right].low
}

fn Region.implies_shift(self, shift: Shift) -> Bool {
  claim every world: World {
    if result and @contains(world) { shift_holds(shift, world) }
  }

  @shifts.has(shift)
    or shift.link.relates(
      @ranges[shift.link.left].high - @ranges[shift.left_from].low,
      @ranges[shift.link.right].low - @ranges[shift.right_from].high,
    )
}

// The least value of a link's right variable that satisfies it, given the left one.
fn least_right(link: Link, left: Value) -> i128 {
  claim every right: Int {
    (result <= right) == (link.left_scale * left <= link.right_scale * right + link.margin)
  }

  needed = i128(link.left_scale) * left - link.margin
  (needed + link.right_scale - 1).floor_div(link.right_scale)
}

fn Region.answer(self, atom: Atom) -> Bool? {
  claim every world: World {
    if result is some(answer) and @contains(world) { atom_holds(atom, world) == answer }
  }

  match atom {
    :at_most(variable, limit) if @ranges[variable].high <= limit => true
    :at_most(variable, limit) => if @ranges[variable].low > limit { false } else { none }
    :link(link) => @link_answer(link)
    :shift(shift) if @implies_shift(shift) => true
    :shift(shift) => if @implies_shift(shift.opposite()) { false } else { none }
  }
}

// A quick look, which may call a formula open though it has one answer all over the region.
pub fn Region.outlook(self, question: Formula) -> Outlook {
  claim every world: World {
    if result is :settled(answer) and @contains(world) { holds(question, world) == answer }
  }

  match question {
    :constant(answer) => :settled(answer)
    :atom(atom) => if @answer(atom) is some(answer) { :settled(answer) } else { :open(atom) }
    :branch(condition, then, otherwise) => match @outlook(condition.value) {
      :settled(true) => @outlook(then.value)
      :settled(false) => @outlook(otherwise.value)
      :open(atom) => {
        if_true = @outlook(then.value)
        is_moot = if_true is :settled(_) and if_true == @outlook(otherwise.value)
        if is_moot { if_true } else { :open(atom) }
      }
    }
  }
}

// The part of the region where the atom has this answer, or none if there's no such part.
pub fn Region.assuming(self, atom: Atom, answer: Bool) -> Region? {
  claim every world: World {
    (result is some(part) and part.contains(world))
      == (@contains(world) and atom_holds(atom, world) == answer)
  }

  claim if result is some(part) { part.holds_its_example() }

  var part = self
  match atom {
    :at_most(variable, limit) => {
      range = @ranges[variable]
      if answer {
        if limit < range.low { return none }
        part.ranges[variable] = Range { ..range, high: min(range.high, limit) }
      } else {
        if limit >= range.high { return none }
        part.ranges[variable] = Range { ..range, low: max(range.low, limit + 1) }
      }
    }
    :link(link) => {
      assumed = if answer { link } else { link.opposite() }
      if loops.closes_impossible_loop(assumed, @links) { return none }
      part.links.push(assumed)
    }
    :shift(shift) => part.shifts.push(if answer { shift } else { shift.opposite() })
  }

  with_example(try tightened(part))
}

// The same region, with an example that's inside it, or none if it's empty.
fn with_example(take region: Region) -> Region? {
  claim every world: World {
    (result is some(same) and same.contains(world)) == region.contains(world)
  }

  claim if result is some(same) { same.holds_its_example() }

  if region.is_example_inside() { return region }
  system = region.links.map(link => inequality.of_link(link))
    + region.shifts.map(shift => inequality.of_shift(shift))
  guess = try solver.solve(system, region.ranges, region.example())
  Region { ..region, guess }
}

fn Region.is_example_inside(self) -> Bool {
  claim if result { @holds_its_example() }

  @links.all(link => link.relates(@example_of(link.left), @example_of(link.right)))
    and @shifts.all(
      shift => shift.link.relates(
        @example_of(shift.link.left) - @example_of(shift.left_from),
        @example_of(shift.link.right) - @example_of(shift.right_from),
      )
    )
}

// Raises low ends until the lowest corner satisfies every link. A link only ever asks for its right
// side to be larger, so with no shifts this nearly always leaves the solver nothing to do.
fn tightened(take region: Region) -> Region? {
  claim every world: World {
    (result is some(tight) and tight.contains(world)) == region.contains(world)
  }

  var tight = region
  for _ in 0..most_raises {
    invariant every world: World { tight.contains(world) == (old region).contains(world) }

    link = tight.links.first_where(each => is_unmet(each, tight.ranges)) else break
    tight = try raised(tight, link)
  }

  tight
}

// Drops the values of a link's right variable that are too small for any value of its left one.
fn raised(take region: Region, link: Link) -> Region? {
  require is_unmet(link, region.ranges)
  claim if result is some(rest) { rest.links == region.links }
  claim every world: World {
    if link_holds(link, world) {
      (result is some(rest) and fits(world, rest.ranges)) == fits(world, region.ranges)
    }
  }

  range = region.ranges[link.right]
  low = least_right(link, region.ranges[link.left].low)
  if low > range.high { return none }
  var rest = region
  rest.ranges[link.right] = Range { ..range, low: Int(low) }
  rest
}

fn is_unmet(link: Link, ranges: [Range]) -> Bool {
  least_right(link, ranges[link.left].low) > ranges[link.right].low
}
