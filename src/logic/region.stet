// A set of worlds, which a search narrows by assuming one atom at a time.
import ./formula { Atom, Formula, Link, Variable, World }
import ./formula { atom_holds, holds, link_holds, value_of }
import ./loops

// Values are never negative, which is what lets a loop of links be refuted.
pub type Value = Int where it >= 0
pub data Range { low: Value, high: Value } where low <= high

pub type Region { ranges: List<Range>, links: List<Link> }

// What a region says about a formula. If that's open, the atom is one that's worth splitting on.
pub type Outlook = settled(Bool) | open(Atom)

// Whether a world gives each variable a value in its range.
pub spec fn fits(world: [Int], ranges: [Range]) -> Bool {
  world.size == ranges.size
    and every i in 0..ranges.size { ranges[i].low <= world[i] <= ranges[i].high }
}

pub spec fn Region.contains(self, world: [Int]) -> Bool {
  fits(world, @ranges) and every link in @links { link_holds(link, world) }
}

// The operations that make a region keep its lowest corner inside it. So it's never empty, and a
// search always has an example at hand.
pub spec fn Region.holds_its_corner(self) -> Bool { @contains(@corner()) }

pub fn Region.new(ranges: [Range]) -> Region {
  claim every world: World { result.contains(world) == fits(world, ranges) }
  claim result.holds_its_corner()

  Region { ranges, links: [] }
}

pub fn Region.corner(self) -> World { @ranges.map(range => range.low) }

fn Region.link_answer(self, link: Link) -> Bool? {
  claim every world: World {
    if result is some(answer) and @contains(world) { link_holds(link, world) == answer }
  }

  if @implies(link) { true } else if @implies(link.opposite()) { false } else { none }
}

fn Region.implies(self, link: Link) -> Bool {
  claim every world: World {
    if result and @contains(world) { link_holds(link, world) }
  }

  @links.has(link) or least_right(link, @ranges[link.left].high) <= @ranges[link.right].low
}

// The least value of a link's right variable that satisfies it, given the left one.
fn least_right(link: Link, left: Value) -> i128 {
  claim every right: Int {
    (result <= right)
      == if link.is_strict {
        link.left_scale * left < link.right_scale * right
      } else {
        link.left_scale * left <= link.right_scale * right
      }
  }

  needed = i128(link.left_scale) * left + if link.is_strict { 1 } else { 0 }
  (needed + link.right_scale - 1) / link.right_scale
}

fn Region.answer(self, atom: Atom) -> Bool? {
  claim every world: World {
    if result is some(answer) and @contains(world) { atom_holds(atom, world) == answer }
  }

  match atom {
    :at_most(variable, limit) if @ranges[variable].high <= limit => true
    :at_most(variable, limit) => if @ranges[variable].low > limit { false } else { none }
    :link(link) => @link_answer(link)
  }
}

// A quick look, which may call a formula open though it has one answer all over the region.
pub fn Region.outlook(self, question: Formula) -> Outlook {
  claim every world: World {
    if result is :settled(answer) and @contains(world) { holds(question, world) == answer }
  }

  match question {
    :constant(answer) => :settled(answer)
    :atom(atom) => if @answer(atom) is some(answer) { :settled(answer) } else { :open(atom) }
    :branch(condition, then, otherwise) => match @outlook(condition.value) {
      :settled(true) => @outlook(then.value)
      :settled(false) => @outlook(otherwise.value)
      :open(atom) => {
        if_true = @outlook(then.value)
        is_moot = if_true is :settled(_) and if_true == @outlook(otherwise.value)
        if is_moot { if_true } else { :open(atom) }
      }
    }
  }
}

// The part of the region where the atom has this answer, or none if there's no such part.
pub fn Region.assuming(self, atom: Atom, answer: Bool) -> Region? {
  claim every world: World {
    (result is some(part) and part.contains(world))
      == (@contains(world) and atom_holds(atom, world) == answer)
  }

  claim if result is some(part) { part.holds_its_corner() }

  var part = self
  match atom {
    :at_most(variable, limit) => {
      range = @ranges[variable]
      if answer {
        if limit < range.low { return none }
        part.ranges[variable] = Range { ..range, high: min(range.high, limit) }
      } else {
        if limit >= range.high { return none }
        part.ranges[variable] = Range { ..range, low: max(range.low, limit + 1) }
      }
    }
    :link(link) => {
      assumed = if answer { link } else { link.opposite() }
      if loops.closes_impossible_loop(assumed, @links) { return none }
      part.links.push(assumed)
    }
  }

  tightened(part)
}

// Raises low ends until the lowest corner satisfies every link. A link only ever asks for its right
// side to be larger, so this finds the least world in the region, or shows that there is none.
fn tightened(take region: Region) -> Region? {
  claim every world: World {
    (result is some(tight) and tight.contains(world)) == region.contains(world)
  }

  claim if result is some(tight) { tight.holds_its_corner() }

  var tight = region
  while tight.links.first_where(link => is_unmet(link, tight.ranges)) is some(link) {
    invariant every world: World { tight.contains(world) == (old region).contains(world) }

    tight = try raised(tight, link)
  }

  tight
}

// Drops the values of a link's right variable that are too small for any value of its left one.
fn raised(take region: Region, link: Link) -> Region? {
  require is_unmet(link, region.ranges)
  claim if result is some(rest) { rest.links == region.links }
  claim every world: World {
    if link_holds(link, world) {
      (result is some(rest) and fits(world, rest.ranges)) == fits(world, region.ranges)
    }
  }

  range = region.ranges[link.right]
  low = least_right(link, region.ranges[link.left].low)
  if low > range.high { return none }
  var rest = region
  rest.ranges[link.right] = Range { ..range, low: Int(low) }
  rest
}

fn is_unmet(link: Link, ranges: [Range]) -> Bool {
  least_right(link, ranges[link.left].low) > ranges[link.right].low
}
