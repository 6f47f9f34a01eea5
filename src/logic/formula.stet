// Yes-or-no questions about whole-number variables. Nothing in this folder knows about zoning.

// A variable is a position in a world, which is a list that gives each variable one value.
pub type Variable = Size
pub type World = List<Int>
pub type Scale = Int where it >= 1

// Says that left_scale * left <= right_scale * right + margin. A margin of -1 makes it strict.
pub data Link {
  left: Variable,
  right: Variable,
  left_scale: Scale = 1,
  right_scale: Scale = 1,
  margin: i128 = 0,
}

// Says what its link does, but of how much each side has risen from another variable.
pub data Shift { link: Link, left_from: Variable, right_from: Variable }

pub type Atom = at_most(Variable, Int) | link(Link) | shift(Shift)

// "And", "or" and "not" are all made of if-then-else. Parts are shared, so copies are cheap.
pub type Formula =
  | constant(Bool)
  | atom(Atom)
  | branch(Frozen<Formula>, Frozen<Formula>, Frozen<Formula>)

pub spec fn value_of(world: [Int], variable: Variable) -> Int { world.get(variable) else 0 }

pub spec fn link_holds(link: Link, world: [Int]) -> Bool {
  left = link.left_scale * value_of(world, link.left)
  right = link.right_scale * value_of(world, link.right)
  left <= right + link.margin
}

pub spec fn shift_holds(shift: Shift, world: [Int]) -> Bool {
  link = shift.link
  left = link.left_scale * (value_of(world, link.left) - value_of(world, shift.left_from))
  right = link.right_scale * (value_of(world, link.right) - value_of(world, shift.right_from))
  left <= right + link.margin
}

pub spec fn atom_holds(atom: Atom, world: [Int]) -> Bool {
  match atom {
    :at_most(variable, limit) => value_of(world, variable) <= limit
    :link(link) => link_holds(link, world)
    :shift(shift) => shift_holds(shift, world)
  }
}

// The meaning of a formula, which every claim about one is stated in.
pub spec fn holds(formula: Formula, world: [Int]) -> Bool {
  match formula {
    :constant(answer) => answer
    :atom(atom) => atom_holds(atom, world)
    :branch(condition, then, otherwise) => if holds(condition, world) {
      holds(then, world)
    } else {
      holds(otherwise, world)
    }
  }
}

pub fn Link.opposite(self) -> Link {
  claim every world: World { link_holds(result, world) != link_holds(self, world) }

  Link {
    left: @right,
    right: @left,
    left_scale: @right_scale,
    right_scale: @left_scale,
    margin: -1 - @margin,
  }
}

pub fn Shift.opposite(self) -> Shift {
  claim every world: World { shift_holds(result, world) != shift_holds(self, world) }

  Shift { link: @link.opposite(), left_from: @right_from, right_from: @left_from }
}

// Whether the link holds when its two sides have these values.
pub fn Link.relates(self, left: Int, right: Int) -> Bool {
  i128(@left_scale) * left <= i128(@right_scale) * right + @margin
}

pub fn no_more(left: Variable, right: Variable) -> Formula {
  claim every world: World {
    holds(result, world) == (value_of(world, left) <= value_of(world, right))
  }

  if left == right { :constant(true) } else { :atom(:link(Link { left, right })) }
}

// Constants are folded away, so that rules which the known facts rule out cost nothing later.
pub fn choose(condition: Formula, then: Formula, otherwise: Formula) -> Formula {
  claim every world: World {
    holds(result, world) == holds(if holds(condition, world) { then } else { otherwise }, world)
  }

  if condition is :constant(answer) {
    return if answer { then } else { otherwise }
  }

  if then is :constant(a) and otherwise is :constant(b) {
    if a == b { return :constant(a) }
    if a { return condition }
  }

  :branch(Frozen.of(condition), Frozen.of(then), Frozen.of(otherwise))
}

pub fn negation(formula: Formula) -> Formula {
  claim every world: World { holds(result, world) != holds(formula, world) }

  choose(formula, :constant(false), :constant(true))
}

pub fn both(a: Formula, b: Formula) -> Formula {
  claim every world: World {
    holds(result, world) == (holds(a, world) and holds(b, world))
  }

  choose(a, b, :constant(false))
}

pub fn either(a: Formula, b: Formula) -> Formula {
  claim every world: World { holds(result, world) == (holds(a, world) or holds(b, world)) }

  choose(a, :constant(true), b)
}

// Halving the list keeps the formula shallow, however long the list is.
pub fn any_of(parts: [Formula]) -> Formula {
  claim every world: World {
    holds(result, world) == any part in parts { holds(part, world) }
  }

  if parts.size <= 1 { return parts.first() else :constant(false) }
  middle = parts.size / 2
  either(any_of(parts[..middle]), any_of(parts[middle..]))
}

pub fn all_of(parts: [Formula]) -> Formula {
  claim every world: World {
    holds(result, world) == every part in parts { holds(part, world) }
  }

  if parts.size <= 1 { return parts.first() else :constant(true) }
  middle = parts.size / 2
  both(all_of(parts[..middle]), all_of(parts[middle..]))
}

test "constants are folded away" {
  low = Formula.atom(:at_most(0, 5))
  expect both(:constant(true), low) == low
  expect both(low, :constant(false)) == :constant(false)
  expect any_of([:constant(false), low]) == low
  expect any_of([]) == :constant(false) and all_of([]) == :constant(true)
}
