import ./formula { Link, Shift, both, choose, either }

const digits = [Range { low: 0, high: 9 }; 3]

fn at_most(variable: Size, limit: Int) -> Formula { :atom(:at_most(variable, limit)) }

test "a variable that's asked about, but can't change the answer, isn't named" {
  either_way = choose(at_most(0, 4), at_most(1, 6), at_most(1, 6))
  expect decide([either_way], digits) == :depends_on([1])
  expect decide([either(at_most(0, 4), negation(at_most(0, 3)))], digits) == :yes
}

test "goals that can each pass may not pass together" {
  expect decide([at_most(0, 4), negation(at_most(0, 4))], digits) == :no
}

test "a variable that matters to one goal may not matter to them all" {
  lenient = either(at_most(0, 4), at_most(1, 4))
  expect decide([lenient], digits) == :depends_on([0, 1])
  expect decide([lenient, at_most(0, 2)], digits) == :depends_on([0])
}

test "both sides of a link matter, unless their ranges settle it" {
  link = Formula.atom(:link(Link { left: 0, right: 1 }))
  expect decide([both(link, at_most(2, 9))], digits) == :depends_on([0, 1])
  expect decide([link], [Range { low: 0, high: 5 }, Range { low: 5, high: 9 }]) == :yes
}

test "all four variables of a shift matter" {
  shift = Shift { link: Link { left: 0, right: 1 }, left_from: 3, right_from: 4 }
  expect decide([:atom(:shift(shift))], [digits[0]; 5]) == :depends_on([0, 1, 3, 4])
}
