import ./formula { Link, Shift, both, either, negation }

fn at_most(variable: Size, limit: Int) -> Formula { :atom(:at_most(variable, limit)) }

fn no_more_than(left: Size, right: Size) -> Formula { :atom(:link(Link { left, right })) }

fn wide_ranges(count: Size) -> List<Range> {
  List.filled(count, Range { low: 0, high: 1_000_000_000_000 })
}

test "a world is found in a gap of one value, and none where the gap closes" {
  expect find_world([at_most(0, 500), negation(at_most(0, 499))], wide_ranges(1)) == [500]
  expect find_world([at_most(0, 499), negation(at_most(0, 499))], wide_ranges(1)) is none
}

test "a bound carries along a chain of links" {
  chain = [no_more_than(0, 1), no_more_than(1, 2), at_most(2, 40)]
  expect find_world([formula.all_of(chain), negation(at_most(0, 39))], wide_ranges(3)) == [40; 3]
  expect not is_possible([formula.all_of(chain), negation(at_most(0, 40))], wide_ranges(3))
}

test "a clash isn't found again for each way to satisfy the goals before it" {
  var goals = List.filled_by(60, i => either(at_most(i + 2, 5), negation(at_most(i + 2, 9))))
  goals.push(either(both(at_most(0, 5), at_most(1, 5)), both(at_most(0, 3), at_most(1, 9))))
  goals.push(negation(either(at_most(1, 9), at_most(0, 1))))
  expect not is_possible(goals, wide_ranges(62))
}

test "a loop of links is refuted without counting through the range" {
  // x <= y and y <= 35% of z, but x is over some share of z.
  y_within = Formula.atom(:link(Link { left: 1, right: 2, left_scale: 100, right_scale: 35 }))
  for (percent, is_room) in [(34, true), (35, false), (36, false)] {
    x_within =
      Formula.atom(:link(Link { left: 0, right: 2, left_scale: 100, right_scale: percent }))
    expect is_possible([no_more_than(0, 1), y_within, negation(x_within)], wide_ranges(3))
      == is_room
  }
}

test "a loop that gains very little each time around isn't followed through the range" {
  nearly_equal = Link {
    left: 1,
    right: 0,
    left_scale: 99_999_999_999_999,
    right_scale: 99_999_999_999_998,
  }

  goals = [no_more_than(0, 1), :atom(:link(nearly_equal))]
  expect find_world(goals, wide_ranges(2)) == [0, 0]
  expect not is_possible([formula.all_of(goals), negation(at_most(0, 0))], wide_ranges(2))
}

test "margins add up around a loop" {
  // 2x <= 3y + 7, and 3y <= 2x less a gap.
  near = Link { left: 0, right: 1, left_scale: 2, right_scale: 3, margin: 7 }
  gap = each(5..=9)
  far = Link { left: 1, right: 0, left_scale: 3, right_scale: 2, margin: -gap }
  expect is_possible([:atom(:link(near)), :atom(:link(far))], wide_ranges(2)) == (gap <= 7)
}

test "shifts are solved in whole numbers" {
  // Variable 0 rises from 1 by exactly two thirds of what 2 rises from 3.
  link = Link { left: 0, right: 2, left_scale: 3, right_scale: 2 }
  no_more = Shift { link, left_from: 1, right_from: 3 }
  less = Shift { ..no_more, link: Link { ..link, margin: -1 } }
  rises = formula.all_of([
    :atom(:shift(no_more)),
    negation(:atom(:shift(less))),
    negation(no_more_than(0, 1)),
  ])
  expect find_world([rises, at_most(2, 3), at_most(1, 0)], wide_ranges(4)) == [2, 0, 3, 0]
  expect not is_possible([rises, at_most(2, 2)], wide_ranges(4))
}
