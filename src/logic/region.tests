fn two_variables(high: Value) -> Region { Region.new([Range { low: 0, high }; 2]) }

fn Region.given(self, atom: Atom) -> Region {
  @assuming(atom, true) else panic("the region was expected to have such a part")
}

test "an assumption settles what follows from it, and nothing else" {
  region = two_variables(100).given(:at_most(0, 10))
  expect region.outlook(:atom(:at_most(0, 10))) == :settled(true)
  expect region.outlook(:atom(:at_most(0, 9))) == :open(:at_most(0, 9))
  expect region.assuming(:at_most(0, 20), false) is none
}

test "a link raises the corner to whole numbers" {
  link = Link { left: 0, right: 1, left_scale: 10, right_scale: 3 }
  region = two_variables(100).given(:link(link))
  expect region.assuming(:at_most(0, 0), false)?.example() == [1, 4]
  expect region.assuming(:at_most(0, 29), false)?.example() == [30, 100]
  expect region.assuming(:at_most(0, 30), false) is none
}

test "a link raises the corner only once its margin is used up" {
  link = Link { left: 0, right: 1, left_scale: 10, right_scale: 3, margin: 20 }
  region = two_variables(100).given(:link(link))
  expect region.assuming(:at_most(0, 1), false)?.example() == [2, 0]
  expect region.assuming(:at_most(0, 2), false)?.example() == [3, 4]
  expect region.assuming(:at_most(0, 31), false)?.example() == [32, 100]
  expect region.assuming(:at_most(0, 32), false) is none
}

test "a condition is moot if both of its branches agree" {
  region = two_variables(100).given(:at_most(1, 5))
  question = formula.either(:atom(:at_most(0, 50)), :atom(:at_most(1, 7)))
  expect region.outlook(question) == :settled(true)
}
