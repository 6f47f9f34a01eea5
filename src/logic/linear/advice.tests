const trillion = 1_000_000_000_000

// The advice on low <= ax - by <= high, for x and y up to a trillion.
fn on_strip(low: Int, a: Int, b: Int, high: Int) -> Advice {
  advise(vectors.box([trillion; 2]) + [vectors.of([a, -b, -low]), vectors.of([-a, b, high])], 2)
}

test "a strip with no width is refuted, and a wide one is solved" {
  expect on_strip(2, 7, 3, 1) is :contradiction(_)
  :solution([x, y, _]) = on_strip(1, 70, 30, 60) else panic("(1, 1) is a solution")
  expect x.mul_int(70).sub(y.mul_int(30)).to_int() is some(value) and 1 <= value <= 60
}

test "a point is found on a line that has very few" {
  :solution([x, y, _]) = on_strip(1, 99_999_999_977, 61_803_398_875, 1) else panic("there are some")
  expect x.mul_int(99_999_999_977).sub(y.mul_int(61_803_398_875)).to_int() == 1
}

test "a strip that runs between the whole points is split along its length" {
  :split(row) = on_strip(1, 30, 20, 9) else panic("it has solutions, but no whole one")
  expect row == vectors.of([3, -2, -1]) or row == vectors.of([-3, 2, 0])
}
