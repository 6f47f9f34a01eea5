import random

test "the first axis runs along a thin strip, and the last across it" {
  rows = vectors.box([9, 9]) + [vectors.of([355_000_000, -113_000_000, 0])]
  [along, across] = short_axes(rows, 2) else panic("there are two variables")
  expect along.step.map(item => item.abs()) == vectors.of([113, 355, 0])
  expect across.reading.map(item => item.abs()) == vectors.of([355, 113, 0])
}

test "a step changes its own coordinate by 1, and no other" (seed: u64) {
  var rng = random.new(seed)
  count = rng.below(6)
  rows = vectors.box(List.filled(count, 9))
    + List.filled_by(3, _ => vectors.of(List.filled_by(count + 1, _ => rng.below(1 << 50))))
  axes = short_axes(rows, count)
  expect axes.size == count
  for at, axis in axes {
    expect axes.map(other => dot(other.reading, axis.step)) == vectors.unit(count, at)
  }
}
