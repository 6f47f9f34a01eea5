import random

test "the best corner may be a fraction" {
  // 2x + y <= 7 and x + 3y <= 9. The last row's slack is x + y.
  rows = vectors.box([9, 9]) + [[-2, -1, 7], [-1, -3, 9], [1, 1, 0]].map(row => vectors.of(row))
  :solved(found) = solve(rows, 2) else panic("(0, 0) is a solution")
  var tableau = copy found
  tableau.maximize(rows.size - 1)
  expect tableau.point() == vectors.of([12, 11, 5])
}

test "each answer is a point that meets the rows, or weights that refute them" {
  var rng = random.new(1), solved = 0
  largest = each(3, 10_000_000_000_000_000)
  for _ in 0..500 {
    count = rng.below(6)
    rows = vectors.box(List.filled_by(count, _ => rng.below(largest))) + List.filled_by(
      1 + rng.below(8),
      _ => vectors.of(List.filled_by(count + 1, _ => rng.below(2 * largest + 1) - largest)),
    )
    match solve(rows, count) {
      :solved(tableau) => {
        solved += 1
        expect tableau.point()[count].sign() > 0 and vectors.meets_all(tableau.point(), rows)
      }
      :contradiction(weights) => {
        var total = vectors.zeros(count + 1)
        for at, row in rows { total = vectors.plus(total, weights[at], row) }
        expect weights.all(weight => not weight.negative)
        expect total[..count] == vectors.zeros(count) and total[count].negative
      }
    }
  }

  expect 100 < solved < 400
}
