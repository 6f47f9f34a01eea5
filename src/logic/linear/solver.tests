import random

// The last number is the constant.
fn written(numbers: [Int]) -> Inequality {
  var made = inequality.constant(numbers[numbers.size - 1])
  for variable, weight in numbers[..numbers.size - 1] {
    if weight != 0 { made.add_term(Integer.from_int(weight), variable) }
  }

  made
}

fn solved(rows: [List<Int>], ranges: [Range]) -> World? {
  solve(rows.map(row => written(row)), ranges, ranges.map(range => Int(range.high)))
}

// Some pairs of rows, each of which holds a sum of the variables to within `width`.
fn random_strips(edit rng: random.Rng, count: Size, largest: Int, width: Int) -> List<List<Int>> {
  var rows = List<List<Int>>()
  for _ in 0..=rng.below(count) {
    weights = List.filled_by(count, _ => if rng.below(4) == 0 {
      0
    } else {
      rng.below(2 * largest + 1) - largest
    })

    constant = rng.below(largest)
    rows.push(weights + [constant])
    rows.push(weights.map(weight => -weight) + [rng.below(width) - constant])
  }

  rows
}

test "it agrees with trying every value" {
  var rng = random.new(1), solvable = 0
  for _ in 0..3000 {
    rows = random_strips(edit rng, 3, 9, 8)
    ranges = List.filled_by(3, _ => Range { low: rng.below(2), high: 1 + rng.below(8) })
    var is_solvable = false
    for x in ranges[0].low..=ranges[0].high {
      for y in ranges[1].low..=ranges[1].high {
        for z in ranges[2].low..=ranges[2].high {
          if rows.all(row => row[0] * x + row[1] * y + row[2] * z + row[3] >= 0) {
            is_solvable = true
          }
        }
      }
    }

    expect (solved(rows, ranges) is not none) == is_solvable
    if is_solvable { solvable += 1 }
  }

  expect 500 < solvable < 2500
}

test "it doesn't count through wide ranges, whatever the weights are" {
  var rng = random.new(2), solvable = 0
  largest = each(9, 30_000, 10_000_000_000_000_000)
  for _ in 0..200 {
    count = 2 + rng.below(5)
    ranges = List.filled(count, Range { low: 0, high: 100_000_000_000_000 })
    if solved(random_strips(edit rng, count, largest, 3), ranges) is not none { solvable += 1 }
  }

  expect 10 < solvable < 190
}

test "an even number is never odd" {
  ranges = [Range { low: 0, high: 1_000_000_000_000 }; 3]
  expect solved([[1, -2, 0, 0], [-1, 2, 0, 0], [1, 0, -2, -1], [-1, 0, 2, 1]], ranges) is none
}
