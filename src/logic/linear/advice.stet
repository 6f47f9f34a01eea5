// Suggests the next step in a search for whole numbers that meet some rows. The search checks each
// suggestion, so nothing here needs a proof.
import big { Integer }
import ./lattice
import ./simplex { Tableau }
import ./vectors { Point, Row, Vector, dot, plus, quotient }

// A solution is a whole point. A split is a row to try first as true, and then as false.
pub type Advice = solution(Point) | contradiction(Vector) | split(Row)

// The rows have to begin with a `vectors.box` of this many variables.
pub fn advise(rows: [Row], count: Size) -> Advice {
  match simplex.solve(rows, count) {
    :contradiction(weights) => :contradiction(weights)
    :solved(tableau) => {
      nearby = rounded_up(tableau.point())
      if vectors.meets_all(nearby, rows) { return :solution(nearby) }
      if simplex.solve(rows.map(row => with_margin(row)), count) is :solved(inner) {
        return :solution(rounded_up(inner.point()))
      }

      advise_on_sliver(rows, tableau, count)
    }
  }
}

fn rounded_up(point: Point) -> Point {
  point.map(item => quotient(item, point[point.size - 1], :ceiling))
}

// A point that meets this stricter row still meets the plain one once it's rounded up.
fn with_margin(take row: Row) -> Row {
  last = row.size - 1
  var change = Integer.from_int(1)
  for weight in row[..last] {
    if weight.negative { change = change.add(weight) }
  }

  if change.negative { row[last] = row[last].add(change) }
  row
}

// The solutions are thin in some direction, and splitting on one variable at a time could take a
// step for each value along their length. So this slices them across, in axes that are fitted to
// their shape (Lenstra's method).
fn advise_on_sliver(rows: [Row], take tableau: Tableau, count: Size) -> Advice {
  var corners = List<Point>(), depths = Vector()
  for at, row in rows {
    tableau.maximize(at)
    corner = tableau.point()
    depths.push(quotient(dot(row, corner), corner[count]).add_int(1))
    corners.push(corner)
  }

  var center = vectors.zeros(count + 1)
  for corner in evened(corners, corners.map(each => each[count])) {
    center = plus(center, Integer.from_int(1), corner)
  }

  var nearest = vectors.unit(count + 1, count), thinnest: Row? = none
  for axis in lattice.short_axes(evened(rows, depths), count) {
    position = dot(axis.reading, center)
    nearest = plus(nearest, quotient(position, center[count], :half_up), axis.step)
    above = quotient(position, center[count], :ceiling)
    if above.mul(center[count]) != position { thinnest = axis.reading[..count] + [above.neg()] }
  }

  if vectors.meets_all(nearest, rows) { return :solution(nearest) }
  :split(thinnest else panic("a center that's whole is a solution"))
}

// Scales each vector up, so that their sizes come within a factor of 2 of each other.
fn evened(items: [Vector], sizes: [Integer]) -> List<Vector> {
  var largest = Integer.from_int(1)
  for size in sizes {
    if size.compare(largest) > 0 { largest = size }
  }

  List.filled_by(items.size, at => {
    factor = quotient(largest, sizes[at])
    items[at].map(item => item.mul(factor))
  })
}
