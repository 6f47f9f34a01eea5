// The simplex method, in exact arithmetic. It solves inequalities whose variables may be fractions.
import big { Integer }
import ./vectors { Point, Row, Vector, quotient }

// A corner of the solutions, which is where the `tight` rows have no slack.
pub type Tableau { lines: List<Line>, tight: List<Size>, scale: Integer }

// One row's slack times `scale`, as a multiple of each tight row's slack and then a constant. Each
// scale is the determinant of the rows that were tight when the line last changed, which makes the
// divisions in `pivot` exact (Bareiss's method).
type Line { cells: Vector, scale: Integer }

// A contradiction has a weight for each row. So weighted, they add up to a negative constant.
pub type Outcome = solved(Tableau) | contradiction(Vector)

// The rows have to begin with a `vectors.box` of this many variables.
pub fn solve(rows: [Row], count: Size) -> Outcome {
  one = Integer.from_int(1)
  var tableau = Tableau {
    lines: rows.map(row => Line { cells: row, scale: one }),
    tight: List.filled_by(count, at => at),
    scale: one,
  }

  for goal in 0..rows.size {
    while tableau.lines[goal].slack().negative {
      if not tableau.improve(goal) { return :contradiction(tableau.weights_against(goal)) }
    }
  }

  :solved(tableau)
}

pub fn Tableau.point(self) -> Point {
  @lines[..@tight.size].map(line => quotient(line.slack().mul(@scale), line.scale)) + [@scale]
}

// Moves to a corner where this row has the most slack.
pub fn Tableau.maximize(edit self, goal: Size) {
  while @improve(goal) {}
}

fn Line.slack(self) -> read Integer { @cells[@cells.size - 1] }

// Follows an edge that gives the goal more slack, until it would break a row that's met. Returns
// false if there's no such edge. Ties go to the first row, so that it can't cycle (Bland's rule).
fn Tableau.improve(edit self, goal: Size) -> Bool {
  helpful = List.filled_by(@tight.size, at => at).filter(at => @lines[goal].cells[at].sign() > 0)
  column = helpful.min_by(at => @tight[at]) else return false
  var nearest: Size? = none
  for at, line in @lines {
    if line.slack().negative or not line.cells[column].negative { continue }
    if nearest is some(other) and not line.runs_out_before(@lines[other], column) { continue }
    nearest = at
  }

  @pivot(nearest else panic("every edge ends inside the box"), column)
  true
}

fn Line.runs_out_before(self, other: Line, column: Size) -> Bool {
  @slack().mul(other.cells[column]).compare(other.slack().mul(@cells[column])) > 0
}

// Makes a row tight, in place of the one that has this column.
fn Tableau.pivot(edit self, row: Size, column: Size) {
  var loosened = @lines[row].cells.map(cell => quotient(cell.mul(@scale), @lines[row].scale))
  scale = replace(edit loosened[column], @scale.neg()).neg()
  for edit line in @lines {
    factor = replace(edit line.cells[column], Integer.from_int(0))
    if factor.is_zero() { continue }
    for at, other in loosened {
      if other.is_zero() and line.cells[at].is_zero() { continue }
      line.cells[at] = quotient(line.cells[at].mul(scale).add(factor.mul(other)), line.scale)
    }

    line.scale = scale
  }

  @tight[column] = row
  @scale = scale
}

// Why a row can't be met, once no edge improves it.
fn Tableau.weights_against(self, goal: Size) -> Vector {
  var weights = vectors.zeros(@lines.size)
  weights[goal] = @lines[goal].scale
  for column, row in @tight { weights[row] = @lines[goal].cells[column].neg() }
  weights
}
