// Lists of whole numbers of any size, and the inequalities and points that they stand for.
import big { Integer }

pub type Vector = List<Integer>

// [a, b, c] says that ax + by + c >= 0. The left side is the row's slack.
pub type Row = Vector

// [x, y, d] is the point (x / d, y / d), where d is positive. It meets a row if their dot product
// isn't negative.
pub type Point = Vector

pub fn of(numbers: [Int]) -> Vector { numbers.map(number => Integer.from_int(number)) }

pub fn zeros(size: Size) -> Vector { List.filled(size, Integer.from_int(0)) }

pub fn unit(size: Size, at: Size) -> Vector {
  var vector = zeros(size)
  vector[at] = Integer.from_int(1)
  vector
}

pub fn dot(a: [Integer], b: [Integer]) -> Integer {
  require a.size == b.size

  var total = Integer.from_int(0)
  for at, item in a {
    if not item.is_zero() { total = total.add(item.mul(b[at])) }
  }

  total
}

// a + factor * b
pub fn plus(a: [Integer], factor: Integer, b: [Integer]) -> Vector {
  require a.size == b.size

  List.filled_by(a.size, at => a[at].add(factor.mul(b[at])))
}

pub fn quotient(a: Integer, b: Integer, rounding: Round = :floor) -> Integer {
  a.div_rounded(b, rounding) else panic("no divisor is 0")
}

pub fn meets_all(point: Point, rows: [Row]) -> Bool {
  rows.all(row => not dot(row, point).negative)
}

// The rows which say that each variable is at least 0, and then that each is at most its width.
pub fn box(widths: [Int]) -> List<Row> {
  size = widths.size + 1
  List.filled_by(widths.size, at => unit(size, at)) + List.filled_by(widths.size, at => {
    var row = zeros(size)
    row[at] = Integer.from_int(-1)
    row[size - 1] = Integer.from_int(widths[at])
    row
  })
}
