// Finds new axes for the grid of whole points, whose steps are short and nearly at right angles.
// This is the LLL algorithm without fractions, which is 2.6.7 in Cohen's "A Course in Computational
// Algebraic Number Theory".
import big { Integer }
import ./vectors { Row, Vector, dot, plus, quotient }

// A point's coordinate along an axis is its dot product with `reading`, and adding `step` to it
// raises just that coordinate by 1. A point is whole exactly when all its coordinates are.
pub data Axis { step: Vector, reading: Row }

type Basis {
  axes: List<Axis>,

  // The square of the volume that the first n steps span, for each n from 0.
  volumes: Vector,

  // leans[k][j] / volumes[j + 1] is step k's Gram-Schmidt coefficient on an earlier step j.
  leans: List<Vector>,
}

// A step is as long as the change that it makes in the rows' slacks, so the rows have to bound all
// `count` variables. The shorter steps come first, roughly.
pub fn short_axes(rows: [Row], count: Size) -> List<Axis> {
  var basis = Basis.new(List.filled_by(count, variable => rows.map(row => row[variable])))
  var at = 1
  while at < count {
    basis.shorten(at, at - 1)
    if basis.swapped_volume(at).mul_int(4).compare(basis.volumes[at].mul_int(3)) < 0 {
      basis.swap_with_previous(at)
      at = max(at - 1, 1)
    } else {
      for earlier in reverse 0..at - 1 { basis.shorten(at, earlier) }
      at += 1
    }
  }

  basis.axes
}

fn Basis.new(columns: [Vector]) -> Basis {
  var basis = Basis { axes: [], volumes: vectors.of([1]), leans: [] }
  for k, column in columns {
    unit = vectors.unit(columns.size + 1, k)
    basis.axes.push(Axis { step: unit, reading: unit })
    basis.leans.push([])
    for j in 0..=k {
      var product = dot(column, columns[j])
      for i in 0..j {
        shared = basis.leans[k][i].mul(basis.leans[j][i])
        product = quotient(product.mul(basis.volumes[i + 1]).sub(shared), basis.volumes[i])
      }

      if j < k { basis.leans[k].push(product) } else { basis.volumes.push(product) }
    }
  }

  basis
}

// Takes the nearest multiple of step j from step k.
fn Basis.shorten(edit self, k: Size, j: Size) {
  times = quotient(@leans[k][j], @volumes[j + 1], :half_down)
  if times.is_zero() { return }
  @axes[k].step = plus(@axes[k].step, times.neg(), @axes[j].step)
  @axes[j].reading = plus(@axes[j].reading, times, @axes[k].reading)
  @leans[k][j] = @leans[k][j].sub(times.mul(@volumes[j + 1]))
  for i in 0..j { @leans[k][i] = @leans[k][i].sub(times.mul(@leans[j][i])) }
}

// What volumes[k] would be if step k were swapped with the one before it.
fn Basis.swapped_volume(self, k: Size) -> Integer {
  lean = @leans[k][k - 1]
  quotient(@volumes[k - 1].mul(@volumes[k + 1]).add(lean.mul(lean)), @volumes[k])
}

fn Basis.swap_with_previous(edit self, k: Size) {
  volume = @swapped_volume(k)
  lean = @leans[k].remove(k - 1)
  @leans[k - 1].push(lean)
  @leans.swap(k, k - 1)
  @axes.swap(k, k - 1)
  for i in k + 1..@axes.size {
    later = copy @leans[i][k]
    @leans[i][k] = quotient(@volumes[k + 1].mul(@leans[i][k - 1]).sub(lean.mul(later)), @volumes[k])
    @leans[i][k - 1] = quotient(volume.mul(later).add(lean.mul(@leans[i][k])), @volumes[k + 1])
  }

  @volumes[k] = volume
}
