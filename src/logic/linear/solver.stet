// Finds whole numbers that meet some linear inequalities, or shows that there are none.
import big { Integer }
import ../formula { Variable, World }
import ../region { Range }
import ./advice
import ./inequality { Inequality, Term, solves }
import ./vectors { Row }

// `guess` has a value in each range. The nearer it is to a solution, the less work there is.
pub fn solve(system: [Inequality], ranges: [Range], guess: [Int]) -> World? {
  claim if result is some(world) { solves(world, system, ranges) }
  claim if result is none {
    every world: World { not solves(world, system, ranges) }
  }

  match next_step(system, ranges, guess) {
    :solution(world) => if inequality.is_solution(world, system, ranges) { return world }
    :contradiction(weights) => if inequality.is_refutation(weights, system, ranges) { return none }
    :split(cut) => return solve(system + [cut], ranges, guess)
      else solve(system + [cut.opposite()], ranges, guess)
  }

  panic("the advice is exact")
}

type Step = solution(World) | contradiction(List<Integer>) | split(Inequality)

// Asks for advice on the variables that may have to move, each counted from its lowest value.
fn next_step(system: [Inequality], ranges: [Range], guess: [Int]) -> Step {
  loose = loose_variables(system, ranges, guess)
  var world = copy guess
  for variable in loose { world[variable] = ranges[variable].low }
  box = vectors.box(loose.map(variable => ranges[variable].high - ranges[variable].low))
  match advice.advise(box + system.map(each => as_row(each, loose, world)), loose.size) {
    :contradiction(weights) => :contradiction(weights[box.size..])
    :solution(point) => {
      for at, variable in loose {
        world[variable] += point[at].to_int() else panic("a solution is inside the box")
      }

      :solution(world)
    }
    :split(row) => :split(as_inequality(row, loose, world))
  }
}

// The unknowns of each inequality that the guess breaks, and all that are tied to those by others.
fn loose_variables(system: [Inequality], ranges: [Range], guess: [Int]) -> List<Variable> {
  var loose = List<Variable>(), pending = system.filter(each => not each.is_met_by(guess))
  while pending.pop() is some(next) {
    for variable in next.terms.map(term => term.variable) {
      if ranges[variable].low == ranges[variable].high or loose.has(variable) { continue }
      loose.push(variable)
      pending.append(system.filter(each => each.terms.any(term => term.variable == variable)))
    }
  }

  loose
}

fn as_row(given: Inequality, loose: [Variable], origin: [Int]) -> Row {
  var row = vectors.zeros(loose.size) + [given.constant]
  for term in given.terms {
    row[loose.size] = row[loose.size].add(term.weight.mul_int(origin[term.variable]))
    if loose.find(term.variable) is some(at) { row[at] = row[at].add(term.weight) }
  }

  row
}

fn as_inequality(row: Row, loose: [Variable], origin: [Int]) -> Inequality {
  offset = vectors.dot(row[..loose.size], vectors.of(loose.map(variable => origin[variable])))
  Inequality {
    terms: List.filled_by(loose.size, at => Term { variable: loose[at], weight: row[at] }),
    constant: row[loose.size].sub(offset),
  }
}
