// Linear inequalities over a world's variables, and the checks on a solver's answers.
import big { Integer }
import ../formula { Link, Shift, Variable, World, link_holds, shift_holds, value_of }
import ../region { Range, fits }

pub data Term { variable: Variable, weight: Integer }

// Says that its slack, which is the sum of its terms and its constant, isn't negative.
pub data Inequality { terms: List<Term>, constant: Integer }

pub spec fn total(terms: [Term], world: [Int]) -> Int {
  terms.sum(term => term.weight.value() * value_of(world, term.variable))
}

pub spec fn Inequality.slack(self, world: [Int]) -> Int { total(@terms, world) + @constant.value() }

pub spec fn solves(world: [Int], system: [Inequality], ranges: [Range]) -> Bool {
  fits(world, ranges) and every each in system { each.slack(world) >= 0 }
}

pub fn constant(slack: i128) -> Inequality {
  claim every world: World { result.slack(world) == slack }

  Inequality { terms: [], constant: Integer.from_i128(slack) }
}

pub fn of_link(link: Link) -> Inequality {
  claim every world: World { (result.slack(world) >= 0) == link_holds(link, world) }

  var made = constant(link.margin)
  made.add_term(Integer.from_int(link.right_scale), link.right)
  made.add_term(Integer.from_int(-link.left_scale), link.left)
  made
}

pub fn of_shift(shift: Shift) -> Inequality {
  claim every world: World { (result.slack(world) >= 0) == shift_holds(shift, world) }

  var made = of_link(shift.link)
  made.add_term(Integer.from_int(-shift.link.right_scale), shift.right_from)
  made.add_term(Integer.from_int(shift.link.left_scale), shift.left_from)
  made
}

// Like terms are merged, so that they can cancel.
pub fn Inequality.add_term(edit self, weight: Integer, variable: Variable) {
  claim every world: World {
    @slack(world) == (old self).slack(world) + weight.value() * value_of(world, variable)
  }

  if @terms.find_where(term => term.variable == variable) is some(at) {
    @terms[at] = Term { variable, weight: @terms[at].weight.add(weight) }
  } else {
    @terms.push(Term { variable, weight })
  }
}

fn Inequality.add_multiple(edit self, factor: Integer, other: Inequality) {
  claim every world: World {
    @slack(world) == (old self).slack(world) + factor.value() * other.slack(world)
  }

  for at, term in other.terms {
    invariant every world: World {
      @slack(world) == (old self).slack(world) + factor.value() * total(other.terms[..at], world)
    }

    @add_term(factor.mul(term.weight), term.variable)
  }

  @constant = @constant.add(factor.mul(other.constant))
}

pub fn Inequality.opposite(self) -> Inequality {
  claim every world: World { (result.slack(world) >= 0) == (@slack(world) < 0) }

  var flipped = constant(-1)
  flipped.add_multiple(Integer.from_int(-1), self)
  flipped
}

pub fn Inequality.is_met_by(self, world: [Int]) -> Bool {
  claim result == (@slack(world) >= 0)

  var slack = @constant
  for at, term in @terms {
    invariant slack.value() == total(@terms[..at], world) + @constant.value()

    slack = slack.add(term.weight.mul_int(world[term.variable]))
  }

  not is_negative(slack)
}

pub fn is_solution(world: [Int], system: [Inequality], ranges: [Range]) -> Bool {
  claim result == solves(world, system, ranges)

  if world.size != ranges.size { return false }
  for variable, range in ranges {
    if not range.low <= world[variable] <= range.high { return false }
  }

  system.all(each => each.is_met_by(world))
}

// Whether the system, so weighted, adds up to something that's false all over the ranges.
pub fn is_refutation(weights: [Integer], system: [Inequality], ranges: [Range]) -> Bool {
  claim every world: World { not (result and solves(world, system, ranges)) }

  var sum = constant(0)
  for at, each in system {
    invariant every world: World {
      if solves(world, system, ranges) { sum.slack(world) >= 0 }
    }

    if weights[at].sign() > 0 { sum.add_multiple(weights[at], each) }
  }

  is_negative(sum.most_slack(ranges))
}

fn Inequality.most_slack(self, ranges: [Range]) -> Integer {
  claim every world: World {
    if fits(world, ranges) { @slack(world) <= result.value() }
  }

  var most = @constant
  for at, term in @terms {
    invariant every world: World {
      if fits(world, ranges) {
        total(@terms[..at], world) + @constant.value() <= most.value()
      }
    }

    range = ranges[term.variable]
    most =
      most.add(term.weight.mul_int(if is_negative(term.weight) { range.low } else { range.high }))
  }

  most
}

// `compare` has the claim about the number's value that these proofs need.
fn is_negative(number: Integer) -> Bool { number.compare(Integer.from_int(0)) < 0 }
