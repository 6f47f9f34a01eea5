// To ask whether a variable matters, a search needs two values of it at once. The second is held by
// a spare variable, its twin, in a copy of the formula.
import ./formula { Atom, Formula, Link, Shift, Variable, World, atom_holds, holds, value_of }

pub spec fn agree_except(a: [Int], b: [Int], variable: Variable) -> Bool {
  every other: Variable {
    other == variable or value_of(a, other) == value_of(b, other)
  }
}

pub fn mentions(question: Formula, variable: Variable) -> Bool {
  claim every a: World, b: World {
    if not result and agree_except(a, b, variable) { holds(question, a) == holds(question, b) }
  }

  match question {
    :constant(_) => false
    :atom(:at_most(subject, _)) => subject == variable
    :atom(:link(link)) => link.left == variable or link.right == variable
    :atom(:shift(shift)) => shift.link.left == variable
      or shift.link.right == variable
      or shift.left_from == variable
      or shift.right_from == variable
    :branch(condition, then, otherwise) => mentions(condition.value, variable)
      or mentions(then.value, variable)
      or mentions(otherwise.value, variable)
  }
}

// The same question, but reading `twin` wherever it read `variable`.
pub fn renamed(question: Formula, variable: Variable, twin: Variable) -> Formula {
  claim every a: World, b: World {
    if agree_except(a, b, variable) and value_of(a, twin) == value_of(b, variable) {
      holds(result, a) == holds(question, b)
    }
  }

  match question {
    :constant(answer) => :constant(answer)
    :atom(atom) => :atom(renamed_atom(atom, variable, twin))
    :branch(condition, then, otherwise) => formula.choose(
      renamed(condition.value, variable, twin),
      renamed(then.value, variable, twin),
      renamed(otherwise.value, variable, twin),
    )
  }
}

fn renamed_atom(atom: Atom, variable: Variable, twin: Variable) -> Atom {
  claim every a: World, b: World {
    if agree_except(a, b, variable) and value_of(a, twin) == value_of(b, variable) {
      atom_holds(result, a) == atom_holds(atom, b)
    }
  }

  match atom {
    :at_most(subject, limit) => :at_most(swapped(subject, variable, twin), limit)
    :link(link) => :link(renamed_link(link, variable, twin))
    :shift(shift) => :shift(Shift {
      link: renamed_link(shift.link, variable, twin),
      left_from: swapped(shift.left_from, variable, twin),
      right_from: swapped(shift.right_from, variable, twin),
    })
  }
}

fn renamed_link(link: Link, variable: Variable, twin: Variable) -> Link {
  Link {
    ..link,
    left: swapped(link.left, variable, twin),
    right: swapped(link.right, variable, twin),
  }
}

fn swapped(subject: Variable, variable: Variable, twin: Variable) -> Variable {
  if subject == variable { twin } else { subject }
}
