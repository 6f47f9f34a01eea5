// Turns limits, conditions and provisions into formulas over a proposal's variables. Each has a
// spec function that says what it means once every fact has a value.
import ./book { Provision, Requirement }
import ./conditions { Amount, Condition, Test }
import ./dates
import ./facts { FactId }
import ./logic/formula { Formula, Link, Variable, World, both, holds, negation, value_of }
import ./logic/priority
import ./logic/region { Value, fits }
import ./proposal { Proposal, Stage }
import ./renewals { is_renewed }

// Which building is being asked about, and under the law of which day.
pub data View { stage: Stage, day: Int }

pub fn present(case: Proposal) -> View { View { stage: :proposed, day: case.today() } }

pub fn existing_on(day: Int) -> View { View { stage: :existing, day } }

pub spec fn value_in(case: Proposal, fact: FactId, view: View, world: [Int]) -> Int {
  if view.stage is :proposed and is_renewed(case, fact, world) { return case.today() }
  value_of(world, case.variable(fact, view.stage))
}

// A date as it's stated, which is the existing building's or the parcel's.
pub spec fn stated_date(case: Proposal, date: FactId, world: [Int]) -> Int {
  value_of(world, case.variable(date, :existing))
}

pub spec fn is_met(case: Proposal, test: Test, view: View, world: [Int]) -> Bool {
  value = value_in(case, test.fact, view, world)
  chosen = case.former_value(test.fact, view.day) else value
  match test.limit {
    :at_most(amount) => excess(case, value, amount, view, world) <= 0
    :at_least(amount) => excess(case, value, amount, view, world) >= 0
    :one_of(choices) => any choice in choices { choice == chosen }
    :none_of(choices) => every choice in choices { choice != chosen }
  }
}

// Has the sign of `value` less `amount`.
pub spec fn excess(case: Proposal, value: Int, amount: Amount, view: View, world: [Int]) -> Int {
  base = amount.base() else return value - amount.value
  value * amount.per - amount.value * value_in(case, base, view, world)
}

pub spec fn is_true(case: Proposal, condition: Condition, view: View, world: [Int]) -> Bool {
  match condition {
    :test(test) => is_met(case, test, view, world)
    :opposite(inner) => not is_true(case, inner, view, world)
    :all_of(parts) => every part in parts { is_true(case, part, view, world) }
    :any_of(parts) => any part in parts { is_true(case, part, view, world) }
  }
}

pub spec fn is_applicable(case: Proposal, provision: Provision, view: View, world: [Int]) -> Bool {
  provision.period.includes(view.day)
    and is_met(case, provision.area, view, world)
    and is_true(case, provision.condition, view, world)
}

// Whether this is the provision of highest precedence that applies.
pub spec fn controls(
  case: Proposal,
  requirement: Requirement,
  at: Int,
  view: View,
  world: [Int],
) -> Bool {
  provisions = requirement.provisions
  0 <= at < provisions.size
    and is_applicable(case, provisions[at], view, world)
    and every higher in 0..at { not is_applicable(case, provisions[higher], view, world) }
}

// If the stated facts settle this, it's a constant, and whatever hangs on it folds away.
pub fn at_most(case: Proposal, variable: Variable, limit: Int) -> Formula {
  claim every world: World {
    if fits(world, case.ranges) { holds(result, world) == (value_of(world, variable) <= limit) }
  }

  range = case.ranges[variable]
  if range.high <= limit { return :constant(true) }
  if range.low > limit { :constant(false) } else { :atom(:at_most(variable, limit)) }
}

fn is_up_to(case: Proposal, fact: FactId, limit: Int, view: View) -> Formula {
  claim every world: World {
    if fits(world, case.ranges) {
      holds(result, world) == (value_in(case, fact, view, world) <= limit)
    }
  }

  as_stated = at_most(case, case.variable(fact, view.stage), limit)
  if view.stage is :existing { return as_stated }
  formula.choose(renewals.renewal(case, fact), :constant(case.today() <= limit), as_stated)
}

fn is_among(case: Proposal, fact: FactId, choices: [Value], view: View) -> Formula {
  claim every world: World {
    if fits(world, case.ranges) {
      holds(result, world) == any choice in choices {
        choice == (case.former_value(fact, view.day) else value_in(case, fact, view, world))
      }
    }
  }

  if case.former_value(fact, view.day) is some(former) { return :constant(choices.has(former)) }
  formula.any_of(
    choices.map(
      choice => both(
        is_up_to(case, fact, choice, view),
        negation(is_up_to(case, fact, choice - 1, view)),
      )
    )
  )
}

// The variable that holds one of a rate's two facts. Those aren't dates, so they're never renewed.
pub fn measure(case: Proposal, fact: FactId, stage: Stage) -> Variable {
  claim result == case.variable(fact, stage)
  claim every world: World, day: Int {
    value_of(world, result) == value_in(case, fact, View { stage, day }, world)
  }

  if dates.is_renewable(case.book, fact) { panic("a rate compares two numbers or counts") }
  case.variable(fact, stage)
}

// Whether a fact plus an offset is under an amount, or if this isn't strict, no more than it.
pub fn is_under(
  case: Proposal,
  fact: FactId,
  amount: Amount,
  is_strict: Bool,
  view: View,
  offset: Int = 0,
) -> Formula {
  claim every world: World {
    if fits(world, case.ranges) {
      holds(result, world)
        == (excess(case, value_in(case, fact, view, world) + offset, amount, view, world)
          < if is_strict { 0 } else { 1 })
    }
  }

  margin = if is_strict { -1 } else { 0 }
  base = amount.base() else return is_up_to(case, fact, amount.value + margin - offset, view)
  :atom(:link(Link {
    left: measure(case, fact, view.stage),
    left_scale: amount.per,
    right: measure(case, base, view.stage),
    right_scale: amount.value,
    margin: margin - i128(offset) * amount.per,
  }))
}

pub fn meets(case: Proposal, test: Test, view: View) -> Formula {
  claim every world: World {
    if fits(world, case.ranges) { holds(result, world) == is_met(case, test, view, world) }
  }

  match test.limit {
    :at_most(amount) => is_under(case, test.fact, amount, false, view)
    :at_least(amount) => negation(is_under(case, test.fact, amount, true, view))
    :one_of(choices) => is_among(case, test.fact, choices, view)
    :none_of(choices) => negation(is_among(case, test.fact, choices, view))
  }
}

pub fn satisfies(case: Proposal, condition: Condition, view: View) -> Formula {
  claim every world: World {
    if fits(world, case.ranges) {
      holds(result, world) == is_true(case, condition, view, world)
    }
  }

  match condition {
    :test(test) => meets(case, test, view)
    :opposite(inner) => negation(satisfies(case, inner, view))
    :all_of(parts) => formula.all_of(parts.map(part => satisfies(case, part, view)))
    :any_of(parts) => formula.any_of(parts.map(part => satisfies(case, part, view)))
  }
}

fn applies(case: Proposal, provision: Provision, view: View) -> Formula {
  claim every world: World {
    if fits(world, case.ranges) {
      holds(result, world) == is_applicable(case, provision, view, world)
    }
  }

  if not provision.period.includes(view.day) { return :constant(false) }
  both(meets(case, provision.area, view), satisfies(case, provision.condition, view))
}

// Whether each of a requirement's provisions applies.
pub fn contenders(case: Proposal, requirement: Requirement, view: View) -> List<Formula> {
  claim result.size == requirement.provisions.size
  claim every world: World {
    every at, provision in requirement.provisions {
      if fits(world, case.ranges) {
        holds(result[at], world) == is_applicable(case, provision, view, world)
      }
    }
  }

  claim every world: World, at: Int {
    if fits(world, case.ranges) {
      priority.wins(result, at, world) == controls(case, requirement, at, view, world)
    }
  }

  requirement.provisions.map(provision => applies(case, provision, view))
}
