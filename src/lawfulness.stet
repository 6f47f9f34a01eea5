// Whether a feature of the existing building, such as its height, was lawful on a day in the past.
import ./book { Period, Provision, Requirement }
import ./conditions { Test }
import ./dates
import ./doubt { is_all_known, is_sure, may_control }
import ./facts { FactId }
import ./logic/formula { Formula, World, both, holds }
import ./logic/region { fits }
import ./proposal { Proposal }
import ./questions { View, existing_on, is_met }
import ./syntax { Day }
import ./variances

// What's being traced: a fact, and the requirement that now objects to it.
pub data Feature { fact: FactId, requirement: Text }

// A building can't have been lawfully 50 feet tall under one rule while another held it to 35.
pub fn Feature.is_governed_by(self, requirement: Requirement, provision: Provision) -> Bool {
  // Every rule of its own requirement counts, and so does every other limit on its fact. But a
  // violation in another feature doesn't cost this one its rights.
  claim if requirement.name == @requirement {
    result
  } else {
    result == (provision.standard is some(limit) and limit.fact == @fact)
  }

  requirement.name == @requirement or provision.standard?.fact == @fact
}

// A variance only counts if it's still in force, and both the existing building and the proposed
// one keep its conditions. Otherwise grandfathering would make a temporary or conditional variance
// permanent and unconditional.
pub spec fn was_allowed(case: Proposal, provision: Provision, day: Int, world: [Int]) -> Bool {
  standard = provision.standard else return true
  is_sure(case, :test(standard), existing_on(day), world) or any variance in case.variances {
    variances.excuses(case, variance, provision, existing_on(day), world)
      and is_all_known(case, variance.condition, day, world)
      and is_all_known(case, :test(variance.limit), day, world)
      and variances.is_standing(case, variance, world)
  }
}

pub spec fn was_lawful(case: Proposal, feature: Feature, day: Int, world: [Int]) -> Bool {
  every requirement in case.book.requirements {
    was_lawful_under(case, feature, requirement, day, world)
  }
}

pub spec fn was_lawful_under(
  case: Proposal,
  feature: Feature,
  requirement: Requirement,
  day: Int,
  world: [Int],
) -> Bool {
  every at, provision in requirement.provisions {
    if may_control(case, requirement, at, existing_on(day), world)
        and feature.is_governed_by(requirement, provision) {
      was_allowed(case, provision, day, world)
    }
  }
}

fn allowed(case: Proposal, provision: Provision, day: Int) -> Formula {
  claim every world: World {
    if fits(world, case.ranges) {
      holds(result, world) == was_allowed(case, provision, day, world)
    }
  }

  standard = provision.standard else return :constant(true)
  excused = case.variances.map(variance => formula.all_of([
    variances.excuse(case, variance, provision, existing_on(day)),
    doubt.all_known(case, variance.condition, day),
    doubt.all_known(case, :test(variance.limit), day),
    variances.still_stands(case, variance),
  ]))
  met = both(
    questions.meets(case, standard, existing_on(day)),
    doubt.all_known(case, :test(standard), day),
  )
  formula.either(met, formula.any_of(excused))
}

fn lawful_under(case: Proposal, feature: Feature, requirement: Requirement, day: Int) -> Formula {
  claim every world: World {
    if fits(world, case.ranges) {
      holds(result, world) == was_lawful_under(case, feature, requirement, day, world)
    }
  }

  if not feature.concerns(requirement) { return :constant(true) }
  outcomes = requirement.provisions.map(
    provision => if feature.is_governed_by(requirement, provision) {
      allowed(case, provision, day)
    } else {
      Formula.constant(true)
    }
  )
  doubt.either_way(case, requirement, existing_on(day), outcomes)
}

pub fn Feature.concerns(self, requirement: Requirement) -> Bool {
  requirement.provisions.any(provision => @is_governed_by(requirement, provision))
}

pub fn lawful(case: Proposal, feature: Feature, day: Int) -> Formula {
  claim every world: World {
    if fits(world, case.ranges) {
      holds(result, world) == was_lawful(case, feature, day, world)
    }
  }

  formula.all_of(
    case.book.requirements.map(requirement => lawful_under(case, feature, requirement, day))
  )
}

// Whether the law on this feature, and the provisions of the requirement that objects to it, are
// the same on both days.
pub spec fn is_same_law(
  case: Proposal,
  feature: Feature,
  objecting: Requirement,
  a: Int,
  b: Int,
) -> Bool {
  is_steady(case, objecting, a, b)
    and is_same_parcel(case, a, b)
    and (every variance in case.variances {
      variance.period.includes(a) == variance.period.includes(b)
    })
    and every requirement in case.book.requirements {
      if feature.concerns(requirement) { is_steady(case, requirement, a, b) }
    }
}

pub spec fn is_same_parcel(case: Proposal, a: Int, b: Int) -> Bool {
  every former in case.formers { former.period.includes(a) == former.period.includes(b) }
}

pub spec fn is_steady(case: Proposal, requirement: Requirement, a: Int, b: Int) -> Bool {
  every provision in requirement.provisions {
    is_elsewhere(case, provision) or provision.period.includes(a) == provision.period.includes(b)
  }
}

// The last day of each stretch in which the law stood still, up to today. The law of any past day
// is that of the next of these, so no others need to be tried.
pub fn last_days(case: Proposal, feature: Feature, objecting: Requirement) -> List<Int> {
  claim result.has(case.today()) and every day in result { 0 <= day <= case.today() }
  claim every day in 0..case.today() {
    result.has(day) or is_same_law(case, feature, objecting, day, day + 1)
  }

  var eves = Set<Int>()
  for at, requirement in case.book.requirements {
    invariant every day: Day {
      eves.has(day) or every done in case.book.requirements[..at] {
        if feature.concerns(done) { is_steady(case, done, day, day + 1) }
      }
    }

    if feature.concerns(requirement) { add_eves(edit eves, local_periods(case, requirement)) }
  }

  add_eves(edit eves, local_periods(case, objecting))
  add_eves(edit eves, case.variances.map(variance => variance.period))
  add_eves(edit eves, case.formers.map(former => former.period))
  eves.keys().filter(day => 0 <= day < case.today()) + [case.today()]
}

fn local_periods(case: Proposal, requirement: Requirement) -> List<Period> {
  claim every provision in requirement.provisions {
    is_elsewhere(case, provision) or result.has(provision.period)
  }

  requirement.provisions.filter_map(provision => if is_elsewhere(case, provision) {
    none
  } else {
    provision.period
  })
}

// Whether the parcel is known to be outside the provision's area, and always to have been.
pub fn is_elsewhere(case: Proposal, provision: Provision) -> Bool {
  claim every world: World, view: View {
    if result and fits(world, case.ranges) { not is_met(case, provision.area, view, world) }
  }

  Test { fact, limit } = provision.area
  :one_of(places) = limit else return false
  variable = case.variable(fact, :existing)
  range = case.ranges.get(variable) else return false
  variable == case.variable(fact, :proposed)
    and not dates.is_renewable(case.book, fact)
    and places.all(place => not range.low <= place <= range.high)
    and case.formers.all(former => former.fact != fact or not places.has(former.value))
}

// Adds the day before each period starts, and the day before it's over.
fn add_eves(edit eves: Set<Int>, periods: [Period]) {
  claim every day: Day {
    eves.has(day)
      or (not (old eves).has(day)
        and every period in periods { period.includes(day) == period.includes(day + 1) })
  }

  for period in periods {
    eves.add(period.start - 1)
    if period.until is some(until) { eves.add(until - 1) }
  }
}
