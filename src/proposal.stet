// What's known about one parcel, the building on it and the change that's proposed. The calls that
// state facts are in stating.stet, and read_proposal.stet reads a file.
part stating

import scan { Scanner }
import time
import ./book { Book, Period, Variance }
import ./dates
import ./facts { FactId }
import ./logic/formula { Variable }
import ./logic/region { Range, Value }
import ./syntax { Day, Word }

pub type Stage = existing | proposed

// A value that a fact about the parcel used to have, such as its district before a rezoning.
pub data Former { fact: FactId, value: Value, period: Period }

// A proposal holds its book, so it can't be judged by one whose facts are numbered another way.
pub type Proposal {
  pub readonly book: Frozen<Book>,
  pub readonly parcel: Text,
  pub readonly as_of: time.Date,

  // The values that each variable could have. Fact n has variables 2n and 2n + 1.
  pub readonly ranges: List<Range>,

  // The building facts, except those that are known to stay as they are.
  may_change: Set<FactId>,

  // In order of when they ended, so the first that includes a day is the one that held then.
  pub readonly formers: List<Former> = [],

  // Whether it's known that there's no existing building, or that it will be torn down.
  pub readonly is_vacant: Bool = false,

  // The variances that were granted to this parcel.
  pub readonly variances: List<Variance>,
}
  claim @variances == @book.variances.filter(variance => variance.parcel == @parcel)
  claim every former in @formers { former.period.start == 0 and former.period.until is not none }
  claim every at in 0..@formers.size {
    every earlier in 0..at { last_day(@formers[earlier]) <= last_day(@formers[at]) }
  }

// The last day on which the fact had this value.
pub spec fn last_day(former: Former) -> Int { (former.period.until else 0) - 1 }

// A proposal of which nothing is known yet, to be judged by the rules in force on `as_of`.
pub fn Proposal.new(take book: Frozen<Book>, parcel: Str, as_of: time.Date) -> Proposal {
  claim result.ranges.size == 2 * result.book.catalog.facts.size
  claim every variable, range in result.ranges {
    is_wide_open(range, result.book.catalog.facts[variable / 2], as_of)
  }

  ranges = List.filled_by(
    2 * book.catalog.facts.size,
    variable => possible_values(book.catalog.facts[variable / 2], as_of),
  )
  var may_change = Set<FactId>()
  for id, fact in book.catalog.facts {
    if fact.scope is :building { may_change.add(id) }
  }

  variances = book.variances.filter(variance => variance.parcel == parcel)
  Proposal { book, parcel, as_of, ranges, may_change, variances }
}

// Whether a range has every value that the fact could have, and no other.
pub spec fn is_wide_open(range: Range, fact: facts.Fact, as_of: time.Date) -> Bool {
  every value: Int {
    (range.low <= value <= range.high)
      == if fact.is_past { 0 <= value <= syntax.day_of(as_of) } else { fact.kind.allows(value) }
  }
}

fn possible_values(fact: facts.Fact, as_of: time.Date) -> Range {
  claim is_wide_open(result, fact, as_of)

  if fact.is_past { Range { low: 0, high: syntax.day_of(as_of) } } else { fact.kind.range() }
}

pub fn Proposal.today(self) -> Day { syntax.day_of(@as_of) }

// Where the two stages can't differ, they share one variable.
pub fn Proposal.variable(self, fact: FactId, stage: Stage) -> Variable {
  claim result / 2 == fact
  claim (result % 2 == 1) == (stage is :proposed and @may_change.has(fact))

  if stage is :proposed and @may_change.has(fact) { 2 * fact + 1 } else { 2 * fact }
}

// This is none if the fact already had its present value on that day.
pub fn Proposal.former_value(self, fact: FactId, day: Int) -> Value? {
  claim if day >= 0 {
    (result is none) == every former in @formers { former.fact != fact or last_day(former) < day }
  }

  // It's the value that the fact had until its next change.
  claim if result is some(value) {
    any former in @formers {
      former.fact == fact
        and former.value == value
        and day <= last_day(former)
        and every other in @formers {
          other.fact != fact or not day <= last_day(other) < last_day(former)
        }
    }
  }

  @formers.first_where(former => former.fact == fact and former.period.includes(day))?.value
}

pub spec fn Proposal.is_same_but_for_ranges(self, other: Proposal) -> Bool {
  identical(@book, other.book) and @is_same_but_for_ranges_and_tolerances(other)
}

pub spec fn Proposal.is_same_but_for_ranges_and_tolerances(self, other: Proposal) -> Bool {
  @book.is_same_but_for_tolerances(other.book)
    and @today() == other.today()
    and @is_vacant == other.is_vacant
    and @variances == other.variances
    and @formers == other.formers
    and every fact: FactId, stage: Stage { @variable(fact, stage) == other.variable(fact, stage) }
}

// The same proposal, but with a variable known to lie in another range.
pub fn Proposal.with_range(self, variable: Variable, range: Range) -> Proposal {
  claim result.is_same_but_for_ranges(self)

  var narrowed = self
  narrowed.ranges[variable] = range
  narrowed
}

// The name under which a proposal would state this variable.
pub fn Proposal.name_of(self, variable: Variable) -> Text {
  claim if @book.catalog.facts.get(variable / 2) is some(named) {
    if named.scope is :parcel {
      result == named.name
    } else if variable % 2 == 0 {
      result == "existing.{named.name}"
    } else {
      result == "proposed.{named.name}"
    }
  }

  fact = @book.catalog.facts[variable / 2]
  match fact.scope {
    :parcel => fact.name
    :building => "{Stage.all[variable % 2].name}.{fact.name}"
  }
}

// What a proposal says of one fact.
internal type Statement = within(Range) | unchanged

internal fn Proposal.record(edit self, fact: FactId, stage: Stage, statement: Statement) {
  // A building that will be torn down has dates, but they aren't those of what replaces it.
  if @is_vacant and dates.is_building_date(@book, fact) { return }

  match statement {
    :unchanged => _ = @may_change.swap_remove(fact)
    :within(range) => {
      if stage is :proposed { @may_change.add(fact) }
      @ranges[@variable(fact, stage)] = range
    }
  }
}

internal fn Proposal.record_former(edit self, former: Former) {
  proved require former.period.start == 0 and former.period.until is not none
  claim is_permutation(@formers, old @formers + [former])

  @formers.push(former)
  @formers.sort_by(each => each.period.until else panic("a former value has ended"))
}
