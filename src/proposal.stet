// What's known about one parcel, the building on it and the change that's proposed.
import scan { Scanner }
import time
import ./book { Book, Period, Variance }
import ./dates
import ./facts { FactId }
import ./logic/formula { Variable }
import ./logic/region { Range, Value }
import ./syntax { Day, Word }

pub type Stage = existing | proposed

// A value that a fact about the parcel used to have, such as its district before a rezoning.
pub data Former { fact: FactId, value: Value, period: Period }

// A proposal holds its book, so it can't be judged by one whose facts are numbered another way.
pub type Proposal {
  pub readonly book: Frozen<Book>,
  pub readonly parcel: Text,
  pub readonly as_of: time.Date,

  // The values that each variable could have. Fact n has variables 2n and 2n + 1.
  pub readonly ranges: List<Range>,

  // The building facts, except those that are known to stay as they are.
  may_change: Set<FactId>,

  // In order of when they ended, so the first that includes a day is the one that held then.
  pub readonly formers: List<Former> = [],

  // Whether it's known that there's no existing building, or that it will be torn down.
  pub readonly is_vacant: Bool = false,

  // The variances that were granted to this parcel.
  pub readonly variances: List<Variance>,
}
  claim @variances == @book.variances.filter(variance => variance.parcel == @parcel)
  claim every former in @formers { former.period.start == 0 and former.period.until is not none }
  claim every at in 0..@formers.size {
    every earlier in 0..at { last_day(@formers[earlier]) <= last_day(@formers[at]) }
  }

// The last day on which the fact had this value.
pub spec fn last_day(former: Former) -> Int { (former.period.until else 0) - 1 }

// A proposal of which nothing is known yet, to be judged by the rules in force on `as_of`.
pub fn Proposal.new(take book: Frozen<Book>, parcel: Str, as_of: time.Date) -> Proposal {
  claim result.ranges.size == 2 * result.book.catalog.facts.size
  claim every variable, range in result.ranges {
    is_wide_open(range, result.book.catalog.facts[variable / 2], as_of)
  }

  ranges = List.filled_by(
    2 * book.catalog.facts.size,
    variable => possible_values(book.catalog.facts[variable / 2], as_of),
  )
  var may_change = Set<FactId>()
  for id, fact in book.catalog.facts {
    if fact.scope is :building { may_change.add(id) }
  }

  variances = book.variances.filter(variance => variance.parcel == parcel)
  Proposal { book, parcel, as_of, ranges, may_change, variances }
}

// Whether a range has every value that the fact could have, and no other.
pub spec fn is_wide_open(range: Range, fact: facts.Fact, as_of: time.Date) -> Bool {
  every value: Int {
    (range.low <= value <= range.high)
      == if fact.is_past { 0 <= value <= syntax.day_of(as_of) } else { fact.kind.allows(value) }
  }
}

fn possible_values(fact: facts.Fact, as_of: time.Date) -> Range {
  claim is_wide_open(result, fact, as_of)

  if fact.is_past { Range { low: 0, high: syntax.day_of(as_of) } } else { fact.kind.range() }
}

pub fn Proposal.today(self) -> Day { syntax.day_of(@as_of) }

// Where the two stages can't differ, they share one variable.
pub fn Proposal.variable(self, fact: FactId, stage: Stage) -> Variable {
  claim result / 2 == fact
  claim (result % 2 == 1) == (stage is :proposed and @may_change.has(fact))

  if stage is :proposed and @may_change.has(fact) { 2 * fact + 1 } else { 2 * fact }
}

// This is none if the fact already had its present value on that day.
pub fn Proposal.former_value(self, fact: FactId, day: Int) -> Value? {
  claim if day >= 0 {
    (result is none) == every former in @formers { former.fact != fact or last_day(former) < day }
  }

  // It's the value that the fact had until its next change.
  claim if result is some(value) {
    any former in @formers {
      former.fact == fact
        and former.value == value
        and day <= last_day(former)
        and every other in @formers {
          other.fact != fact or not day <= last_day(other) < last_day(former)
        }
    }
  }

  @formers.first_where(former => former.fact == fact and former.period.includes(day))?.value
}

pub spec fn Proposal.is_same_but_for_ranges(self, other: Proposal) -> Bool {
  identical(@book, other.book) and @is_same_but_for_ranges_and_tolerances(other)
}

pub spec fn Proposal.is_same_but_for_ranges_and_tolerances(self, other: Proposal) -> Bool {
  @book.is_same_but_for_tolerances(other.book)
    and @today() == other.today()
    and @is_vacant == other.is_vacant
    and @variances == other.variances
    and @formers == other.formers
    and every fact: FactId, stage: Stage { @variable(fact, stage) == other.variable(fact, stage) }
}

// The same proposal, but with a variable known to lie in another range.
pub fn Proposal.with_range(self, variable: Variable, range: Range) -> Proposal {
  claim result.is_same_but_for_ranges(self)

  var narrowed = self
  narrowed.ranges[variable] = range
  narrowed
}

// The name under which a proposal would state this variable.
pub fn Proposal.name_of(self, variable: Variable) -> Text {
  claim if @book.catalog.facts.get(variable / 2) is some(named) {
    if named.scope is :parcel {
      result == named.name
    } else if variable % 2 == 0 {
      result == "existing.{named.name}"
    } else {
      result == "proposed.{named.name}"
    }
  }

  fact = @book.catalog.facts[variable / 2]
  match fact.scope {
    :parcel => fact.name
    :building => "{Stage.all[variable % 2].name}.{fact.name}"
  }
}

// States one fact as a line of a proposal would, in place of whatever was known about it. If this
// fails, the proposal is as it was.
pub fn Proposal.state(edit self, name: Str, value: Str) {
  var input = syntax.scanner(value)
  (fact, stage) = @resolve(input, Word { text: name, at: 0 })
  statement = @read_statement(edit input, fact, stage)
  input.expect_end()
  if @is_vacant and needs_building(name, statement) { fail contradiction(input, 0) }
  @record(fact, stage, statement)
}

// States what the parcel's district, or another of its choices, was before a date. The value has to
// be just one of the fact's choices. If this fails, the proposal is as it was.
pub fn Proposal.state_former(edit self, name: Str, value: Str, before: time.Date) {
  input = scan.new(value)
  (fact, _) = @resolve(input, Word { text: name, at: 0 })
  @check_can_have_past(input, fact)
  choice = @book.catalog.facts[fact].parse_value(input, Word { text: value, at: 0 })
  @record_former(@new_former(input, 0, fact, choice, before))
}

// States that the parcel is in none of the overlays, whatever was stated before, except that those
// named are left alone. If this fails, the proposal is as it was.
pub fn Proposal.rule_out_overlays(edit self, except: [Text] = []) {
  overlays = @book.overlays.map(overlay => @book.catalog.facts[overlay].name)
  if except.first_where(name => not overlays.has(name)) is some(name) {
    fail scan.new(name).error("no overlay is called `{name}`")
  }

  @rule_out_other_overlays(except)
}

fn Proposal.rule_out_other_overlays(edit self, stated: [Text]) {
  for overlay in copy @book.overlays {
    if stated.has(@book.catalog.facts[overlay].name) { continue }
    @record(overlay, :existing, :within(Range { low: facts.no, high: facts.no }))
  }
}

// States that there's no existing building, so that nothing is grandfathered. What's proposed is
// then new, and its dates are the day of the review. A fact that was `unchanged` keeps its value.
pub fn Proposal.rule_out_existing_building(edit self) {
  for id, fact in copy @book.catalog.facts {
    if fact.scope is :building {
      @record(id, :proposed, :within(@ranges[@variable(id, :proposed)]))
    } else if dates.is_building_date(@book, id) {
      @record(id, :existing, :within(Range { low: @today(), high: @today() }))
    }
  }

  @is_vacant = true
}

type Statement = within(Range) | unchanged

fn needs_building(name: Str, statement: Statement) -> Bool {
  name.starts_with("existing.") or statement is :unchanged
}

fn contradiction(input: Scanner, at: Size) -> scan.ParseError {
  input.error_at(at, "this contradicts `no existing building`")
}

fn Proposal.resolve(self, input: Scanner, name: Word) -> (FactId, Stage) {
  (prefix, rest) = name.text.cut('.')
  fact = @book.catalog.look_up(input, Word { text: rest else prefix, at: name.at })
  plain = @book.catalog.facts[fact].name
  match @book.catalog.facts[fact].scope {
    :parcel if rest is none => (fact, :existing)
    :parcel => fail input.error_at(name.at, "this is a fact about the parcel, so write `{plain}`")
    :building => {
      if rest is not none and Stage.from_name(prefix) is some(stage) { return (fact, stage) }
      fail input.error_at(name.at, "write `existing.{plain}` or `proposed.{plain}`")
    }
  }
}

fn Proposal.read_statement(self, edit input: Scanner, id: FactId, stage: Stage) -> Statement {
  fact = @book.catalog.facts[id]
  at = syntax.next_offset(edit input)
  if syntax.eat(edit input, "unknown") { return :within(possible_values(fact, @as_of)) }
  if syntax.eat(edit input, "unchanged") {
    if stage is not :proposed {
      fail input.error_at(at, "only a proposed fact can be unchanged")
    }

    return :unchanged
  }

  low = fact.read_value(edit input)
  is_range = fact.kind is not :choice(_) and syntax.eat(edit input, "to")
  high = if is_range { fact.read_value(edit input) } else { low }
  if high < low {
    fail input.error_at(at, "a range has to start at its low end")
  }

  if high > possible_values(fact, @as_of).high {
    fail input.error_at(at, "`{fact.name}` can't be after the day of the review")
  }

  :within(Range { low, high })
}

fn Proposal.record(edit self, fact: FactId, stage: Stage, statement: Statement) {
  // A building that will be torn down has dates, but they aren't those of what replaces it.
  if @is_vacant and dates.is_building_date(@book, fact) { return }

  match statement {
    :unchanged => _ = @may_change.swap_remove(fact)
    :within(range) => {
      if stage is :proposed { @may_change.add(fact) }
      @ranges[@variable(fact, stage)] = range
    }
  }
}

// Reads what follows `was`.
fn Proposal.read_former(self, edit input: Scanner, id: FactId) -> Former {
  claim if succeeds {
    result.fact == id and result.period.start == 0 and result.period.until is not none
  }

  @check_can_have_past(input, id)
  value = @book.catalog.facts[id].read_value(edit input)
  syntax.need(edit input, "before")
  at = syntax.next_offset(edit input)
  before = syntax.date(edit input)
  @new_former(input, at, id, value, before)
}

fn Proposal.check_can_have_past(self, input: Scanner, id: FactId) {
  fact = @book.catalog.facts[id]
  if fact.scope is not :parcel or fact.kind is not :choice(_) {
    fail input.error("`was` is for a choice about the parcel, such as its district or an overlay")
  }
}

// `at` is where to report a mistake in the date.
fn Proposal.new_former(
  self,
  input: Scanner,
  at: Size,
  id: FactId,
  value: Value,
  before: time.Date,
) -> Former {
  fact = @book.catalog.facts[id]
  until = syntax.day_of(before)
  if until > @today() {
    fail input.error_at(at, "this can't be after the day of the review")
  }

  if @formers.any(former => former.fact == id and former.period.until == until) {
    fail input.error_at(at, "`{fact.name}` already has a value before this date")
  }

  Former { fact: id, value, period: Period { start: 0, until } }
}

fn Proposal.record_former(edit self, former: Former) {
  proved require former.period.start == 0 and former.period.until is not none
  claim is_permutation(@formers, old @formers + [former])

  @formers.push(former)
  @formers.sort_by(each => each.period.until else panic("a former value has ended"))
}

// Reads a proposal. README.md describes the format.
pub fn read_proposal(take book: Frozen<Book>, text: Str) -> Proposal {
  var input = syntax.scanner(text)
  syntax.need(edit input, "parcel")
  parcel = syntax.quoted(edit input, "the parcel's number")
  syntax.need(edit input, "as of")
  var proposal = Proposal.new(book, parcel.text, syntax.date(edit input))

  var seen = Set<Text>(), describes_building: Size? = none
  while not syntax.is_finished(edit input) {
    if syntax.eat(edit input, "no") {
      proposal.read_denial(edit input, seen.keys())
      continue
    }

    name = syntax.word(edit input, "the name of a fact")
    (fact, stage) = proposal.resolve(input, name)
    if syntax.eat(edit input, "was") {
      proposal.record_former(proposal.read_former(edit input, fact))
      continue
    }

    if seen.has(name.text) {
      fail input.error_at(name.at, "`{name.text}` is stated twice")
    }

    seen.add(name.text)
    input.expect_token("=")
    statement = proposal.read_statement(edit input, fact, stage)
    if needs_building(name.text, statement) { describes_building = name.at }
    proposal.record(fact, stage, statement)
  }

  if proposal.is_vacant and describes_building is some(at) { fail contradiction(input, at) }

  proposal
}

// Reads what follows `no`.
fn Proposal.read_denial(edit self, edit input: Scanner, stated: [Text]) {
  if syntax.eat(edit input, "other") {
    syntax.need(edit input, "overlays")
    return @rule_out_other_overlays(stated)
  }

  if not syntax.eat(edit input, "existing") {
    fail input.error("expected `other overlays` or `existing building`")
  }

  syntax.need(edit input, "building")
  @rule_out_existing_building()
}
