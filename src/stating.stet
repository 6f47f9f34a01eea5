// The library's calls that state facts, and then the steps that they share with the reader of
// files.
part of proposal

// States one fact as a line of a proposal would, in place of whatever was known about it. If this
// fails, the proposal is as it was.
pub fn Proposal.state(edit self, name: Str, value: Str) {
  var input = syntax.scanner(value)
  (fact, stage) = @resolve(input, Word { text: name, at: 0 })
  statement = @read_statement(edit input, fact, stage)
  input.expect_end()
  if @is_vacant and @needs_building(fact, stage, statement) { fail contradiction(input, 0) }
  @record(fact, stage, statement)
}

// States what the parcel's district, or another of its choices, was before a date. The value has to
// be just one of the fact's choices. If this fails, the proposal is as it was.
pub fn Proposal.state_former(edit self, name: Str, value: Str, before: time.Date) {
  input = place_of_mistakes(value)
  (fact, _) = @resolve(input, Word { text: name, at: 0 })
  @check_can_have_past(input, fact)
  choice = @book.catalog.facts[fact].parse_value(input, Word { text: value, at: 0 })
  @record_former(@new_former(input, 0, fact, choice, before))
}

// States that the parcel is in none of the overlays, whatever was stated before, except that those
// named are left alone. If this fails, the proposal is as it was.
pub fn Proposal.rule_out_overlays(edit self, except: [Text] = []) {
  overlays = @book.overlays.map(overlay => @book.catalog.facts[overlay].name)
  if except.first_where(name => not overlays.has(name)) is some(name) {
    fail place_of_mistakes(name).error("no overlay is called `{name}`")
  }

  @rule_out_other_overlays(except)
}

// States that there's no existing building, so that nothing is grandfathered. What's proposed is
// then new, and its dates are the day of the review. A fact that was `unchanged` keeps its value.
pub fn Proposal.rule_out_existing_building(edit self) {
  for id, fact in copy @book.catalog.facts {
    if fact.scope is :building {
      @record(id, :proposed, :within(@ranges[@variable(id, :proposed)]))
    } else if dates.is_building_date(@book, id) {
      @record(id, :existing, :within(Range { low: @today(), high: @today() }))
    }
  }

  @is_vacant = true
}

// A call fails with the same Mistake as a file, which a scanner makes so as to give it a line and a
// column. This one only locates a mistake in an argument. Nothing is read from it, since a name or
// a choice has to be the whole argument, with no space or comment around it.
fn place_of_mistakes(argument: Str) -> Scanner { scan.new(argument) }

internal fn Proposal.rule_out_other_overlays(edit self, stated: [Text]) {
  for overlay in copy @book.overlays {
    if stated.has(@book.catalog.facts[overlay].name) { continue }
    @record(overlay, :existing, :within(Range { low: facts.no, high: facts.no }))
  }
}

internal fn Proposal.resolve(self, input: Scanner, name: Word) -> (FactId, Stage) {
  (prefix, rest) = name.text.cut('.')
  fact = @book.catalog.look_up(input, Word { text: rest else prefix, at: name.at })
  plain = @book.catalog.facts[fact].name
  match @book.catalog.facts[fact].scope {
    :parcel if rest is none => (fact, :existing)
    :parcel => fail input.error_at(name.at, "this is a fact about the parcel, so write `{plain}`")
    :building => {
      if rest is not none and Stage.from_name(prefix) is some(stage) { return (fact, stage) }
      fail input.error_at(name.at, "write `existing.{plain}` or `proposed.{plain}`")
    }
  }
}

internal fn Proposal.read_statement(
  self,
  edit input: Scanner,
  id: FactId,
  stage: Stage,
) -> Statement {
  fact = @book.catalog.facts[id]
  at = syntax.next_offset(edit input)
  if syntax.eat(edit input, "unknown") { return :within(possible_values(fact, @as_of)) }
  if syntax.eat(edit input, "unchanged") {
    if stage is not :proposed {
      fail input.error_at(at, "only a proposed fact can be unchanged")
    }

    return :unchanged
  }

  low = fact.read_value(edit input)
  is_range = fact.kind is not :choice(_) and syntax.eat(edit input, "to")
  high = if is_range { fact.read_value(edit input) } else { low }
  if high < low {
    fail input.error_at(at, "a range has to start at its low end")
  }

  if high > possible_values(fact, @as_of).high {
    fail input.error_at(at, "`{fact.name}` can't be after the day of the review")
  }

  :within(Range { low, high })
}

// Whether a statement is about the existing building. A parcel's facts are held at that stage too,
// but need no building.
internal fn Proposal.needs_building(
  self,
  fact: FactId,
  stage: Stage,
  statement: Statement,
) -> Bool {
  (stage is :existing and @book.catalog.facts[fact].scope is :building) or statement is :unchanged
}

internal fn contradiction(input: Scanner, at: Size) -> scan.ParseError {
  input.error_at(at, "this contradicts `no existing building`")
}

internal fn Proposal.check_can_have_past(self, input: Scanner, id: FactId) {
  fact = @book.catalog.facts[id]
  if fact.scope is not :parcel or fact.kind is not :choice(_) {
    fail input.error("`was` is for a choice about the parcel, such as its district or an overlay")
  }
}

// `at` is where to report a mistake in the date.
internal fn Proposal.new_former(
  self,
  input: Scanner,
  at: Size,
  id: FactId,
  value: Value,
  before: time.Date,
) -> Former {
  fact = @book.catalog.facts[id]
  until = syntax.day_of(before)
  if until > @today() {
    fail input.error_at(at, "this can't be after the day of the review")
  }

  if @formers.any(former => former.fact == id and former.period.until == until) {
    fail input.error_at(at, "`{fact.name}` already has a value before this date")
  }

  Former { fact: id, value, period: Period { start: 0, until } }
}
