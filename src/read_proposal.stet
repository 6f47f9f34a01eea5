// Reads a proposal. README.md describes the format.
import scan { Scanner }
import ./book { Book }
import ./facts { FactId }
import ./proposal { Former, Proposal }
import ./syntax

pub fn read_proposal(take book: Frozen<Book>, text: Str) -> Proposal {
  var input = syntax.scanner(text)
  syntax.need(edit input, "parcel")
  parcel = syntax.quoted(edit input, "the parcel's number")
  syntax.need(edit input, "as of")
  var case = Proposal.new(book, parcel.text, syntax.date(edit input))

  var seen = Set<Text>(), describes_building: Size? = none
  while not syntax.is_finished(edit input) {
    if syntax.eat(edit input, "no") {
      read_denial(edit case, edit input, seen.keys())
      continue
    }

    name = syntax.word(edit input, "the name of a fact")
    (fact, stage) = case.resolve(input, name)
    if syntax.eat(edit input, "was") {
      case.record_former(read_former(case, edit input, fact))
      continue
    }

    if seen.has(name.text) {
      fail input.error_at(name.at, "`{name.text}` is stated twice")
    }

    seen.add(name.text)
    input.expect_token("=")
    statement = case.read_statement(edit input, fact, stage)
    if case.needs_building(fact, stage, statement) { describes_building = name.at }
    case.record(fact, stage, statement)
  }

  if case.is_vacant and describes_building is some(at) { fail proposal.contradiction(input, at) }

  case
}

// Reads what follows `no`.
fn read_denial(edit case: Proposal, edit input: Scanner, stated: [Text]) {
  if syntax.eat(edit input, "other") {
    syntax.need(edit input, "overlays")
    return case.rule_out_other_overlays(stated)
  }

  if not syntax.eat(edit input, "existing") {
    fail input.error("expected `other overlays` or `existing building`")
  }

  syntax.need(edit input, "building")
  case.rule_out_existing_building()
}

// Reads what follows `was`.
fn read_former(case: Proposal, edit input: Scanner, id: FactId) -> Former {
  claim if succeeds {
    result.fact == id and result.period.start == 0 and result.period.until is not none
  }

  case.check_can_have_past(input, id)
  value = case.book.catalog.facts[id].read_value(edit input)
  syntax.need(edit input, "before")
  at = syntax.next_offset(edit input)
  before = syntax.date(edit input)
  case.new_former(input, at, id, value, before)
}
