import ./read_book { read_book }
import ./read_proposal { read_proposal }

const rules = """
  districts R1, R2
  overlays highest first: historic, flood
  grandfathering "§9"
  parcel lot: number
  building height: number
  building use: one of house, shop
  """

fn stating(lines: Str) -> Proposal {
  read_proposal(Frozen.of(read_book(rules)), "parcel \"7\" as of 2027-01-06\n{lines}")
}

fn Proposal.range_of(self, name: Str, stage: Stage) -> Range {
  @ranges[@variable(@book.catalog.find(name) else panic("no such fact"), stage)]
}

fn refusal(lines: Str) -> Text {
  _ = stating(lines) catch e { return e.message }
  "accepted"
}

test "a fact can be exact, a range, unknown or left out" {
  proposal = stating("district = R2\nlot = 50 to 60.5\nproposed.height = unknown")
  expect proposal.range_of("district", :proposed) == Range { low: 1, high: 1 }
  expect proposal.range_of("lot", :proposed) == Range { low: 5000, high: 6050 }
  expect proposal.range_of("height", each(Stage.all)) == facts.Kind.number.range()
}

test "`unknown` is the same as leaving a fact out, even a date that can't be in the future" {
  name = each("district", "built", "historic", "lot", "existing.height", "proposed.use")
  expect stating("{name} = unknown") == stating("")

  var proposal = stating("built = 1950-01-01")
  proposal.state("built", "unknown")
  expect proposal.range_of("built", :existing) == Range { low: 0, high: proposal.today() }
}

test "`no other overlays` rules out each one that isn't stated, wherever it's listed" {
  (named, other) = each(("historic", "flood"), ("flood", "historic"))
  lines = each("{named} = yes no other overlays", "no other overlays {named} = yes")
  expect stating(lines) == stating("{named} = yes {other} = no")
}

test "an unchanged fact follows the existing one, until it's stated again" {
  var proposal = stating("proposed.height = unchanged\nexisting.height = 30")
  expect proposal.range_of("height", :proposed) == Range { low: 3000, high: 3000 }
  proposal.state("proposed.height", "31")
  expect proposal.range_of("height", :existing) == Range { low: 3000, high: 3000 }
  expect proposal.range_of("height", :proposed) == Range { low: 3100, high: 3100 }
}

test "a statement that's refused changes nothing" {
  var proposal = stating("lot = 5")
  expect proposal.state("lot", "6 acres") fails scan.ParseError { .. }
  date = time.Date.of(1980, 1, 1) else panic("a date")
  expect proposal.state_former(
    "district",
    "R1 before 1970-01-01",
    before: date,
  ) fails scan.ParseError { .. }
  expect proposal == stating("lot = 5")
}

test "mistakes are refused" {
  expect refusal("lott = 5") == "no fact is called `lott`"
  expect refusal("lot = 5\nlot = 6") == "`lot` is stated twice"
  expect refusal("proposed.height = 5 proposed.height = 6") == "`proposed.height` is stated twice"
  expect refusal("district = R1 to R2") == "no fact is called `to`"
  expect refusal("no other districts") == "expected `overlays`"
  expect refusal("built = 2027-01-07") == "`built` can't be after the day of the review"
  expect refusal(
    "no existing building " + each("existing.height = 5", "proposed.height = unchanged")
  ) == "this contradicts `no existing building`"
  expect refusal("lot = 6 to 5") == "a range has to start at its low end"
  expect refusal("height = 5") == "write `existing.height` or `proposed.height`"
  expect refusal("proposed.lot = 5") == "this is a fact about the parcel, so write `lot`"
  expect refusal("existing.height = unchanged") == "only a proposed fact can be unchanged"
}

test "a rezoning gives the district on each earlier day" {
  var proposal = stating("district was R2 before 2000-01-01")
  date = time.Date.of(1980, 1, 1) else panic("a date")
  proposal.state_former("district", "R1", before: date)
  day = syntax.day_of(date)
  expect [day - 1, day, proposal.today()].map(each => proposal.former_value(0, each))
    == [0, 1, none]

  expect refusal("district was R2 before 2027-01-07") == "this can't be after the day of the review"
  expect refusal(each("lot was 5", "existing.use was shop") + " before 2000-01-01")
    .starts_with("`was` is for a choice")
  expect refusal("district was R1 before 2000-01-01 district was R2 before 2000-01-01")
    == "`district` already has a value before this date"
}

test "two facts can change on the same day, and each keeps its own past" {
  lines = each(
    "district was R2 before 2000-01-01 historic was no before 2000-01-01",
    "historic was no before 2000-01-01 district was R2 before 2000-01-01",
  )
  date = time.Date.of(2000, 1, 1) else panic("a date")
  var stated = stating("")
  stated.state_former("district", "R2", before: date)
  stated.state_former("historic", "no", before: date)
  expect stated.state_former("historic", "yes", before: date) fails scan.ParseError { .. }

  day = syntax.day_of(date)
  for proposal in [stating(lines), stated] {
    changed = [proposal.book.district, proposal.book.overlays[0]]
    expect changed.map(fact => proposal.former_value(fact, day - 1)) == [1, facts.no]
    expect changed.map(fact => proposal.former_value(fact, day)) == [none, none]
  }
}

fn historic_except(names: [Text]) -> Proposal {
  var proposal = stating("historic = yes")
  proposal.rule_out_overlays(except: names)
  proposal
}

test "a misspelled exception doesn't take a parcel out of its overlay" {
  expect historic_except(["historic"]) == stating("historic = yes flood = no")
  expect historic_except(["Historic"]) fails scan.ParseError {
    message: "no overlay is called `Historic`",
    ..,
  }
}

// The library's calls that take the name of an overlay.
type Call = state | state_former | rule_out_overlays

fn Proposal.call(edit self, call: Call, name: Str) {
  match call {
    :state => @state(name, "yes")
    :state_former => @state_former(name, "yes", before: @as_of)
    :rule_out_overlays => @rule_out_overlays(except: ["flood", name])
  }
}

test "every call refuses a name that isn't an overlay's, and changes nothing" (other: Text) {
  name = each(other, "", "Historic", "historic ", "existing.historic", "district", "lot")
  var proposal = stating("historic = yes")
  if name == "historic" or name == "flood" { return }
  expect proposal.call(each(Call.all), name) fails scan.ParseError { .. }
  expect proposal == stating("historic = yes")
}

table Piece  | written: Str {
  choice     | "R2"
  space      | " "
  line_end   | "\n"
  comment    | "#"
  other_date | " before 1965-01-01"
  comma      | ","
  mark       | "\u{feff}"
}

test "a former value is just a choice, or else it's refused and changes nothing" (
  pieces: List<Piece>,
  other: Text,
) {
  after = pieces.map(piece => piece.written).join("")
  value = each("R2{after}", "{after}R2", after, other)
  date = time.Date.of(1995, 1, 1) else panic("a date")
  var proposal = stating("")
  if value == "R1" or value == "R2" {
    proposal.state_former("district", value, before: date)
    expect proposal == stating("district was {value} before 1995-01-01")
  } else {
    expect proposal.state_former("district", value, before: date) fails scan.ParseError { .. }
    expect proposal == stating("")
  }
}
