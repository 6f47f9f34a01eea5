// The facts that a rule book asks about, and the values that each can take.
import scan { Scanner }
import time
import ./logic/region { Range, Value }
import ./syntax { Word }

// A position in a Catalog, whose Map has room for no more than this.
pub type FactId = Int where 0 <= it < 1 << 32

// Every value is held as a whole number: hundredths, a count, a day, or a position among choices.
pub type Kind = number | count | date | choice(List<Text>)

// A building fact has two values, the existing one and the proposed one. A parcel fact has one.
pub type Scope = parcel | building

pub data Fact {
  name: Text,
  scope: Scope,
  kind: Kind,

  // Whether it's `built` or a `since` date, which can't be after the day of the review.
  is_past: Bool = false,

  // The date since which this has been as it is, if that isn't when the building was built.
  since: FactId? = none,

  // The measures that mustn't grow while this is grandfathered, such as a shop's floor area.
  sized_by: List<FactId> = [],
}

pub type Catalog { pub readonly facts: List<Fact>, ids: Map<Text, FactId> }

type Hundredths = Decimal(2)

// How a number holds 1.
pub const hundredths = 100

// An unknown number needs a largest value. This one is far beyond any measure of land.
const largest_number = 1_000_000_000_000

// A fact with one of these names couldn't be told from the syntax around it.
const reserved_names = ["not", "no", "waived"]
const reserved_choices = ["not", "unknown", "unchanged"]

pub const no = 0
pub const yes = 1

pub fn yes_or_no() -> Kind { :choice(["no", "yes"]) }

// Whether a fact of this kind can have this value.
pub spec fn Kind.allows(self, value: Int) -> Bool {
  value >= 0 and match self {
    :number => value <= 100_000_000_000_000  // A trillion, in hundredths.
    :count => value <= 1_000_000_000_000
    :date => value <= syntax.last_day
    :choice(names) => value < names.size
  }
}

pub fn Kind.range(self) -> Range {
  claim every value: Int { (result.low <= value <= result.high) == @allows(value) }

  high = match self {
    :number => largest_number * hundredths
    :count => largest_number
    :date => syntax.last_day
    :choice(names) => names.size - 1
  }

  Range { low: 0, high }
}

// How 1 is held, if this is a kind that a rate can compare.
pub fn Kind.unit(self) -> Int? {
  match self {
    :number => hundredths
    :count => 1
    :date | :choice(_) => none
  }
}

// Whether `is_past` marks `built` and the `since` dates, and nothing else.
pub spec fn Catalog.marks_its_dates(self, built: FactId) -> Bool {
  built < @facts.size and every id: FactId {
    (@facts.get(id)?.is_past == true) == (id == built or any fact in @facts { fact.since == id })
  }
}

pub fn Catalog.new() -> Catalog { Catalog { facts: [], ids: Map() } }

pub fn Catalog.find(self, name: Str) -> FactId? { @ids.get(name) }

pub fn Catalog.add(edit self, take fact: Fact) -> FactId {
  require @find(fact.name) is none

  id = @facts.size
  @ids[fact.name] = id
  @facts.push(fact)
  id
}

pub fn Catalog.look_up(self, input: Scanner, name: Word) -> FactId {
  @find(name.text) else fail input.error_at(name.at, "no fact is called `{name.text}`")
}

pub fn Catalog.check_new_name(self, input: Scanner, name: Word) {
  if @find(name.text) is not none or reserved_names.has(name.text) {
    fail input.error_at(name.at, "the name `{name.text}` is taken")
  }

  if name.text.has('.') {
    fail input.error_at(name.at, "a fact's name can't have a dot")
  }
}

// Reads what follows `parcel` or `building`, such as `height: number`.
pub fn Catalog.read_declaration(edit self, edit input: Scanner, scope: Scope) {
  claim every built: FactId {
    if (old self).marks_its_dates(built) { @marks_its_dates(built) }
  }

  name = syntax.word(edit input, "a name for the fact")
  @check_new_name(input, name)
  input.expect_token(":")
  id = @add(Fact { name: name.text, scope, kind: read_kind(edit input) })
  if syntax.eat(edit input, "since") {
    since = @read_start_date(edit input)
    @facts[id].since = since
  }

  if syntax.eat(edit input, "sized") {
    syntax.need(edit input, "by")
    @facts[id].sized_by = @read_measures(edit input)
  }
}

// Several facts may share a date, and the first to name it declares it.
fn Catalog.read_start_date(edit self, edit input: Scanner) -> FactId {
  name = syntax.word(edit input, "a name for the date")
  if @find(name.text) is some(id) and @facts[id].is_past { return id }
  @check_new_name(input, name)
  @add(Fact { name: name.text, scope: :parcel, kind: :date, is_past: true })
}

fn Catalog.read_measures(self, edit input: Scanner) -> List<FactId> {
  syntax.words(edit input, "the name of a fact").map(name => {
    id = @look_up(input, name)
    if @facts[id].scope is :building and @facts[id].kind is :number | :count { return id }
    fail input.error_at(name.at, "a size has to be a number or a count, about the building")
  })
}

fn read_kind(edit input: Scanner) -> Kind {
  if syntax.eat(edit input, "number") { return :number }
  if syntax.eat(edit input, "count") { return :count }
  if syntax.eat(edit input, "date") { return :date }
  if syntax.eat(edit input, "yes") {
    syntax.need(edit input, "or no")
    return yes_or_no()
  }

  if not syntax.eat(edit input, "one") {
    fail input.error("expected `number`, `count`, `date`, `yes or no` or `one of`")
  }

  syntax.need(edit input, "of")
  read_choices(edit input)
}

pub fn read_choices(edit input: Scanner) -> Kind {
  names = syntax.words(edit input, "a name")
  if names.first_where(name => reserved_choices.has(name.text)) is some(name) {
    fail input.error_at(name.at, "the name `{name.text}` is taken")
  }

  :choice(names.map(name => name.text))
}

pub fn Fact.read_value(self, edit input: Scanner) -> Value {
  word = syntax.word(edit input, "a value for `{@name}`")
  @parse_value(input, word)
}

pub fn Fact.parse_value(self, input: Scanner, word: Word) -> Value {
  @kind.value_of(input, word, "`{@name}`")
}

// One of the two numbers of a rate, in hundredths.
pub fn parse_number(input: Scanner, word: Word) -> Value {
  Kind.number.value_of(input, word, "this")
}

fn Kind.value_of(self, input: Scanner, word: Word, subject: Str) -> Value {
  if @parse(word.text) is some(value) and 0 <= value <= @range().high { return value }
  fail input.error_at(word.at, "{subject} must be {@description()}")
}

pub fn Fact.read_values(self, edit input: Scanner) -> List<Value> {
  var values: List<Value> = [@read_value(edit input)]
  while input.eat_token(",") { values.push(@read_value(edit input)) }
  values
}

fn Kind.parse(self, text: Str) -> Int? {
  match self {
    :number => Hundredths.read(text)?.units
    :count => text.to_int()
    :date => syntax.day_of(try time.Date.parse(text))
    :choice(names) => names.find_where(name => name == text)
  }
}

fn Kind.description(self) -> Text {
  match self {
    :number => "a number from 0 to {largest_number}, with at most two decimal places"
    :count => "a whole number from 0 to {largest_number}"
    :date => "a date, such as 1987-06-30"
    :choice(names) => "one of {names.join(", ")}"
  }
}
