// The limits that rules set, such as `height <= 35`, and the conditions that are made of them.
import scan { Scanner }
import ./facts { Catalog, FactId }
import ./logic/formula { Scale }
import ./logic/region { Value }
import ./syntax { Word }

// With `rate_of`, it's `value` for every `per` of that fact. Each is in the units that its own fact
// is held in, and the fraction is in its lowest terms.
pub data Amount { value: Value, per: Scale = 1, rate_of: FactId? = none }
  where per == 1 or (rate_of is not none and value > 0)

pub type Limit = at_most(Amount) | at_least(Amount) | one_of(List<Value>) | none_of(List<Value>)
pub data Test { fact: FactId, limit: Limit }

pub type Condition =
  | test(Test)
  | opposite(Condition)
  | all_of(List<Condition>)
  | any_of(List<Condition>)

// The fact that the amount varies with. A rate of 0 is a plain 0.
pub fn Amount.base(self) -> FactId? {
  claim every fact: FactId { (result == fact) == (@rate_of == fact and @value > 0) }

  if @value == 0 { none } else { @rate_of }
}

pub fn always() -> Condition { :all_of([]) }

// The base that the limit names, if it's a rate or a percentage.
pub fn Test.rate_of(self) -> FactId? {
  claim result == amount_of(@limit)?.rate_of

  match @limit {
    :at_most(amount) | :at_least(amount) => amount.rate_of
    :one_of(_) | :none_of(_) => none
  }
}

pub spec fn amount_of(limit: Limit) -> Amount? {
  if limit is :at_most(amount) { return amount }
  if limit is :at_least(amount) { amount } else { none }
}

// Whether a value keeps within a bound, if its base has this value. A plain number's base is 1.
pub spec fn admits(limit: Limit, value: Int, base: Int) -> Bool {
  (limit is :at_most(most) and value * most.per <= most.value * base)
    or (limit is :at_least(least) and value * least.per >= least.value * base)
}

// Whether two bounds are on one side of one fact, and are plain numbers or rates on one thing.
pub spec fn are_comparable(a: Test, b: Test) -> Bool {
  a.fact == b.fact
    and amount_of(a.limit) is some(first)
    and amount_of(b.limit) is some(second)
    and first.base() == second.base()
    and (a.limit is :at_most(_)) == (b.limit is :at_most(_))
}

// Whether `a` is a bound that lets nothing through which `b` would stop.
pub spec fn is_tighter(a: Test, b: Test) -> Bool {
  are_comparable(a, b) and every value: Int, base: Int {
    if base >= 0 and admits(a.limit, value, base) { admits(b.limit, value, base) }
  }
}

pub spec fn is_named(fact: FactId, condition: Condition) -> Bool {
  match condition {
    :test(test) => test.fact == fact or test.rate_of() == fact
    :opposite(inner) => is_named(fact, inner)
    :all_of(parts) | :any_of(parts) => any part in parts { is_named(fact, part) }
  }
}

pub fn Condition.names(self, fact: FactId) -> Bool {
  claim result == is_named(fact, self)

  match self {
    :test(test) => test.fact == fact or test.rate_of() == fact
    :opposite(inner) => inner.names(fact)
    :all_of(parts) | :any_of(parts) => parts.any(part => part.names(fact))
  }
}

// Whether two tests limit the same fact from the same side.
pub fn Test.is_like(self, other: Test) -> Bool {
  claim if result { @fact == other.fact }
  claim if amount_of(@limit) is not none
      and amount_of(other.limit) is not none
      and @fact == other.fact {
    result == ((@limit is :at_least(_)) == (other.limit is :at_least(_)))
  }

  @fact == other.fact and (@limit is :at_most(_)) == (other.limit is :at_most(_))
}

// A rate on one thing can't be ranked against a plain number, or a rate on another. Two lists of
// choices count as equally strict, since a choice that's forbidden isn't forbidden by degrees.
pub fn Test.is_as_strict_as(self, other: Test) -> Bool {
  claim result
    == if amount_of(@limit) is none and amount_of(other.limit) is none {
      @fact == other.fact
    } else {
      is_tighter(self, other)
    }

  // If a bound is the looser, its own amount shows that.
  prove if amount_of(@limit) is some(own) and is_tighter(self, other) {
    admits(@limit, own.value, own.per) and admits(other.limit, own.value, own.per)
  }

  @fact == other.fact and match (@limit, other.limit) {
    (:at_most(a), :at_most(b)) => a.is_no_more_than(b)
    (:at_least(a), :at_least(b)) => b.is_no_more_than(a)
    (:one_of(_) | :none_of(_), :one_of(_) | :none_of(_)) => true
    else => false
  }
}

fn Amount.is_no_more_than(self, other: Amount) -> Bool {
  @base() == other.base() and i128(@value) * other.per <= i128(other.value) * @per
}

// `not` binds tightest, then `and`, and then `or`.
pub fn read_condition(edit input: Scanner, catalog: Catalog) -> Condition {
  start = syntax.next_offset(edit input)
  read_alternatives(edit input, catalog) catch TooDeep {} {
    fail input.error_at(start, "this condition is nested too deeply")
  }
}

fn read_alternatives(edit input: Scanner, catalog: Catalog) -> Condition {
  var alternatives = List<Condition>()
  loop {
    var parts: List<Condition> = [read_operand(edit input, catalog)]
    while syntax.eat(edit input, "and") { parts.push(read_operand(edit input, catalog)) }
    alternatives.push(:all_of(parts))
    if not syntax.eat(edit input, "or") { return :any_of(alternatives) }
  }
}

fn read_operand(edit input: Scanner, catalog: Catalog) -> Condition {
  max_depth 200  // This only keeps a damaged file from overflowing the stack.

  if syntax.eat(edit input, "not") { return :opposite(read_operand(edit input, catalog)) }
  if input.eat_token("(") {
    inner = read_alternatives(edit input, catalog)
    input.expect_token(")")
    return inner
  }

  read_comparison(edit input, catalog)
}

// A rule's own limit includes its boundary, so it can't use < or >.
pub fn read_test(edit input: Scanner, catalog: Catalog) -> Test {
  start = syntax.next_offset(edit input)
  :test(test) = read_comparison(edit input, catalog)
    else fail input.error_at(start, "a limit is written with `<=`, `>=`, `is` or `is not`")
  test
}

fn read_comparison(edit input: Scanner, catalog: Catalog) -> Condition {
  fact = catalog.look_up(input, syntax.word(edit input, "the name of a fact"))
  if catalog.facts[fact].kind is :choice(_) {
    return :test(Test { fact, limit: read_selection(edit input, catalog.facts[fact]) })
  }

  operator = Operator.all.first_where(each => input.eat_token(each.symbol))
    else fail input.error("expected `<=`, `>=`, `<` or `>`")
  amount = read_amount(edit input, catalog, fact)
  match operator {
    :at_most => :test(Test { fact, limit: :at_most(amount) })
    :at_least => :test(Test { fact, limit: :at_least(amount) })
    :below => :opposite(:test(Test { fact, limit: :at_least(amount) }))
    :above => :opposite(:test(Test { fact, limit: :at_most(amount) }))
  }
}

// The longer symbols have to come first.
table Operator | symbol: Str {
  at_most      | "<="
  at_least     | ">="
  below        | "<"
  above        | ">"
}

fn read_selection(edit input: Scanner, fact: facts.Fact) -> Limit {
  syntax.need(edit input, "is")
  is_excluded = syntax.eat(edit input, "not")
  values = fact.read_values(edit input)
  if is_excluded { :none_of(values) } else { :one_of(values) }
}

fn read_amount(edit input: Scanner, catalog: Catalog, id: FactId) -> Amount {
  fact = catalog.facts[id]
  first = syntax.word(edit input, "a value for `{fact.name}`")
  (divisor, name) = read_per(edit input)
    else return Amount { value: fact.parse_value(input, first) }
  base = catalog.look_up(input, name)
  (some(fact_unit), some(base_unit)) = (fact.kind.unit(), catalog.facts[base].kind.unit())
    else fail input.error_at(name.at, "a rate compares two facts that are numbers or counts")
  if base == id {
    fail input.error_at(name.at, "a fact can't be the base of its own rate")
  }

  (value, per) = (facts.parse_number(input, first) * fact_unit, divisor * base_unit)
  common = value.gcd(per)
  Amount { value: value / common, per: per / common, rate_of: base }
}

// Reads `per M base` or `% of base`, if one is next. Returns M in hundredths, and the base's name.
fn read_per(edit input: Scanner) -> (Scale, Word)? {
  if input.eat_token("%") {
    syntax.need(edit input, "of")
    return (100 * facts.hundredths, syntax.word(edit input, "the name of a fact"))
  }

  if not syntax.eat(edit input, "per") { return none }
  next = syntax.word(edit input, "a number, or the name of a fact")
  if not next.text.bytes.all(c => c is '0'..='9' | '.' | '-') { return (facts.hundredths, next) }
  divisor = facts.parse_number(input, next)
  if divisor == 0 { fail input.error_at(next.at, "a rate can't be per 0") }
  (divisor, syntax.word(edit input, "the name of a fact"))
}
