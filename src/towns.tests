// Makes small random towns and proposals, for comparing the library with the model in model.tests.
// Everything happens in the first six days of 2000, and numbers are a few hundredths.
import random

pub const today = 6

// The variables, in the order in which a report names them.
pub table Slot | label: Str       | low: Int | high: Int {
  district     | "district"       | 0        | 1
  built        | "built"          | 1        | 6
  upper        | "upper"          | 0        | 1
  lower        | "lower"          | 0        | 1
  lot          | "lot"            | 0        | 4
  lot_created  | "lot_created"    | 1        | 6
  old_size     | "existing.size"  | 0        | 4
  new_size     | "proposed.size"  | 0        | 4
  resized      | "resized"        | 1        | 6
  old_use      | "existing.use"   | 0        | 2
  new_use      | "proposed.use"   | 0        | 2
  use_began    | "use_began"      | 1        | 6
  old_units    | "existing.units" | 0        | 3
  new_units    | "proposed.units" | 0        | 3
  land         | "land"           | 0        | 2
}

pub const since_dates: List<Slot> = [:lot_created, :resized, :use_began]

// Its fact and its base are "lot", "size" or "units", and its two numbers are in hundredths.
pub data Rate { fact: Text, is_most: Bool, n: Int, m: Int, base: Text }

pub type Check =
  | rate(Rate)
  | size_at_most(Int)
  | size_at_least(Int)
  | share_at_most(Int)
  | share_at_least(Int)
  | lot_at_least(Int)
  | use_is(Int)
  | use_is_not(Int)
  | land_is_not(Int)
  | began_by(Slot, Int)  // These two limit one of the `since` dates.
  | began_from(Slot, Int)

pub type Condition =
  | meets(Check)
  | strictly(Check)  // The same, but a bound is written with < or >.
  | is_in(Layer)
  | built_before(Int)
  | began_before(Slot, Int)  // This is about one of the `since` dates.
  | opposite(Condition)
  | both(Condition, Condition)
  | either(Condition, Condition)

pub table Layer | heading: Str      | rank: Int {
  first         | "district c0"     | 0
  second        | "district c1"     | 0
  both          | "district c0, c1" | 0
  lower         | "overlay lower"   | 1
  upper         | "overlay upper"   | 2
}

pub data Rule {
  id: Int,
  layer: Layer,
  topic: Text,
  start: Int,
  end: Int,
  limit: Check?,
  when: Condition?,
}

pub data Relief { rule: Int, limit: Check }

// The value that the district, an overlay or the land had before a day.
pub data Former { slot: Slot, value: Int, before: Int }

pub data Grant {
  id: Int,
  parcel: Int,
  start: Int,
  end: Int,
  reliefs: List<Relief>,
  provided: Condition?,
}

pub data Town {
  rules: List<Rule>,
  grants: List<Grant>,
  is_use_sized: Bool,
  dates: List<Slot> = [],              // The `since` dates that its book declares.
  use_shares: Slot? = none,            // A date that the use has in place of its own.
  units_share: Slot? = none,           // The date of the units, which have none of their own.
  land_shares: Slot? = none,           // The same for the land, which is a choice about the parcel.
  tolerances: Map<Text, Int> = Map(),  // In hundredths, for "lot" or "size".

  // The proposal, which is for parcel 0.
  ranges: List<(Int, Int)>,
  is_vacant: Bool,
  is_size_unchanged: Bool,
  are_units_unchanged: Bool = false,
  formers: List<Former>,
}

// What a town exercises. Each kind's function below says more.
//
// A kind starts from a simpler town of the same seed, and then changes it. Its mask gives those
// changes random numbers of their own, or they would echo the draws that made the simpler town. The
// masks only have to differ, but another mask gives other towns.
pub table Kind    | mask: u64 {
  plain           | 0
  since_dates     | 0xffff_ffff_ffff_ffff
  whole_format    | 0x5555_5555
  date_conditions | 0x3333_3333
  date_limits     | 0x1111_1111
  rates           | 0x7777_7777
  tolerances      | 0x9999_9999
  land_changes    | 0xbbbb_bbbb
  use_changes     | 0xdddd_dddd
}

fn stream(kind: Kind, seed: u64) -> random.Rng { random.new(seed ^ kind.mask) }

// Chance often makes two mistakes for which a book is refused: a variance that relaxes a rule
// twice, and a gap of one day. `town` has neither, so it's the one to judge. The other two are the
// same town before each was mended, for testing the refusals.
pub data Sample { town: Town, with_slips: Town, with_repeats: Town }

pub fn sample(kind: Kind, seed: u64) -> Sample {
  with_repeats = match kind {
    :plain => plain_town(seed)
    :since_dates => town_with_since_dates(seed)
    :whole_format => town_with_whole_format(seed)
    :date_conditions => town_with_date_conditions(seed)
    :date_limits => town_with_date_limits(seed)
    :rates => town_with_rates(seed)
    :tolerances => town_with_tolerances(seed)
    :land_changes => town_with_land_changes(seed)
    :use_changes => town_with_use_changes(seed)
  }

  with_slips = with_repeats.without_repeats()
  Sample { town: with_slips.without_slips(), with_slips, with_repeats }
}

fn random_check(edit rng: random.Rng) -> Check {
  match rng.below(8) {
    0 => :size_at_least(rng.below(5))
    1 => :share_at_most(50 * (1 + rng.below(3)))
    2 => :lot_at_least(rng.below(5))
    3 => :use_is(rng.below(3))
    4 => :use_is_not(rng.below(3))
    else => :size_at_most(rng.below(5))
  }
}

fn maybe_check(edit rng: random.Rng) -> Condition? {
  if rng.below(3) == 0 { :meets(random_check(edit rng)) } else { none }
}

fn random_condition(edit rng: random.Rng, depth: Int) -> Condition {
  match rng.below(if depth == 0 { 6 } else { 12 }) {
    0 | 1 => :meets(random_check(edit rng))
    2 | 3 => :strictly(random_check(edit rng))
    4 => :is_in(Layer.all[rng.below(5)])
    5 => if rng.below(2) == 0 {
      :built_before(1 + rng.below(today))
    } else {
      :strictly(:share_at_least(50 * rng.below(3)))
    }
    6 | 7 => :opposite(random_condition(edit rng, depth - 1))
    8 | 9 => :both(random_condition(edit rng, depth - 1), random_condition(edit rng, depth - 1))
    else => :either(random_condition(edit rng, depth - 1), random_condition(edit rng, depth - 1))
  }
}

// Most things last until after today.
fn random_end(edit rng: random.Rng, start: Int) -> Int {
  if rng.below(3) == 0 { start + 1 + rng.below(4) } else { 20 }
}

fn random_rule(edit rng: random.Rng, id: Int) -> Rule {
  layer = Layer.all[rng.below(5)]
  is_added = layer.rank > 0 and rng.below(3) == 0
  start = 1 + rng.below(7)
  Rule {
    id,
    layer,
    topic: if is_added { "{layer.name}" } else { "t{rng.below(2)}" },
    start,
    end: random_end(edit rng, start),
    limit: if rng.below(10) == 0 { none } else { random_check(edit rng) },
    when: maybe_check(edit rng),
  }
}

fn random_relief(edit rng: random.Rng, rule: Rule) -> Relief? {
  limit: Check = match try rule.limit {
    :size_at_most(_) | :share_at_most(_) => :size_at_most(rng.below(5))
    :size_at_least(_) | :share_at_least(_) => :size_at_least(rng.below(5))
    :rate(rate) => :rate(random_rate_on(edit rng, rate.fact, rate.is_most))
    :lot_at_least(_) => :lot_at_least(rng.below(5))
    :use_is(_) | :use_is_not(_) => :use_is(rng.below(3))
    :land_is_not(_) => :land_is_not(rng.below(3))
    :began_by(slot, _) => :began_by(slot, 1 + rng.below(today))
    :began_from(slot, _) => :began_from(slot, 1 + rng.below(today))
  }

  Relief { rule: rule.id, limit }
}

fn random_grant(edit rng: random.Rng, id: Int, rule: Rule) -> Grant? {
  relief = try random_relief(edit rng, rule)
  start = 1 + rng.below(7)
  end = random_end(edit rng, start)
  Grant {
    id,
    parcel: rng.below(4) / 3,
    start,
    end,
    reliefs: [relief],
    provided: maybe_check(edit rng),
  }
}

// A town with districts, overlays, plain limits and variances. Every other kind starts from one.
fn plain_town(seed: u64) -> Town {
  var rng = stream(:plain, seed)
  rules = List.filled_by(2 + rng.below(6), id => random_rule(edit rng, id))
  var grants = List<Grant>()
  for id in 0..rng.below(4) {
    if random_grant(edit rng, id, rules[rng.below(rules.size)]) is some(grant) {
      grants.push(grant)
    }
  }

  ranges = Slot.all.map(slot => {
    if since_dates.has(slot) { return (today, today) }
    if slot is :old_units | :new_units | :land { return (0, 0) }
    value = slot.low + rng.below(slot.high - slot.low + 1)
    if rng.below(5) < 2 { (slot.low, slot.high) } else { (value, value) }
  })

  is_vacant = rng.below(6) == 0
  Town {
    rules,
    grants,
    is_use_sized: rng.below(2) == 0,
    ranges,
    is_vacant,
    is_size_unchanged: not is_vacant and rng.below(5) == 0,
    formers: [
      Former {
        slot: :district,
        value: 0,
        before: if rng.below(4) == 0 { 2 + rng.below(5) } else { 1 },
      },
    ],
  }
}

// A town whose facts have `since` dates. Its building is old, and more of its rules have conditions
// and compete for one requirement, so that those dates often matter.
fn town_with_since_dates(seed: u64) -> Town {
  var town = plain_town(seed), rng = stream(:since_dates, seed)
  town.ranges[Int(Slot.built)] = (1, 1 + rng.below(2))
  for edit rule in town.rules {
    if rule.topic == "t1" and rng.below(4) > 0 { rule.topic = "t0" }
    if rng.below(2) == 0 { rule.when = :meets(random_check(edit rng)) }
  }

  for slot in since_dates {
    if rng.below(3) == 0 { continue }
    town.dates.push(slot)
    low = 1 + rng.below(today)
    town.ranges[Int(slot)] = (low, if rng.below(3) == 0 { today } else { low })
  }

  town
}

// A town that uses the rest of the format: compound and strict conditions, least shares, variances
// from several provisions, and a parcel that has moved in and out of districts and overlays.
fn town_with_whole_format(seed: u64) -> Town {
  var town = if seed % 2 == 0 { plain_town(seed) } else { town_with_since_dates(seed) }
  var rng = stream(:whole_format, seed)
  for edit rule in town.rules {
    if rng.below(2) == 0 { rule.when = random_condition(edit rng, 2) }
    if rule.limit is :size_at_least(_) and rng.below(2) == 0 {
      rule.limit = :share_at_least(50 * (1 + rng.below(3)))
    }
  }

  for edit grant in town.grants {
    if rng.below(2) == 0 { grant.provided = random_condition(edit rng, 2) }
    for _ in 0..rng.below(4) {
      rule = town.rules[rng.below(town.rules.size)]
      if random_relief(edit rng, rule) is some(relief) { grant.reliefs.push(relief) }
    }
  }

  for _ in 0..rng.below(6) {
    slot = [Slot.district, :upper, :lower][rng.below(3)]
    before = 2 + rng.below(today - 1)
    if town.formers.any(former => former.slot == slot and former.before == before) { continue }
    value = rng.below(2)
    town.formers.push(Former { slot, value, before })
    if rng.below(2) == 0 { town.ranges[Int(slot)] = (1 - value, 1 - value) }
  }

  // The past matters most to an old building that stays as it is.
  if not town.is_vacant and rng.below(3) > 0 {
    town.ranges[Int(Slot.built)] = (1 + rng.below(3), 3)
    town.ranges[Int(Slot.new_use)] = town.ranges[Int(Slot.old_use)]
    town.ranges[Int(Slot.new_size)] = (0, 0)
    town.is_size_unchanged = true
  }

  town
}

// A town whose conditions ask about `since` dates, which the use may share with another fact.
fn town_with_date_conditions(seed: u64) -> Town {
  var town = town_with_since_dates(seed), rng = stream(:date_conditions, seed)
  if rng.below(2) == 0 {
    town.dates.retain(slot => slot is not :use_began)
    town.ranges[Int(Slot.use_began)] = (today, today)
    town.use_shares = rng.choice(town.dates + [Slot.built])
  }

  dates = town.dates + [Slot.built]
  for edit rule in town.rules {
    if rng.below(2) == 0 { rule.when = random_age(edit rng, dates) }
  }

  for edit grant in town.grants {
    if rng.below(2) == 0 { grant.provided = random_age(edit rng, dates) }
  }

  town
}

fn random_age(edit rng: random.Rng, dates: [Slot]) -> Condition {
  slot = dates[rng.below(dates.size)]
  day = 2 + rng.below(today)
  is_old: Condition = if slot is :built { :built_before(day) } else { :began_before(slot, day) }
  if rng.below(3) == 0 { :opposite(is_old) } else { is_old }
}

// A town with limits on its `since` dates.
fn town_with_date_limits(seed: u64) -> Town {
  var town = town_with_date_conditions(seed), rng = stream(:date_limits, seed)
  for edit rule in town.rules {
    slot = rng.choice(town.dates) else break
    match rng.below(4) {
      0 | 1 => rule.limit = :began_by(slot, 1 + rng.below(3))
      2 => rule.limit = :began_from(slot, 1 + rng.below(today))
      else => {}
    }
  }

  town.redraw_reliefs(edit rng)
  town
}

// A variance has to fit its rule's new limit.
fn Town.redraw_reliefs(edit self, edit rng: random.Rng) {
  for edit grant in @grants {
    grant.reliefs = grant.reliefs.filter_map(relief => random_relief(edit rng, @rules[relief.rule]))
  }
}

// A town with rates in its limits, conditions and variances, which often go round in loops.
fn town_with_rates(seed: u64) -> Town {
  var town = if seed % 2 == 0 {
    town_with_since_dates(seed)
  } else {
    town_with_date_conditions(seed)
  }

  var rng = stream(:rates, seed)
  usual = random_rate(edit rng)
  for edit rule in town.rules {
    match rng.below(5) {
      0 | 1 => rule.limit = :rate(random_rate_on(edit rng, usual.fact, usual.is_most))
      2 | 3 => rule.limit = :rate(random_rate(edit rng))
      else => {}
    }

    match rng.below(8) {
      0 => rule.when = :meets(:rate(random_rate(edit rng)))
      1 => rule.when = :strictly(:rate(random_rate(edit rng)))
      2 | 3 => rule.when = none
      else => {}
    }
  }

  town.redraw_reliefs(edit rng)
  for slot in [Slot.old_units, :new_units, :built] {
    low = slot.low + rng.below(3)
    town.ranges[Int(slot)] = (low, low + rng.below(2))
  }

  town.are_units_unchanged = not town.is_vacant and rng.below(5) == 0
  if rng.below(2) == 0 { town.units_share = rng.choice(town.dates + [Slot.built]) }
  town
}

// A town of one of three other kinds, with tolerances.
fn town_with_tolerances(seed: u64) -> Town {
  var rng = stream(:tolerances, seed)
  var town = match rng.below(5) {
    0 | 1 => town_with_whole_format(seed)
    2 => town_with_date_limits(seed)
    else => town_with_rates(seed)
  }

  for fact in ["lot", "size"] {
    if rng.below(4) > 0 { town.tolerances[fact] = [0, 1, 1, 2][rng.below(4)] }
  }

  town
}

// A town whose rules are often on the land, which `was` lines may show to have changed.
fn town_with_land_changes(seed: u64) -> Town {
  var town = if seed % 2 == 0 {
    town_with_whole_format(seed)
  } else {
    town_with_date_conditions(seed)
  }

  var rng = stream(:land_changes, seed)
  for edit rule in town.rules {
    match rng.below(4) {
      0 => rule.limit = :land_is_not(rng.below(2))
      1 => rule.when = :meets(:land_is_not(rng.below(3)))
      else => {}
    }
  }

  town.redraw_reliefs(edit rng)
  for edit grant in town.grants {
    if rng.below(4) == 0 { grant.provided = :meets(:land_is_not(rng.below(3))) }
  }

  for before in 2..=today {
    if rng.below(3) == 0 {
      town.formers.push(Former { slot: :land, value: rng.below(3), before })
    }
  }

  value = rng.below(2)
  town.ranges[Int(Slot.land)] = if rng.below(3) == 0 { (0, 2) } else { (value, value) }
  if town.dates.has(:lot_created) and rng.below(2) == 0 { town.land_shares = :lot_created }
  town
}

// A town whose old building is too large, and may come under another rule by changing its use.
fn town_with_use_changes(seed: u64) -> Town {
  var town = town_with_land_changes(seed), rng = stream(:use_changes, seed)
  for edit rule in town.rules {
    rule.layer = :both
    rule.topic = "t0"
    rule.start = 2 + rng.below(3)
    rule.end = random_end(edit rng, rule.start)
    rule.limit = :size_at_most(rng.below(2))
    rule.when = match rng.below(4) {
      0 => :meets(:lot_at_least(rng.below(3)))
      1 => :meets(:land_is_not(rng.below(3)))
      else => :meets(:use_is(rng.below(3)))
    }
  }

  town.redraw_reliefs(edit rng)
  for edit grant in town.grants {
    if rng.below(2) == 0 { continue }
    grant.provided = :either(:meets(:land_is_not(rng.below(2))), :meets(:use_is(rng.below(3))))
  }

  town.is_vacant = false
  town.is_size_unchanged = true
  town.ranges[Int(Slot.new_size)] = (0, 0)
  town.ranges[Int(Slot.old_size)] = (2, 2)
  town.ranges[Int(Slot.new_use)] = (0, 2)
  town
}

const measures: List<Text> = ["lot", "size", "units"]

fn random_rate(edit rng: random.Rng) -> Rate {
  (fact, is_most) = (measures[rng.below(3)], rng.below(2) == 0)
  random_rate_on(edit rng, fact, is_most)
}

fn random_rate_on(edit rng: random.Rng, fact: Str, is_most: Bool) -> Rate {
  base = measures.filter(other => other != fact)[rng.below(2)]
  n = if rng.below(12) == 0 { 0 } else { 1 + rng.below(3) }
  Rate { fact, is_most, n: n * step_of(fact), m: (1 + rng.below(3)) * step_of(base), base }
}

// The least that a fact can change by, in hundredths.
pub fn step_of(fact: Str) -> Int {
  if fact == "units" { 100 } else { 1 }
}

pub fn decimal(hundredths: Int) -> Text { "{F64(hundredths) / 100.0}" }

// Whether one rule is repealed the day before another of its topic starts, somewhere that both
// cover.
pub fn is_slip(ended: Rule, next: Rule) -> Bool {
  layers = [ended.layer, next.layer]
  ended.topic == next.topic
    and next.start - ended.end == 1
    and (ended.layer == next.layer
      or (layers.has(Layer.both) and layers.all(layer => layer.rank == 0)))
}

// The town as its clerk meant it, with each gap of one day closed.
fn Town.without_slips(self) -> Town {
  var town = self
  for edit rule in town.rules {
    while @rules.any(next => is_slip(rule, next)) { rule.end += 1 }
  }

  town
}

// The town with only the first limit that each variance gives a rule.
fn Town.without_repeats(self) -> Town {
  var town = self
  for edit grant in town.grants {
    grant.reliefs =
      grant.reliefs.group_by(relief => relief.rule).values().map(reliefs => reliefs[0])
  }

  town
}

fn date(day: Int) -> Text { "2000-01-{day.zero_pad(2)}" }

pub fn Check.written(self) -> Text {
  match self {
    :rate(Rate { fact, is_most, n, m, base }) =>
      "{fact} {if is_most { "<=" } else { ">=" }} {decimal(n)} per {decimal(m)} {base}"
    :size_at_most(n) => "size <= 0.0{n}"
    :size_at_least(n) => "size >= 0.0{n}"
    :share_at_most(n) => "size <= {n}% of lot"
    :share_at_least(n) => "size >= {n}% of lot"
    :lot_at_least(n) => "lot >= 0.0{n}"
    :use_is(n) => "use is c{n}"
    :use_is_not(n) => "use is not c{n}"
    :land_is_not(n) => "land is not c{n}"
    :began_by(slot, day) => "{slot.label} <= {date(day)}"
    :began_from(slot, day) => "{slot.label} >= {date(day)}"
  }
}

// It has no more parentheses than it needs, so that the reader has to know what binds tighter.
fn Condition.written(self) -> Text {
  match self {
    :meets(check) => check.written()
    :strictly(check) => check.written().replace("=", "")
    :is_in(layer) if layer.rank > 0 => "{layer.name} is yes"
    :is_in(layer) => layer.heading.replace("district", "district is")
    :built_before(day) => "built < {date(day)}"
    :began_before(slot, day) => "{slot.label} < {date(day)}"
    :opposite(inner) => "not {inner.enclosed_if(inner is :both(_, _) | :either(_, _))}"
    :both(a, b) => "{a.enclosed_if(a is :either(_, _))} and {b.enclosed_if(b is :either(_, _))}"
    :either(a, b) => "{a.written()} or {b.written()}"
  }
}

fn Condition.enclosed_if(self, is_loose: Bool) -> Text {
  if is_loose { "({@written()})" } else { @written() }
}

pub fn clause(keyword: Str, condition: Condition?) -> Text {
  condition.map(each => "{keyword} {each.written()}") else ""
}

// The `since` date of the lot, the size, the use, the units or the land, if it's declared with one.
pub fn Town.date_of(self, fact: Str) -> Slot? {
  own: Slot = match fact {
    "lot" => :lot_created
    "use" => @use_shares else :use_began
    "units" => try @units_share
    "land" => try @land_shares
    "size" => :resized
    else => return none
  }

  if own is :built or @dates.has(own) { own } else { none }
}

fn Town.since(self, fact: Str) -> Text { @date_of(fact).map(slot => "since {slot.label}") else "" }

pub fn Town.rule_book(self) -> Text {
  var text = "districts c0, c1 overlays highest first: upper, lower grandfathering \"G\"\n"
  text.add("parcel lot: number {@since("lot")} building size: number {@since("size")}\n")
  text.add("building use: one of c0, c1, c2 {@since("use")}\n")
  if @is_use_sized { text.add("sized by size\n") }
  text.add("building units: count {@since("units")}\n")
  text.add("parcel land: one of c0, c1, c2 {@since("land")}\n")
  for fact, amount in @tolerances {
    text.add("tolerance \"T\" forgives {fact} by {decimal(amount)}\n")
  }

  for rule in @rules {
    verb = if rule.layer.rank == 0 {
      "sets"
    } else if rule.topic == rule.layer.name {
      "adds"
    } else {
      "replaces"
    }

    limit = rule.limit.map(check => check.written()) else "waived"
    text.add(
      "{rule.layer.heading} from {date(rule.start)} rule \"R{rule.id}\" {verb} {rule.topic}: "
    )
    text.add("{limit} {clause("when", rule.when)} repealed {date(rule.end)}\n")
  }

  for grant in @grants {
    text.add("variance \"V{grant.id}\" for parcel \"{grant.parcel}\" from {date(grant.start)} ")
    text.add("expires {date(grant.end)} ")
    for relief in grant.reliefs {
      text.add("relaxes \"R{relief.rule}\" to {relief.limit.written()} ")
    }

    text.add("{clause("provided", grant.provided)}\n")
  }

  text
}

fn Slot.choice(self, value: Int) -> Text {
  if self is :upper | :lower { ["no", "yes"][value] } else { "c{value}" }
}

pub fn Town.proposal(self) -> Text {
  var text = "parcel \"0\" as of {date(today)}\n"
  for former in @formers {
    Former { slot, value, before } = former
    text.add("{slot.label} was {slot.choice(value)} before {date(before)}\n")
  }

  if @is_vacant { text.add("no existing building\n") }
  for slot in Slot.all {
    if @is_vacant and slot is :old_size | :old_use | :old_units { continue }
    if since_dates.has(slot) and not @dates.has(slot) { continue }
    (low, high) = @ranges[Int(slot)]
    value: Text = match slot {
      :new_size if @is_size_unchanged => "unchanged"
      :new_units if @are_units_unchanged => "unchanged"
      :old_units | :new_units => "{low} to {high}"
      :built | :lot_created | :resized | :use_began => "{date(low)} to {date(high)}"
      :lot | :old_size | :new_size => "0.0{low} to 0.0{high}"
      _ if low < high => "unknown"
      else => slot.choice(low)
    }

    text.add("{slot.label} = {value}\n")
  }

  text
}
