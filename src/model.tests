// A slow model of the law, written from README.md. It tries every value of every missing fact and
// every day of the past, and shares no code with the library.
import ./towns { Check, Condition, Rate, Rule, Slot, Town, today }
import ./zoning

// A town in which every fact has a value.
data Facts { town: read Town, values: [Int] }
data Building { size: Int, use: Int, units: Int }

// What one variance grants against one rule.
data Grant { id: Int, end: Int, limit: Check, provided: Condition? }

data Outcome { passes: Bool, cites: Text }

fn Facts.get(self, slot: Slot) -> Int { @values[Int(slot)] }

fn Facts.existing(self) -> Building {
  Building { size: @get(:old_size), use: @get(:old_use), units: @get(:old_units) }
}

fn Facts.proposed(self) -> Building {
  Building {
    size: @get(if @town.is_size_unchanged { :old_size } else { :new_size }),
    use: @get(:new_use),
    units: @get(if @town.are_units_unchanged { :old_units } else { :new_units }),
  }
}

fn Facts.hundredths(self, fact: Str, building: Building) -> Int {
  match fact {
    "lot" => @get(:lot)
    "size" => building.size
    else => building.units * 100
  }
}

// How far the fact is on the wrong side of a rate, times M. It's negative on the right side.
fn Facts.shortfall(self, rate: Rate, building: Building) -> Int {
  over = @hundredths(rate.fact, building) * rate.m - rate.n * @hundredths(rate.base, building)
  if rate.is_most { over } else { -over }
}

fn Facts.is_ok(self, check: Check, building: Building, day: Int = today) -> Bool {
  match check {
    :rate(rate) => @shortfall(rate, building) <= 0
    :size_at_most(n) => building.size <= n
    :size_at_least(n) => building.size >= n
    :share_at_most(n) => building.size * 100 <= n * @get(:lot)
    :share_at_least(n) => building.size * 100 >= n * @get(:lot)
    :lot_at_least(n) => @get(:lot) >= n
    :use_is(n) => building.use == n
    :use_is_not(n) => building.use != n
    :land_is_not(n) => @get_on(:land, day) != n
    :began_by(slot, date) => @began(slot, building) <= date
    :began_from(slot, date) => @began(slot, building) >= date
  }
}

fn Facts.is_on_boundary(self, check: Check, building: Building) -> Bool {
  match check {
    :rate(rate) => @shortfall(rate, building) == 0
    :size_at_most(n) | :size_at_least(n) => building.size == n
    :share_at_most(n) | :share_at_least(n) => building.size * 100 == n * @get(:lot)
    :lot_at_least(n) => @get(:lot) == n
    :use_is(_) | :use_is_not(_) | :land_is_not(_) => false
    :began_by(slot, day) | :began_from(slot, day) => @began(slot, building) == day
  }
}

// A `since` date is today for a building that's new, or that differs in a fact with that date.
fn Facts.began(self, date: Slot, building: Building) -> Int {
  is_new = @town.is_vacant
    or (@town.date_of("size") == date and building.size != @existing().size)
    or (@town.date_of("use") == date and building.use != @existing().use)
    or (@town.date_of("units") == date and building.units != @existing().units)
  if is_new and date is not :lot_created { today } else { @get(date) }
}

fn Facts.holds(self, condition: Condition?, building: Building, day: Int) -> Bool {
  match condition else return true {
    :meets(check) => @is_ok(check, building, day)
    :strictly(check) => @is_ok(check, building, day) and not @is_on_boundary(check, building)
    :is_in(layer) => @is_in(layer, day)
    :built_before(date) => (if @town.is_vacant { today } else { @get(:built) }) < date
    :began_before(slot, date) => @began(slot, building) < date
    :opposite(inner) => not @holds(inner, building, day)
    :both(a, b) => @holds(a, building, day) and @holds(b, building, day)
    :either(a, b) => @holds(a, building, day) or @holds(b, building, day)
  }
}

fn Facts.get_on(self, slot: Slot, day: Int) -> Int {
  for later in day + 1..=today {
    for former in @town.formers {
      if former.slot == slot and former.before == later { return former.value }
    }
  }

  @get(slot)
}

fn Facts.is_in(self, layer: towns.Layer, day: Int) -> Bool {
  match layer {
    :first => @get_on(:district, day) == 0
    :second => @get_on(:district, day) == 1
    :both => true
    :lower => @get_on(:lower, day) == 1
    :upper => @get_on(:upper, day) == 1
  }
}

fn Facts.controlling(self, topic: Str, building: Building, day: Int) -> Rule? {
  applying = @town.rules.filter(
    rule => rule.topic == topic
      and rule.start <= day < rule.end
      and @is_in(rule.layer, day)
      and @holds(rule.when, building, day)
  )
  applying.max_by(precedence)
}

fn precedence(rule: Rule) -> (Int, Int, Int) { (rule.layer.rank, rule.start, rule.id) }

fn Facts.grants_for(self, rule: Rule, day: Int) -> List<Grant> {
  var found = List<Grant>()
  for grant in @town.grants {
    if grant.parcel != 0 or not grant.start <= day < grant.end { continue }
    for relief in grant.reliefs {
      if relief.rule != rule.id { continue }
      found.push(Grant {
        id: grant.id,
        end: grant.end,
        limit: relief.limit,
        provided: grant.provided,
      })
    }
  }

  found
}

fn Grant.cited(self) -> Text {
  "V{@id} {@limit.written()} {towns.clause("provided", @provided)}".trim()
}

table subject(check: Check) -> Str {
  :rate(rate)                  => rate.fact
  :lot_at_least(_)             => "lot"
  :use_is(_) or :use_is_not(_) => "use"
  :land_is_not(_)              => "land"
  :began_by(slot, _)           => slot.label
  :began_from(slot, _)         => slot.label
  else                         => "size"
}

fn checks_in(condition: Condition) -> List<Check> {
  match condition {
    :meets(check) | :strictly(check) => [check]
    :is_in(_) | :built_before(_) | :began_before(_, _) => []
    :opposite(inner) => checks_in(inner)
    :both(a, b) | :either(a, b) => checks_in(a) + checks_in(b)
  }
}

fn dates_in(condition: Condition) -> List<Slot> {
  match condition {
    :meets(_) | :strictly(_) | :is_in(_) => []
    :built_before(_) => [:built]
    :began_before(slot, _) => [slot]
    :opposite(inner) => dates_in(inner)
    :both(a, b) | :either(a, b) => dates_in(a) + dates_in(b)
  }
}

fn named_in(check: Check) -> List<Text> {
  if check is :rate(rate) { return [rate.fact, rate.base] }
  if check is :share_at_most(_) | :share_at_least(_) { ["size", "lot"] } else { [subject(check)] }
}

// Whether this is a `since` date that's after the day, or has one and no `was` line for that day.
fn Facts.is_unknown(self, fact: Str, day: Int) -> Bool {
  (@since(fact) else day) > day
    and not @town.formers.any(former => former.slot.label == fact and day < former.before)
}

fn Facts.is_doubtful(self, condition: Condition?, day: Int) -> Bool {
  match condition else return false {
    :meets(check) | :strictly(check) => named_in(check).any(fact => @is_unknown(fact, day))
    :is_in(_) | :built_before(_) => false
    :began_before(slot, _) => @get(slot) > day
    :opposite(inner) => @is_doubtful(inner, day)
    :both(a, b) | :either(a, b) => @is_doubtful(a, day) or @is_doubtful(b, day)
  }
}

fn Facts.surely_held(self, condition: Condition?, day: Int) -> Bool {
  not @is_doubtful(condition, day) and @holds(condition, @existing(), day)
}

// Each rule that controls under some guess at which of the doubtful ones applied.
fn Facts.could_control(self, topic: Str, building: Building, day: Int) -> List<Rule> {
  var guesses: List<List<Rule>> = [[]]
  for rule in @town.rules {
    if rule.topic != topic or not rule.start <= day < rule.end or not @is_in(rule.layer, day) {
      continue
    }

    if @is_doubtful(rule.when, day) {
      guesses = guesses + guesses.map(guess => guess + [rule])
    } else if @holds(rule.when, building, day) {
      for edit guess in guesses { guess.push(rule) }
    }
  }

  guesses.filter_map(guess => guess.max_by(precedence))
}

fn Facts.was_lawful(self, topic: Str, limit: Check, day: Int) -> Bool {
  topics = Set.of(@town.rules.map(rule => rule.topic)).keys()
  topics.flat_map(each => @could_control(each, @existing(), day)).all(rule => {
    own = rule.limit else return true
    if rule.topic != topic and subject(own) != subject(limit) { return true }
    @surely_held(:meets(own), day)
      or @grants_for(rule, day).any(
        grant => today < grant.end
          and @surely_held(:meets(grant.limit), day)
          and @surely_held(grant.provided, day)
          and @holds(grant.provided, @existing(), today)
          and @holds(grant.provided, @proposed(), today)
      )
  })
}

// A plain number is given as a rate with no base.
fn as_rate(check: Check) -> Rate? {
  is_most = check is :size_at_most(_) | :share_at_most(_) | :began_by(_, _)
  match check {
    :rate(rate) => rate
    :share_at_most(n) | :share_at_least(n) => Rate { fact: "size", is_most, n, m: 100, base: "lot" }
    :size_at_most(n) | :size_at_least(n) | :lot_at_least(n) => Rate {
      fact: subject(check),
      is_most,
      n,
      m: 1,
      base: "",
    }
    :began_by(slot, n) | :began_from(slot, n) => Rate {
      fact: slot.label,
      is_most,
      n,
      m: 1,
      base: "",
    }
    :use_is(_) | :use_is_not(_) | :land_is_not(_) => none
  }
}

fn is_as_tight(own: Check?, limit: Check) -> Bool {
  a = as_rate(own else return false) else return false
  b = as_rate(limit) else return false
  (a.fact, a.is_most, ranked_base(a)) == (b.fact, b.is_most, ranked_base(b))
    and if a.is_most { a.n * b.m <= b.n * a.m } else { a.n * b.m >= b.n * a.m }
}

fn ranked_base(rate: Rate) -> Text {
  if rate.n == 0 { "" } else { rate.base }
}

// A fact's `since` date, or itself if it is one.
fn Facts.since(self, fact: Str) -> Int? {
  if towns.since_dates.first_where(slot => slot.label == fact) is some(date) { return @get(date) }
  @town.date_of(fact).map(slot => @get(slot))
}

// The first day that could earn rights against a rule.
fn Facts.first_day(self, rule: Rule, limit: Check) -> Int {
  exceptions = @town.rules.filter(
    other => other.topic == rule.topic
      and precedence(other) > precedence(rule)
      and other.start <= today < other.end
      and @is_in(other.layer, today)
      and not is_as_tight(other.limit, limit)
  )
  conditions = (exceptions + [rule]).filter_map(each => each.when)
  checks = conditions.flat_map(when => checks_in(when))
  var named = (checks + [limit]).flat_map(check => named_in(check))
  if subject(limit) == "use" and @town.is_use_sized { named.push("size") }

  var first = @get(@town.date_of(subject(limit)) else :built)
  if subject(limit) is "lot" | "land" { first = max(first, @get(:built)) }
  if limit is :rate(rate) and rate.base != "lot" and @since(rate.base) is none {
    first = max(first, @get(:built))
  }

  for day in named.filter_map(fact => @since(fact)) { first = max(first, day) }
  dates = conditions.flat_map(when => dates_in(when))
  for date in dates { first = max(first, @get(date)) }

  if named.has("land")
      or (@town.land_shares is some(date) and (dates.has(date) or named.has(date.label))) {
    for former in @town.formers {
      if former.slot is :land and former.value != @get(:land) { first = max(first, former.before) }
    }
  }

  first
}

fn Facts.has_rights(self, rule: Rule, limit: Check) -> Bool {
  own = @controlling(rule.topic, @existing(), today) else return false
  broken = own.limit else return false
  is_no_stricter = is_as_tight(broken, limit)
    or (subject(limit) is "use" | "land" and subject(broken) == subject(limit))

  if @town.is_vacant or @is_ok(broken, @existing()) or not is_no_stricter { return false }
  for day in max(@first_day(rule, limit), @first_day(own, broken))..=today {
    was_free = @could_control(rule.topic, @existing(), day).all(other => other.id != own.id)
    if was_free and @was_lawful(rule.topic, limit, day) { return true }
  }

  false
}

fn Facts.grows(self, limit: Check) -> Bool {
  (before, after) = (@existing(), @proposed())
  match limit {
    :rate(rate) => max(@shortfall(rate, after), 0) > max(@shortfall(rate, before), 0)
    :size_at_most(_) | :share_at_most(_) => after.size > before.size
    :size_at_least(_) | :share_at_least(_) => after.size < before.size
    :lot_at_least(_) | :land_is_not(_) => false
    :began_by(slot, _) => @began(slot, after) > @began(slot, before)
    :began_from(slot, _) => @began(slot, after) < @began(slot, before)
    else => after.use != before.use or (@town.is_use_sized and after.size > before.size)
  }
}

// The wording of the tolerance that covers a miss of this limit, if one does.
fn Facts.forgiving(self, limit: Check) -> Text? {
  rate = try as_rate(limit)
  amount = try @town.tolerances.get(rate.fact)
  miss = if rate.base == "" {
    (@hundredths(rate.fact, @proposed()) - rate.n).abs()
  } else {
    @shortfall(rate, @proposed())
  }

  if miss <= amount * rate.m { "{rate.fact} by {towns.decimal(amount)}" } else { none }
}

fn Facts.outcome(self, topic: Str) -> Outcome {
  rule = @controlling(topic, @proposed(), today)
    else return Outcome { passes: true, cites: "nothing" }
  (passes, why) = @reasoning(rule)
  Outcome { passes, cites: "R{rule.id} {why}" }
}

fn Facts.reasoning(self, rule: Rule) -> (Bool, Text) {
  limit = rule.limit else return (true, "waived")
  if @is_ok(limit, @proposed()) { return (true, "met") }
  granted = @grants_for(rule, today)
  usable = granted.filter(grant => @holds(grant.provided, @proposed(), today))
  if usable.first_where(grant => @is_ok(grant.limit, @proposed())) is some(grant) {
    return (true, "within_variance {grant.cited()}")
  }

  has_rights = @has_rights(rule, limit)
  if has_rights and not @grows(limit) { return (true, "grandfathered G") }
  if @forgiving(limit) is some(tolerance) { return (true, "within_tolerance T {tolerance}") }
  if usable.first() is some(grant) { return (false, "beyond_variance {grant.cited()}") }
  if has_rights { return (false, "beyond_grandfathering G") }
  if granted.first() is some(grant) { return (false, "variance_conditions_unmet {grant.cited()}") }
  (false, "violated")
}

fn all_worlds(town: Town) -> List<List<Int>> {
  var worlds: List<List<Int>> = [[]]
  for (low, high) in town.ranges {
    worlds = worlds.flat_map(world => List.filled_by(high - low + 1, step => world + [low + step]))
  }

  worlds
}

// The verdict, and the facts that can change it alone, given whether each world passes.
fn summary(worlds: [List<Int>], passes: [Bool]) -> (Text, List<Text>) {
  if not passes.has(false) { return ("compliant", []) }
  if not passes.has(true) { return ("noncompliant", []) }
  deciding = Slot.all.filter(slot => {
    var results = Map<List<Int>, Bool>()
    for at, world in worlds {
      var others = world
      others[Int(slot)] = 0
      if results.get_or_insert(others, passes[at]) != passes[at] { return true }
    }

    false
  })

  ("undetermined", deciding.map(slot => "{slot.label}"))
}

fn citations(finding: zoning.Finding) -> List<Text> {
  var lines = finding.rulings.map(ruling => {
    line = "{ruling.provision.citation} {ruling.basis.name}"
    cited = ruling.exception else return line
    if cited.source is "variance" | "tolerance" {
      "{line} {cited.citation} {cited.wording}"
    } else {
      "{line} {cited.citation}"
    }
  })

  if finding.may_not_apply { lines.push("nothing") }
  lines.sorted()
}

// Whether a later line of the same date and requirement covers all the places and days that a rule
// does. It hides the rule if it has no condition, or the same one.
fn shadows(later: Rule, rule: Rule) -> Bool {
  later.id > rule.id
    and later.topic == rule.topic
    and later.start == rule.start
    and later.end >= rule.end
    and (later.layer == rule.layer or (later.layer is :both and rule.layer.rank == 0))
}

// `is_same` compares two conditions, since some have more than one spelling.
fn should_refuse(town: Town, is_same: fn(Condition?, Condition?) -> Bool) -> Bool {
  town.rules.any(rule => {
    is_set = town.rules.any(
      other => other.topic == rule.topic
        and (other.layer.rank == 0 or other.topic == other.layer.name)
    )
    not is_set
      or town.rules.any(
        later => shadows(later, rule) and (later.when is none or is_same(later.when, rule.when))
      )
  })
}

fn mean_the_same(a: Condition?, b: Condition?, town: Town) -> Bool {
  b is not none and all_worlds(town).all(values => {
    facts = Facts { town, values }
    facts.holds(a, facts.proposed(), today) == facts.holds(b, facts.proposed(), today)
  })
}

// A book with a gap of one day is refused, by a message that names one, or for some other fault.
fn check_slips(town: Town) {
  slips = town.rules.flat_map(
    ended => town.rules
      .filter(next => towns.is_slip(ended, next))
      .map(next => "\"R{ended.id}\" is repealed one day before \"R{next.id}\"")
  )
  if slips.is_empty() { return }
  _ = zoning.read_rules(town.rule_book()) catch e {
    expect slips.any(slip => e.message.starts_with(slip))
      or should_refuse(town, (a, b) => mean_the_same(a, b, town))
    return
  }

  expect slips == []
}

// A book is refused if a variance relaxes a rule twice, by a message that names both.
fn check_repeats(town: Town) {
  repeats = town.grants.flat_map(
    grant => grant.reliefs
      .filter(relief => grant.reliefs.count(other => other.rule == relief.rule) > 1)
      .map(relief => "\"V{grant.id}\" relaxes \"R{relief.rule}\" more than once")
  )
  if repeats.is_empty() { return }
  _ = zoning.read_rules(town.rule_book()) catch e {
    expect repeats.any(repeat => e.message.starts_with(repeat))
    return
  }

  expect repeats == []
}

// Returns the library's report, or none if the random rules were rightly refused.
fn compare(sample: towns.Sample) -> zoning.Report? {
  check_repeats(sample.with_repeats)
  check_slips(sample.with_slips)
  town = sample.town
  rules = zoning.read_rules(town.rule_book()) catch e {
    expect e.message.contains("can never control") or e.message.contains("can't be replaced")
    expect should_refuse(town, (a, b) => mean_the_same(a, b, town))
    return none
  }

  expect not should_refuse(town, (a, b) => a == b)
  report = zoning.evaluate(zoning.read_proposal(rules, town.proposal()))
  worlds = all_worlds(town)
  var failed = List.filled(worlds.size, List<Text>())
  for topic in Set.of(town.rules.map(rule => rule.topic)) {
    outcomes = worlds.map(values => Facts { town, values }.outcome(topic))
    for at, outcome in outcomes {
      if not outcome.passes { failed[at].push(topic) }
    }

    cites = Set.of(outcomes.map(outcome => outcome.cites)).keys().sorted()
    if report.findings.first_where(finding => finding.requirement == topic) is some(finding) {
      expect citations(finding) == cites
      expect ("{finding.verdict.name}", finding.missing_facts)
        == summary(worlds, outcomes.map(outcome => outcome.passes))
    } else {
      expect cites == ["nothing"]
    }
  }

  expect ("{report.verdict.name}", report.missing_facts)
    == summary(worlds, failed.map(topics => topics.is_empty()))
  check_conflict(report, failed)
  check_figures(report, town, worlds)
  report
}

// Finds a limit's figure by trying each value in turn.
fn figure_of(limit: Check?, town: Town, worlds: [List<Int>]) -> Text? {
  rate = try as_rate(try limit)
  if rate.base == "" { return none }
  bases = worlds.map(values => {
    facts = Facts { town, values }
    facts.hundredths(rate.base, facts.proposed())
  })

  if bases.min() != bases.max() { return none }
  tried = List.filled_by(20, steps => steps * towns.step_of(rate.fact))
  edge = if rate.is_most {
    tried.filter(value => value * rate.m <= rate.n * bases[0]).max()
  } else {
    tried.filter(value => value * rate.m >= rate.n * bases[0]).min()
  }

  towns.decimal(edge else panic("no figure is that large"))
}

fn check_figures(report: zoning.Report, town: Town, worlds: [List<Int>]) {
  reliefs = town.grants.flat_map(grant => grant.reliefs)
  for ruling in report.findings.flat_map(finding => finding.rulings) {
    rule = town.rules.first_where(each => "R{each.id}" == ruling.provision.citation)
    expect ruling.provision.figure == figure_of(rule?.limit, town, worlds)

    cited = ruling.exception else continue
    relief =
      reliefs.first_where(each => each.limit.written() == cited.wording.cut_text(" provided").0)
    expect cited.figure == figure_of(relief?.limit, town, worlds)
  }
}

// `failed` has the requirements that fail in each world.
fn check_conflict(report: zoning.Report, failed: [List<Text>]) {
  has_culprit = failed[0].any(topic => failed.all(topics => topics.has(topic)))
  if has_culprit or failed.any(topics => topics.is_empty()) {
    expect report.conflict == []
    return
  }

  blamed = failed.map(topics => topics.filter(topic => report.conflict.has(topic)))
  expect blamed.all(topics => not topics.is_empty())
  expect report.conflict.all(topic => blamed.any(topics => topics == [topic]))
}

// The kinds share this test's runs, so each run takes several seeds.
test "the library agrees with the model, on any town of each kind" (seeds: [u64; 3]) {
  set_time_limit(120s)
  kind = each(towns.Kind.all)
  for seed in seeds { _ = compare(towns.sample(kind, seed)) }
}

// Fixed towns follow, so that each test can also say what its towns have to reach.

data Agreed { town: Town, report: zoning.Report }

// Compares the first `count` towns of a kind, and returns those that were judged.
fn agree_on(kind: towns.Kind, count: Int) -> List<Agreed> {
  var agreed = List<Agreed>()
  for seed in 0..count {
    sample = towns.sample(kind, u64(seed))
    report = compare(sample) else continue
    agreed.push(Agreed { town: sample.town, report })
  }

  // From a sixth to three tenths of a kind's books are refused. Many more would leave little
  // tested.
  expect agreed.size * 3 >= count * 2
  agreed
}

fn rulings_in(agreed: [Agreed]) -> List<zoning.Ruling> {
  agreed.flat_map(case => case.report.findings).flat_map(finding => finding.rulings)
}

fn unreached(rulings: [zoning.Ruling]) -> List<zoning.Basis> {
  zoning.Basis.all.filter(basis => rulings.all(ruling => ruling.basis != basis))
}

fn is_ever_missed(fact: Str, agreed: [Agreed]) -> Bool {
  agreed.any(case => case.report.missing_facts.has(fact))
}

fn report_on(town: Town) -> zoning.Report {
  zoning.evaluate(zoning.read_proposal(zoning.read_rules(town.rule_book()), town.proposal()))
}

fn verdicts(report: zoning.Report) -> List<zoning.Verdict> {
  report.findings.map(finding => finding.verdict)
}

// In how many towns some verdict is different once `remove` has taken a part out.
fn times_it_matters(agreed: [Agreed], remove: fn(edit Town)) -> Int {
  agreed.count(case => {
    var town = copy case.town
    remove(edit town)
    verdicts(report_on(town)) != verdicts(case.report)
  })
}

test "they agree on 2,000 plain towns, which reach a conflict and every basis but a tolerance" {
  set_time_limit(480s)
  agreed = agree_on(:plain, 2000)
  expect unreached(rulings_in(agreed)) == [:within_tolerance]
  expect agreed.any(case => not case.report.conflict.is_empty())
}

test "they agree on 2,000 towns with `since` dates, each of which is sometimes missed" {
  set_time_limit(480s)
  agreed = agree_on(:since_dates, 2000)
  expect ["lot_created", "resized", "use_began"].all(date => is_ever_missed(date, agreed))
}

test "they agree on 2,000 towns that use the whole format, where each part sometimes matters" {
  set_time_limit(480s)
  agreed = agree_on(:whole_format, 2000)
  expect unreached(rulings_in(agreed)) == [:within_tolerance]

  second_reliefs = times_it_matters(agreed, (edit town) => {
    for edit grant in town.grants { grant.reliefs.truncate(1) }
  })

  past_overlays =
    times_it_matters(agreed, (edit town) => town.formers.retain(former => former.slot is :district))
  expect second_reliefs >= 10 and past_overlays >= 10
}

test "they agree on 3,500 towns with conditions or limits on dates, or with changes of use" {
  set_time_limit(480s)
  (kind, count) =
    each((towns.Kind.date_conditions, 1500), (:date_limits, 1000), (:use_changes, 1000))
  _ = agree_on(kind, count)
}

test "they agree on 1,500 towns with `was` lines about the land, which sometimes matter" {
  set_time_limit(480s)
  agreed = agree_on(:land_changes, 1500)
  past_lands =
    times_it_matters(agreed, (edit town) => town.formers.retain(former => former.slot is not :land))
  expect past_lands >= 20
}

test "they agree on 2,000 towns whose rates reach every basis but a waiver or a tolerance" {
  set_time_limit(480s)
  agreed = agree_on(:rates, 2000)
  with_figures = rulings_in(agreed).filter(ruling => ruling.provision.figure is not none)
  expect unreached(with_figures) == [:waived, :within_tolerance]
  expect ["built", "existing.units", "proposed.units"].all(fact => is_ever_missed(fact, agreed))
}

fn provisions_cited(report: zoning.Report) -> List<Set<Text>> {
  report.findings.map(finding => Set.of(finding.rulings.map(ruling => ruling.provision.citation)))
}

test "they agree on 1,500 towns with tolerances, which only ever help" {
  set_time_limit(480s)
  agreed = agree_on(:tolerances, 1500)
  var helped = 0
  for case in agreed {
    exact = report_on(Town { ..case.town, tolerances: Map() })
    expect provisions_cited(case.report) == provisions_cited(exact)
    for at, finding in case.report.findings {
      before = exact.findings[at].verdict
      if finding.verdict == before { continue }
      expect before is :noncompliant or finding.verdict is :compliant
      helped += 1
    }
  }

  expect unreached(rulings_in(agreed)) == [] and helped >= 50
}
