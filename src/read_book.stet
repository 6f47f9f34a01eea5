// Reads a rule book. README.md describes the format.
import scan { Scanner }
import ./book { Book, Period, Provision, Requirement, Tolerance, Variance }
import ./conditions { Test }
import ./facts { Catalog, Fact, FactId }
import ./ranking
import ./syntax { Day, Word }

// The heading that some rules come under.
type Section { source: Text, area: Test, is_overlay: Bool, start: Day }

type Verb = sets | adds | replaces

// A rule as it's written, before it has been put in order with the others.
type Rule { citation: Word, verb: Verb, requirement: Word, provision: Provision }

type Draft {
  catalog: Catalog,
  district: FactId,
  overlays: List<FactId>,  // From the highest precedence down.
  built: FactId,
  grandfather_clause: Text? = none,
  rules: List<Rule> = [],
  variances: List<Variance> = [],
  tolerances: Map<FactId, Tolerance> = Map(),
  citations: Set<Text> = Set(),
}
  claim @catalog.marks_its_dates(@built)
  claim every rule in @rules {
    rule.citation.text == rule.provision.citation and @citations.has(rule.provision.citation)
  }
  claim every rule in @rules {
    every other in @rules {
      rule.provision.citation != other.provision.citation or rule == other
    }
  }
  claim every variance in @variances { can_relax(@rules, variance.relaxes, variance.limit) }
  claim every variance in @variances { @citations.has(variance.citation) }
  claim book.set_one_limit_each(@variances)

spec fn can_relax(rules: [Rule], citation: Text, limit: Test) -> Bool {
  any rule in rules {
    rule.provision.citation == citation
      and rule.provision.standard is some(standard)
      and standard.is_like(limit)
  }
}

pub fn read_book(text: Str) -> Book {
  var input = syntax.scanner(text)
  var draft = read_preamble(edit input)
  while not syntax.is_finished(edit input) { draft.read_statement(edit input) }
  Book.new(
    catalog: draft.catalog,
    district: draft.district,
    overlays: draft.overlays,
    built: draft.built,
    grandfather_clause: draft.grandfather_clause else fail input.error(
      "cite the clause on existing buildings, as in: grandfathering \"§9.1\""
    ),
    requirements: draft.requirements(input),
    variances: draft.variances,
    tolerances: draft.tolerances,
  )
}

fn read_preamble(edit input: Scanner) -> Draft {
  var catalog = Catalog.new()
  syntax.need(edit input, "districts")
  districts = facts.read_choices(edit input)
  district = catalog.add(Fact { name: "district", scope: :parcel, kind: districts })
  built = catalog.add(Fact { name: "built", scope: :parcel, kind: :date, is_past: true })

  var overlays = List<FactId>()
  if syntax.eat(edit input, "overlays") {
    syntax.need(edit input, "highest first")
    input.expect_token(":")
    for name in syntax.words(edit input, "the name of an overlay") {
      catalog.check_new_name(input, name)
      overlays.push(catalog.add(Fact { name: name.text, scope: :parcel, kind: facts.yes_or_no() }))
    }
  }

  Draft { catalog, district, overlays, built }
}

fn Draft.read_statement(edit self, edit input: Scanner) {
  keyword = syntax.word(edit input, "a statement")
  match keyword.text {
    "parcel" => @catalog.read_declaration(edit input, :parcel)
    "building" => @catalog.read_declaration(edit input, :building)
    "district" => @read_rules(edit input, @read_district_heading(edit input))
    "overlay" => @read_rules(edit input, @read_overlay_heading(edit input))
    "variance" => @read_variance(edit input)
    "tolerance" => @read_tolerance(edit input)
    "grandfathering" => {
      if @grandfather_clause is not none { fail input.error_at(keyword.at, "this is stated twice") }
      @grandfather_clause = @read_citation(edit input).text
    }
    "rule" => fail input.error_at(keyword.at, "a rule has to come under a heading")
    else => fail input.error_at(keyword.at, "unexpected `{keyword.text}`")
  }
}

fn Draft.read_district_heading(self, edit input: Scanner) -> Section {
  start = syntax.next_offset(edit input)
  districts = @catalog.facts[@district].read_values(edit input)
  source = "district {syntax.wording_since(input, start)}"
  area = Test { fact: @district, limit: :one_of(districts) }
  Section { source, area, is_overlay: false, start: read_start(edit input) }
}

fn Draft.read_overlay_heading(self, edit input: Scanner) -> Section {
  name = syntax.word(edit input, "the name of an overlay")
  overlay = @overlays.first_where(id => @catalog.facts[id].name == name.text)
    else fail input.error_at(name.at, "`{name.text}` isn't listed after `overlays highest first:`")
  Section {
    source: "overlay {name.text}",
    area: Test { fact: overlay, limit: :one_of([facts.yes]) },
    is_overlay: true,
    start: read_start(edit input),
  }
}

fn read_start(edit input: Scanner) -> Day {
  syntax.need(edit input, "from")
  syntax.day_of(syntax.date(edit input))
}

// Reads the end of a period, if `keyword` is there to introduce one.
fn read_period(edit input: Scanner, start: Day, keyword: Str) -> Period {
  if not syntax.eat(edit input, keyword) { return Period { start, until: none } }
  at = syntax.next_offset(edit input)
  until = syntax.day_of(syntax.date(edit input))
  if until <= start {
    fail input.error_at(at, "this has to be after the day that it took effect")
  }

  Period { start, until }
}

fn Draft.read_citation(edit self, edit input: Scanner) -> Word {
  citation = syntax.quoted(edit input, "a citation")
  @reserve_citation(input, citation)
  citation
}

fn Draft.reserve_citation(edit self, input: Scanner, citation: Word) {
  if @citations.has(citation.text) {
    fail input.error_at(
      citation.at,
      "\"{citation.text}\" is already the citation of something else",
    )
  }

  @citations.add(citation.text)
}

fn Draft.read_rules(edit self, edit input: Scanner, section: Section) {
  while syntax.eat(edit input, "rule") {
    rule = @read_rule(edit input, section)
    @rules.push(rule)
  }
}

fn Draft.read_rule(edit self, edit input: Scanner, section: Section) -> Rule {
  citation = @read_citation(edit input)
  verb = read_verb(edit input, section)
  requirement = syntax.word(edit input, "a name for the requirement")
  input.expect_token(":")

  start = syntax.next_offset(edit input)
  is_waived = syntax.eat(edit input, "waived")
  standard: Test? = if is_waived { none } else { conditions.read_test(edit input, @catalog) }
  condition = @read_condition_after(edit input, "when")
  wording = syntax.wording_since(input, start)
  period = read_period(edit input, section.start, "repealed")

  Section { source, area, .. } = section
  provision = Provision {
    citation: citation.text,
    at: citation.at,
    source,
    area,
    period,
    condition,
    standard,
    wording,
  }

  Rule { citation, verb, requirement, provision }
}

fn read_verb(edit input: Scanner, section: Section) -> Verb {
  word = syntax.word(edit input, "`sets`, `adds` or `replaces`")
  if Verb.from_name(word.text) is some(verb) and (verb is :sets) != section.is_overlay {
    return verb
  }

  fail input.error_at(
    word.at,
    "a district `sets` a requirement, and an overlay `adds` or `replaces` one",
  )
}

fn Draft.read_condition_after(self, edit input: Scanner, keyword: Str) -> conditions.Condition {
  if not syntax.eat(edit input, keyword) { return conditions.always() }
  conditions.read_condition(edit input, @catalog)
}

fn Draft.read_variance(edit self, edit input: Scanner) {
  citation = @read_citation(edit input).text
  syntax.need(edit input, "for parcel")
  parcel = syntax.quoted(edit input, "the parcel's number").text
  period = read_period(edit input, read_start(edit input), "expires")

  syntax.need(edit input, "relaxes")
  reliefs = @read_reliefs(edit input, citation)

  start = syntax.next_offset(edit input)
  condition = @read_condition_after(edit input, "provided")
  proviso = syntax.wording_since(input, start)
  @variances.append(reliefs.map(relief => {
    Relief { relaxes, limit, .. } = relief
    wording = "{relief.wording} {proviso}".trim()
    Variance { citation, parcel, period, relaxes, limit, condition, wording }
  }))
}

type Relief { relaxes: Text, limit: Test, wording: Text }

// Two limits on one provision would be alternatives, and a proposal could break either.
fn Draft.read_reliefs(self, edit input: Scanner, variance: Str) -> List<Relief> {
  claim if succeeds {
    every relief in result {
      can_relax(@rules, relief.relaxes, relief.limit)
        and every other in result { other.relaxes != relief.relaxes or other == relief }
    }
  }

  var reliefs = List<Relief>()
  loop {
    named = syntax.quoted(edit input, "the citation of a rule")
    if reliefs.any(relief => relief.relaxes == named.text) {
      fail input.error_at(
        named.at,
        "\"{variance}\" relaxes \"{named.text}\" more than once, and a further limit belongs after `provided`",
      )
    }

    reliefs.push(@read_relief(edit input, named))
    if not syntax.eat(edit input, "relaxes") { return reliefs }
  }
}

// The new limit has to be like the old one, or meeting it would excuse something else altogether.
fn Draft.read_relief(self, edit input: Scanner, named: Word) -> Relief {
  claim if succeeds { can_relax(@rules, result.relaxes, result.limit) }

  rule = @rules.first_where(rule => rule.citation.text == named.text)
    else fail input.error_at(named.at, "no rule above has the citation \"{named.text}\"")
  syntax.need(edit input, "to")

  start = syntax.next_offset(edit input)
  limit = conditions.read_test(edit input, @catalog)
  if not (rule.provision.standard is some(standard) and standard.is_like(limit)) {
    fail input.error_at(
      start,
      "this isn't the limit that \"{named.text}\" sets: {rule.provision.wording}",
    )
  }

  Relief { relaxes: named.text, limit, wording: syntax.wording_since(input, start) }
}

fn Draft.read_tolerance(edit self, edit input: Scanner) {
  citation = syntax.quoted(edit input, "a citation")
  is_shared = @tolerances.any((_, other) => other.citation == citation.text)
  if not is_shared { @reserve_citation(input, citation) }

  syntax.need(edit input, "forgives")
  name = syntax.word(edit input, "the name of a fact")
  fact = @catalog.look_up(input, name)
  if @catalog.facts[fact].kind is not :number {
    fail input.error_at(name.at, "a tolerance is for a fact that's a `number`")
  }

  if @tolerances.has(fact) {
    fail input.error_at(name.at, "`{name.text}` already has a tolerance")
  }

  syntax.need(edit input, "by")
  amount = facts.parse_number(input, syntax.word(edit input, "a number"))
  wording = syntax.wording_since(input, name.at)
  @tolerances[fact] = Tolerance { citation: citation.text, amount, wording }
}

fn Draft.requirements(self, input: Scanner) -> List<Requirement> {
  claim if succeeds { book.are_in_order(result, @overlays) }

  // Each rule goes to the requirement that it names, and nothing else does.
  claim if succeeds {
    every rule in @rules {
      any requirement in result {
        requirement.name == rule.requirement.text and requirement.provisions.has(rule.provision)
      }
    }
  }

  claim if succeeds {
    every requirement in result {
      every provision in requirement.provisions {
        any rule in @rules {
          rule.requirement.text == requirement.name and rule.provision == provision
        }
      }
    }
  }

  groups = @rules.group_by(rule => rule.requirement.text).entry_list()
  groups.map(group => Requirement {
    name: group.key,
    provisions: ranked_provisions(input, group.value, @overlays),
  })
}

fn ranked_provisions(input: Scanner, rules: [Rule], overlays: [FactId]) -> List<Provision> {
  claim if succeeds { ranking.is_ranked(result, overlays) }
  claim if succeeds {
    every rule in rules { result.has(rule.provision) }
  }

  claim if succeeds {
    every provision in result {
      any rule in rules { rule.provision == provision }
    }
  }

  ranked = rules.sorted_by(rule => ranking.sort_key(rule.provision, overlays))
  check_verbs(input, ranked)
  check_none_is_hidden(input, ranked)
  check_no_day_is_skipped(input, rules)
  ranked.map(rule => rule.provision)
}

// Without this, a misspelled name would turn a replacement into an addition, and a name that was
// used twice by chance would turn an addition into a replacement.
fn check_verbs(input: Scanner, rules: [Rule]) {
  origin: read Rule? = rules.last_where(rule => rule.verb is not :replaces)
  for rule in rules {
    Word { text: name, at } = rule.requirement
    first =
      origin else fail input.error_at(at, "no rule sets or adds `{name}`, so it can't be replaced")
    if rule.verb is :adds and rule.provision.area.fact != first.provision.area.fact {
      fail input.error_at(
        at,
        "{first.provision.source} already has `{name}`, so replace it or use another name",
      )
    }
  }
}

// An exception that's written above its general rule would silently never control.
fn check_none_is_hidden(input: Scanner, ranked: [Rule]) {
  for at, rule in ranked {
    other = ranked[..at].first_where(other => hides(other.provision, rule.provision)) else continue
    fail input.error_at(
      rule.citation.at,
      "this rule can never control, because \"{other.citation.text}\" comes later and covers all that it does",
    )
  }
}

fn hides(later: Provision, earlier: Provision) -> Bool {
  later.period.start == earlier.period.start
    and later.period.lasts_as_long_as(earlier.period)
    and (later.condition == conditions.always() or later.condition == earlier.condition)
    and later.area.fact == earlier.area.fact
    and later.area.limit is :one_of(wide)
    and earlier.area.limit is :one_of(narrow)
    and narrow.all(value => wide.has(value))
}

// A clerk who takes `repealed` for a rule's last day leaves a day with no law, on which every older
// violation would be lawful.
fn check_no_day_is_skipped(input: Scanner, rules: [Rule]) {
  for rule in rules {
    until = rule.provision.period.until else continue
    next = rules.first_where(
      other => other.provision.period.start == until + 1
        and overlap(other.provision.area, rule.provision.area)
    ) else continue
    fail input.error_at(
      rule.citation.at,
      "\"{rule.citation.text}\" is repealed one day before \"{next.citation.text}\" takes effect, and a rule isn't in force on the day that it's repealed",
    )
  }
}

// Whether two areas are the same overlay, or share a district.
fn overlap(a: Test, b: Test) -> Bool {
  a.fact == b.fact
    and a.limit is :one_of(first)
    and b.limit is :one_of(second)
    and first.any(value => second.has(value))
}
