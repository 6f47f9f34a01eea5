// Reads a rule book. README.md describes the format.
import scan { Scanner }
import ./book { Book, Period, Provision, Requirement }
import ./conditions { Test }
import ./facts { Catalog, Fact, FactId }
import ./syntax { Day, Word }

// The heading that some rules come under.
type Section { source: Text, area: Test, start: Day }

// A rule as it's written, before it has been put in order with the others.
type Rule { citation: Word, requirement: Word, provision: Provision }

type Draft {
  catalog: Catalog,
  district: FactId,
  rules: List<Rule> = [],
  citations: Set<Text> = Set(),
}

pub fn read_book(text: Str) -> Book {
  var input = syntax.scanner(text)
  var draft = read_preamble(edit input)
  while not syntax.is_finished(edit input) { draft.read_statement(edit input) }
  Book { catalog: draft.catalog, district: draft.district, requirements: draft.requirements(input) }
}

fn read_preamble(edit input: Scanner) -> Draft {
  var catalog = Catalog.new()
  syntax.need(edit input, "districts")
  districts = facts.read_choices(edit input)
  district = catalog.add(Fact { name: "district", scope: :parcel, kind: districts })
  Draft { catalog, district }
}

fn Draft.read_statement(edit self, edit input: Scanner) {
  keyword = syntax.word(edit input, "a statement")
  match keyword.text {
    "parcel" => @catalog.read_declaration(edit input, :parcel)
    "building" => @catalog.read_declaration(edit input, :building)
    "district" => @read_rules(edit input, @read_district_heading(edit input))
    "rule" => fail input.error_at(keyword.at, "a rule has to come under a heading")
    else => fail input.error_at(keyword.at, "unexpected `{keyword.text}`")
  }
}

fn Draft.read_district_heading(self, edit input: Scanner) -> Section {
  start = syntax.next_offset(edit input)
  districts = @catalog.facts[@district].read_values(edit input)
  source = "district {syntax.wording_since(input, start)}"
  area = Test { fact: @district, limit: :one_of(districts) }
  Section { source, area, start: read_start(edit input) }
}

fn read_start(edit input: Scanner) -> Day {
  syntax.need(edit input, "from")
  syntax.day_of(syntax.date(edit input))
}

// Reads the end of a period, if `keyword` is there to introduce one.
fn read_period(edit input: Scanner, start: Day, keyword: Str) -> Period {
  if not syntax.eat(edit input, keyword) { return Period { start, until: none } }
  at = syntax.next_offset(edit input)
  until = syntax.day_of(syntax.date(edit input))
  if until <= start {
    fail input.error_at(at, "this has to be after the day that it took effect")
  }

  Period { start, until }
}

fn Draft.read_citation(edit self, edit input: Scanner) -> Word {
  citation = syntax.quoted(edit input, "a citation")
  if @citations.has(citation.text) {
    fail input.error_at(
      citation.at,
      "\"{citation.text}\" is already the citation of something else",
    )
  }

  @citations.add(citation.text)
  citation
}

fn Draft.read_rules(edit self, edit input: Scanner, section: Section) {
  while syntax.eat(edit input, "rule") {
    rule = @read_rule(edit input, section)
    @rules.push(rule)
  }
}

fn Draft.read_rule(edit self, edit input: Scanner, section: Section) -> Rule {
  citation = @read_citation(edit input)
  syntax.need(edit input, "sets")
  requirement = syntax.word(edit input, "a name for the requirement")
  input.expect_token(":")

  start = syntax.next_offset(edit input)
  is_waived = syntax.eat(edit input, "waived")
  standard: Test? = if is_waived { none } else { conditions.read_test(edit input, @catalog) }
  condition = @read_condition_after(edit input, "when")
  wording = syntax.wording_since(input, start)
  period = read_period(edit input, section.start, "repealed")

  Section { source, area, .. } = section
  provision = Provision {
    citation: citation.text,
    source,
    area,
    period,
    condition,
    standard,
    wording,
  }

  Rule { citation, requirement, provision }
}

fn Draft.read_condition_after(self, edit input: Scanner, keyword: Str) -> conditions.Condition {
  if not syntax.eat(edit input, keyword) { return conditions.always() }
  conditions.read_condition(edit input, @catalog)
}

// A later enactment outranks an earlier one, and within one date, so does a later line.
fn Draft.requirements(self, input: Scanner) -> List<Requirement> {
  var requirements = List<Requirement>()
  for name, rules in @rules.group_by(rule => rule.requirement.text) {
    ranked = rules.sorted_by(rule => rule.provision.period.start).reversed()
    check_none_is_hidden(input, ranked)
    requirements.push(Requirement { name, provisions: ranked.map(rule => rule.provision) })
  }

  requirements
}

// An exception that's written above its general rule would silently never control.
fn check_none_is_hidden(input: Scanner, ranked: [Rule]) {
  for at, rule in ranked {
    other = ranked[..at].first_where(other => hides(other.provision, rule.provision)) else continue
    fail input.error_at(
      rule.citation.at,
      "this rule can never control, because \"{other.citation.text}\" comes later and covers all that it does",
    )
  }
}

fn hides(later: Provision, earlier: Provision) -> Bool {
  later.period.start == earlier.period.start
    and (later.period.until is none or later.period.until == earlier.period.until)
    and (later.condition == conditions.always() or later.condition == earlier.condition)
    and later.area.fact == earlier.area.fact
    and later.area.limit is :one_of(wide)
    and earlier.area.limit is :one_of(narrow)
    and narrow.all(value => wide.has(value))
}
