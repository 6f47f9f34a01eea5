import ./towns
import ./zoning

const town = """
  districts R1
  grandfathering "§9"
  parcel corner: yes or no
  building height: number
  building sprinklers: yes or no
  tolerance "§8" forgives height by 0.25
  district R1 from 1960-01-01
    rule "§1" sets tall: height <= 35
    rule "§1(a)" sets tall: waived when corner is yes
  variance "V-1" for parcel "granted" from 2020-01-01
    relaxes "§1" to height <= 42 provided sprinklers is yes
  """

// A building that's 40 feet tall and older than the rules, with some facts changed.
fn judged(parcel: Str, changes: [(Str, Str)]) -> Report {
  var case = zoning.read_proposal(
    zoning.read_rules(town),
    "parcel \"{parcel}\" as of 2027-01-06 corner = no built = 1950-01-01 existing.height = 40 "
      + "proposed.height = 40 proposed.sprinklers = yes",
  )
  for (name, value) in changes { case.state(name, value) }
  evaluate(case)
}

fn report_on(basis: Basis) -> Report {
  match basis {
    :met => judged("7", [("proposed.height", "35")])
    :waived => judged("7", [("corner", "yes")])
    :within_variance => judged("granted", [])
    :grandfathered => judged("7", [])
    :within_tolerance => judged("7", [("built", "1960-01-01"), ("proposed.height", "35.08")])
    :beyond_variance => judged("granted", [("proposed.height", "43")])
    :beyond_grandfathering => judged("7", [("proposed.height", "41")])
    :violated => judged("7", [("built", "1960-01-01")])
    :variance_conditions_unmet =>
      judged("granted", [("built", "1960-01-01"), ("proposed.sprinklers", "no")])
  }
}

const rule = "§1 (district R1: height <= 35)"
const grant = "V-1 (variance: height <= 42 provided sprinklers is yes)"
const clause = "§9 (grandfathering: what was lawful may continue, but not grow worse)"

fn expected(basis: Basis) -> (Verdict, Text) {
  match basis {
    :met => (:compliant, "meets {rule}")
    :waived => (:compliant, "is exempt under §1(a) (district R1: waived when corner is yes)")
    :within_variance => (:compliant, "departs from {rule},\n    but is within {grant}")
    :grandfathered => (:compliant, "departs from {rule},\n    but is protected by {clause}")
    :within_tolerance =>
      (:compliant, "departs from {rule},\n    but is within §8 (tolerance: height by 0.25)")
    :beyond_variance => (:noncompliant, "violates {rule},\n    and goes beyond {grant}")
    :beyond_grandfathering => (:noncompliant, "violates {rule},\n    and goes beyond {clause}")
    :violated => (:noncompliant, "violates {rule}")
    :variance_conditions_unmet =>
      (:noncompliant, "violates {rule},\n    and misses the conditions of {grant}")
  }
}

test "each reason has its own words, under the verdict that it leads to" {
  basis = each(Basis.all)
  report = report_on(basis)
  (verdict, words) = expected(basis)
  expect report.findings[0].rulings.map(ruling => ruling.basis) == [basis]
  expect "{report}" == """
    Parcel {report.parcel}, as of 2027-01-06: {verdict.name}

    tall: {verdict.name}
      {words}

    """
}

test "the JSON has every field of a report, and reads back as it" {
  expect json.encode(report_on(:beyond_variance))
    == `{"parcel":"granted","as_of":"2027-01-06","verdict":"noncompliant","missing_facts":[],`
      + `"conflict":[],"findings":[{"requirement":"tall","verdict":"noncompliant",`
      + `"missing_facts":[],"rulings":[{`
      + `"provision":{"citation":"§1","source":"district R1","wording":"height <= 35"},`
      + `"basis":"beyond_variance","exception":{"citation":"V-1","source":"variance",`
      + `"wording":"height <= 42 provided sprinklers is yes"}}],"may_not_apply":false}]}`

  expect json.encode(report_on(:within_tolerance)).contains(
    `"basis":"within_tolerance",`
      + `"exception":{"citation":"§8","source":"tolerance","wording":"height by 0.25"}`
  )

  report = report_on(each(Basis.all))
  expect json.decode<Report>(json.encode(report)) == report
}

fn read_headline(line: Str) -> (Text, Verdict?, List<Text>) {
  (subject, rest) = line.cut_text(": ")
  (verdict, missing) = (rest else "").cut_text(", missing ")
  (
    subject,
    Verdict.from_name(verdict),
    missing.map(names => names.split_text(", ").map(name => "{name}")) else [],
  )
}

fn check_paragraph(paragraph: Str, finding: Finding) {
  joined = paragraph.replace(",\n    ", " ")
  lines = joined.lines()
  expect read_headline(lines[0]) == (finding.requirement, finding.verdict, finding.missing_facts)
  count = finding.rulings.size + if finding.may_not_apply { 1 } else { 0 }
  expect lines.size == 1 + count
  for at, line in lines[1..] {
    lead = if count == 1 { "  " } else if at == 0 { "  either " } else { "  or " }
    expect line.starts_with(lead)
    words = line.trim_prefix(lead)
    if finding.rulings.get(at) is some(ruling) {
      expect words.starts_with("violates ") == not ruling.basis.passes
      expect words.contains(" {ruling.provision.citation} ({ruling.provision.source}: ")
      last = ruling.exception else ruling.provision
      here = if last.figure is some(figure) { "; here {figure}" } else { "" }
      expect words.ends_with(" {last.citation} ({last.source}: {last.wording}{here})")
    } else {
      expect words == "no provision applies"
    }
  }
}

test "the text says all that the report does, and no more, on 4,000 random towns" {
  set_time_limit(120s)
  var checked = 0, most_findings = 0, most_rulings = 0, conflicts = 0
  for seed in 0..4000 {
    random = towns.sample(:whole_format, u64(seed)).town
    rules = zoning.read_rules(random.rule_book()) catch _ { continue }
    checked += 1
    report = evaluate(zoning.read_proposal(rules, random.proposal()))
    text = "{report}"
    paragraphs = text.split_text("\n\n").map(paragraph => "{paragraph}")
    expect paragraphs.size == 1 + report.findings.size
    for at, finding in report.findings {
      check_paragraph(paragraphs[at + 1], finding)
      most_rulings = max(most_rulings, finding.rulings.size)
    }

    top = paragraphs[0].lines()
    expect read_headline(top[0])
      == ("Parcel 0, as of 2000-01-06", report.verdict, report.missing_facts)
    if report.findings.is_empty() {
      expect top[1..] == ["No requirement applies."]
    } else if report.conflict.is_empty() {
      expect top.size == 1
    } else {
      expect top.size == 2 and top[1].ends_with("fails: {report.conflict.join(", ")}")
      conflicts += 1
    }

    most_findings = max(most_findings, report.findings.size)
  }

  // About a fifth of the books are refused, for a rule that's hidden or that replaces nothing.
  expect checked >= 3000
  expect most_findings >= 4 and most_rulings >= 4 and conflicts > 0
}
