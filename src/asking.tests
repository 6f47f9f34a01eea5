// How a test of one of the law's rules asks for its answer. `rules` is a whole book, and `facts` is
// a proposal for parcel 7 in district R1, without its first line.
import ./zoning

// `changes` restates some of the facts, as in "built = 2000-01-01, lot_area = 5000".
pub fn judged(
  rules: Str,
  facts: Str,
  changes: Str = "",
  as_of: Str = "2027-01-06",
) -> zoning.Report {
  stated = "parcel \"7\" as of {as_of} district = R1 {facts}"
  var case = zoning.read_proposal(zoning.read_rules(rules), stated)
  if not changes.is_empty() {
    for change in changes.split(',') {
      (name, some(value)) = change.cut('=') else panic("a change is `name = value`")
      case.state(name.trim(), value)
    }
  }

  zoning.evaluate(case)
}

// The finding on one requirement, such as "§1 met" or
// "missing built: §1 grandfathered by §9, §1 violated". A figure follows its citation, as in
// "§1=5".
pub fn finding(
  requirement: Str,
  rules: Str,
  facts: Str,
  changes: Str = "",
  as_of: Str = "2027-01-06",
) -> Text {
  report = judged(rules, facts, changes, as_of)
  summary(report.findings.first_where(each => each.requirement == requirement) else return "none")
}

// The verdict on the whole, and then every finding.
pub fn outline(report: zoning.Report) -> List<Text> {
  ["{missing(report.missing_facts)}{report.verdict.name}"]
    + report.findings.map(each => "{each.requirement}: {summary(each)}")
}

// The verdict follows from the rulings, so it's checked here, and no test has to spell it out.
fn summary(found: zoning.Finding) -> Text {
  var rulings = found.rulings.map(ruling => {
    exception = ruling.exception.map(each => " by {cited(each)}") else ""
    ("{cited(ruling.provision)} {ruling.basis.name}{exception}", ruling.basis.passes)
  })

  if found.may_not_apply { rulings.push(("no provision", true)) }
  expect (found.verdict is :compliant) == rulings.all(((_, passes)) => passes)
  expect (found.verdict is :noncompliant) == rulings.all(((_, passes)) => not passes)
  missing(found.missing_facts) + rulings.map(((text, _)) => text).join(", ")
}

fn cited(authority: zoning.Authority) -> Text {
  authority.citation + (authority.figure.map(figure => "={figure}") else "")
}

fn missing(facts: [Text]) -> Text {
  if facts.is_empty() { "" } else { "missing {facts.join(", ")}: " }
}
