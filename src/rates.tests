// Limits that grow with the building, from the rule book to the report.
import ./zoning

const book = """
  districts R1 grandfathering "§9"
  parcel lot_area: number since lot_created
  building units: count since converted
  building parking: count
  building height: number
  building side_setback: number
  district R1 from 1990-01-01
    rule "§1" sets parking: parking >= 1.5 per units
    rule "§2" sets density: lot_area >= 3000 per units
    rule "§3" sets side_yard: side_setback >= 50% of height

  """

// It adds a dwelling to a building that's short by 2 spaces and by 5 feet.
const addition = """
  parcel "7" as of 2027-01-06 district = R1
  built = 1950-01-01 converted = 1950-01-01 lot_created = 1920-01-01
  lot_area = 9000
  existing.units = 2 proposed.units = 3
  existing.parking = 1 proposed.parking = 5
  existing.height = 30 proposed.height = unchanged
  existing.side_setback = 10 proposed.side_setback = unchanged
  """

// `changes` is like "built = 2000-01-01, lot_area = 5000".
fn judged(changes: Str, rules: Str = book, stated: Str = addition) -> zoning.Report {
  var case = zoning.read_proposal(zoning.read_rules(rules), stated)
  for change in changes.split(',') {
    if change.cut('=') is (name, some(value)) { case.state(name.trim(), value) }
  }

  zoning.evaluate(case)
}

// A finding's missing facts, or if there are none, its rulings with their figures.
fn outcome(requirement: Str, changes: Str, rules: Str = book, stated: Str = addition) -> Text {
  report = judged(changes, rules, stated)
  finding =
    report.findings.first_where(each => each.requirement == requirement) else panic("no finding")
  if finding.verdict is :undetermined { return "missing {finding.missing_facts.join(", ")}" }
  finding.rulings
    .map(ruling => {
      exception = ruling.exception.map(each => " {cited(each)}") else ""
      "{cited(ruling.provision)} {ruling.basis.name}{exception}"
    })
    .join(", ")
}

fn cited(authority: zoning.Authority) -> Text {
  authority.citation + (authority.figure.map(figure => "={figure}") else "")
}

fn parking(changes: Str, rules: Str = book) -> Text { outcome("parking", changes, rules) }

test "each rate is worked out for the proposed building" {
  expect judged("").verdict == :compliant
  expect "{judged("")}".contains("  meets §1 (district R1: parking >= 1.5 per units; here 5)\n")
  expect outcome("side_yard", "") == "§3=15 grandfathered §9"
  expect outcome("density", "") == "§2=9000 met"
  expect outcome("density", "lot_area = 8999.99") == "§2=9000 violated"

  inverse = book.replace("lot_area >= 3000 per units", "units <= 1 per 3000 lot_area")
  expect outcome("density", "", inverse) == "§2=3 met"
  expect outcome("density", "lot_area = 8999.99", inverse) == "§2=2 violated"
}

test "an old building only has to provide for what it adds" {
  expect parking("proposed.parking = 3") == "§1=5 grandfathered §9"
  expect parking("proposed.parking = 2") == "§1=5 beyond_grandfathering §9"
  expect parking("proposed.units = 4, proposed.parking = 4") == "§1=6 grandfathered §9"
  expect parking("proposed.units = 1, proposed.parking = 0") == "§1=2 grandfathered §9"
  expect parking("existing.parking = 3, proposed.parking = 4") == "§1=5 violated"

  taller = "proposed.side_setback = 12, proposed.height = "
  expect outcome("side_yard", taller + "34") == "§3=17 grandfathered §9"
  expect outcome("side_yard", taller + "34.01") == "§3=17.01 beyond_grandfathering §9"
}

test "a shortfall can't grow through its base alone, or hide in the rounding" {
  expect parking("proposed.parking = unchanged") == "§1=5 beyond_grandfathering §9"
  expect outcome("density", "lot_area = 5000") == "§2=9000 beyond_grandfathering §9"

  // It goes from 3.5 spaces to 4.
  expect parking("existing.units = 3, proposed.units = 4, proposed.parking = 2")
    == "§1=6 beyond_grandfathering §9"
}

test "a maximum has a shortfall too" {
  rules = book.replace("side_setback >= 50% of height", "height <= 2 per side_setback")
  wider = "proposed.side_setback = 12, proposed.height = "
  expect outcome("side_yard", wider + "34", rules) == "§3=24 grandfathered §9"
  expect outcome("side_yard", wider + "34.01", rules) == "§3=24 beyond_grandfathering §9"
}

test "`sized by` still applies" {
  rules = book.replace("parking: count", "parking: count sized by units")
  expect parking("proposed.parking = 3", rules) == "§1=5 beyond_grandfathering §9"
}

test "a base's `since` date counts" {
  short = "proposed.parking = 3, converted = "
  expect parking(short + "1989-12-31") == "§1=5 grandfathered §9"
  expect parking(short + "1990-01-01") == "§1=5 violated"
  expect parking(short + "unknown") == "missing converted"
}

test "a base about the building that has no `since` counts from `built`" {
  (rules, stated) =
    (book.replace("since converted", ""), addition.replace("converted = 1950-01-01", ""))
  small = "lot_area = 5000, proposed.units = unchanged"
  expect outcome("density", small, rules, stated) == "§2=6000 grandfathered §9"
  expect outcome("density", small + ", built = 2000-01-01", rules, stated) == "§2=6000 violated"

  // The lot would count from `built` anyway, so try a fact about the building that has its own
  // date.
  fenced = book.replace("side_setback: number", "side_setback: number since fenced")
  narrow = "fenced = 1920-01-01, proposed.side_setback = unchanged"
  expect outcome("side_yard", narrow, fenced) == "§3=15 grandfathered §9"
  expect outcome("side_yard", narrow + ", built = 2000-01-01", fenced) == "§3=15 violated"
}

test "missing facts leave a rate undetermined only if they could go either way" {
  same = "existing.units = unknown, existing.parking = unknown, proposed.units = unchanged, "
  expect parking(same + "proposed.parking = unchanged") == "§1 met, §1 grandfathered §9"
  expect parking("proposed.units = 4, existing.parking = 0 to 2") == "§1=6 grandfathered §9"
  expect parking("proposed.units = 4, existing.parking = 0 to 3") == "missing existing.parking"
}

test "with no facts, all twelve are missing" {
  report = judged("", stated: addition.lines()[0])
  expect report.verdict == :undetermined
  expect report.missing_facts.join(" ")
    == "built lot_area lot_created existing.units proposed.units converted existing.parking "
      + "proposed.parking existing.height proposed.height existing.side_setback proposed.side_setback"
}

test "a variance's rate has its own figure" {
  rules =
    book + `variance "V" for parcel "7" from 2026-01-01 relaxes "§1" to parking >= 1 per units`
  three = "existing.parking = 3, proposed.parking = 3"
  expect parking(three, rules) == "§1=5 within_variance V=3"
  expect parking(three + ", proposed.units = 4", rules) == "§1=6 beyond_variance V=4"
}

fn with_exception(rule: Str) -> Text {
  parking("proposed.parking = 3", book + `rule "§1(a)" sets parking: ` + rule)
}

test "rates rank by their value, however they're written" {
  expect with_exception("parking >= 2 per units when units >= 3") == "§1(a)=6 violated"
  expect with_exception("parking >= {each("3 per 2 units", "150% of units")} when units >= 3")
    == "§1(a)=5 grandfathered §9"
}

test "a condition can have a rate" {
  expect with_exception("waived when lot_area <= 3000 per units") == "§1(a) waived"
  expect with_exception("waived when lot_area < 3000 per units") == "§1=5 grandfathered §9"
}

test "a rate per 0, per itself or per a date is refused" {
  rate = each("1 per 0 units", "1 per parking", "1 per built")
  expect zoning.read_rules(book.replace("1.5 per units", rate)) fails zoning.Mistake { line: 8, .. }
}

test "the largest rate is exact" {
  rules = book.replace("1.5 per units", "1000000000000 per 0.01 height")
  (tallest, figure) = ("existing.height = 1000000000000", "1" + "0".repeat(26))
  expect parking(tallest, rules) == "§1={figure} grandfathered §9"
  expect parking(tallest + ", proposed.parking = 0", rules)
    == "§1={figure} beyond_grandfathering §9"
  expect parking(tallest + ", proposed.height = unknown", rules) == "§1 met, §1 grandfathered §9"
}
