import ./zoning

const book = """
  districts R1 grandfathering "§9"
  parcel lot_area: number since lot_created
  building height: number
  building side_setback: number
  building units: count since converted
  tolerance "§8" forgives height by 0.25
  tolerance "§8" forgives side_setback by 0.1
  tolerance "§8(a)" forgives lot_area by 10
  district R1 from 1990-01-01
    rule "§1" sets max_height: height <= 35
    rule "§2" sets side_yard: side_setback >= 1 per 3 height
    rule "§3" sets lot_size: lot_area >= 5000

  """

const old_house = """
  parcel "7" as of 2027-01-06 district = R1
  lot_area = 5000 lot_created = 1920-01-01
  proposed.height = 35.08 proposed.side_setback = 12

  """

const new_house = old_house + "no existing building"

// `changes` is like "built = 2000-01-01, lot_area = 5000".
fn judged(changes: Str, rules: Str = book, stated: Str = new_house) -> zoning.Report {
  var case = zoning.read_proposal(zoning.read_rules(rules), stated)
  for change in changes.split(',') {
    if change.cut('=') is (name, some(value)) { case.state(name.trim(), value) }
  }

  zoning.evaluate(case)
}

// A finding's missing facts, or if there are none, its rulings with their figures.
fn outcome(requirement: Str, changes: Str, rules: Str = book, stated: Str = new_house) -> Text {
  report = judged(changes, rules, stated)
  finding =
    report.findings.first_where(each => each.requirement == requirement) else panic("no finding")
  if finding.verdict is :undetermined { return "missing {finding.missing_facts.join(", ")}" }
  finding.rulings.map(ruling => summary(ruling)).join(", ")
}

fn summary(ruling: zoning.Ruling) -> Text {
  here = ruling.provision.figure.map(figure => "={figure}") else ""
  exception = ruling.exception.map(each => " {each.citation}") else ""
  "{ruling.provision.citation}{here} {ruling.basis.name}{exception}"
}

test "a miss of the tolerance or less is forgiven, on either side" {
  expect judged("").verdict == :compliant
  expect outcome("side_yard", "") == "§2=11.7 met"
  expect outcome("max_height", "proposed.height = 35") == "§1 met"
  expect outcome("max_height", each("", "proposed.height = 35.25")) == "§1 within_tolerance §8"
  expect outcome("max_height", "proposed.height = 35.26") == "§1 violated"
  expect outcome("lot_size", "lot_area = 4990") == "§3 within_tolerance §8(a)"
  expect outcome("lot_size", "lot_area = 4989.99") == "§3 violated"
}

test "a miss under a rate is measured unrounded, and the figure stays" {
  yard = "proposed.height = 35, proposed.side_setback = "
  expect outcome("side_yard", yard + "11.57") == "§2=11.67 within_tolerance §8"
  expect outcome("side_yard", yard + "11.56") == "§2=11.67 violated"

  most = book.replace("side_setback >=", "side_setback <=")
  expect outcome("side_yard", yard + "11.76", most) == "§2=11.66 within_tolerance §8"
  expect outcome("side_yard", yard + "11.77", most) == "§2=11.66 violated"
}

test "a tolerance on a rate's base forgives nothing" {
  rules = book.replace(`tolerance "§8" forgives side_setback by 0.1`, "")
  expect outcome("side_yard", "proposed.height = 35, proposed.side_setback = 11.66", rules)
    == "§2=11.67 violated"
}

test "a condition reads the exact value" {
  rules = book + `rule "§2(a)" sets side_yard: side_setback >= 20 when height > 35`
  expect outcome("side_yard", "", rules) == "§2(a) violated"
  expect outcome("max_height", "", rules) == "§1 within_tolerance §8"
}

test "a range is undetermined only if it reaches past the tolerance" {
  expect judged("proposed.height = 34 to 35.25").verdict == :compliant
  expect outcome("max_height", "proposed.height = 34 to 35.25") == "§1 met, §1 within_tolerance §8"
  expect judged("proposed.height = 34 to 35.26").missing_facts == ["proposed.height"]
  expect outcome("side_yard", "proposed.height = 0 to 36.3") == "§2 met, §2 within_tolerance §8"
  expect outcome("side_yard", "proposed.height = 0 to 36.31") == "missing proposed.height"
}

fn old_height(changes: Str, rules: Str = book) -> Text {
  outcome("max_height", changes, rules, old_house)
}

test "grandfathering is cited before a tolerance" {
  tall = "existing.height = 35.08, built = "
  expect old_height(tall + "1950-01-01") == "§1 grandfathered §9"
  expect old_height(tall + "2000-01-01") == "§1 within_tolerance §8"
  expect old_height(tall + "unknown") == "§1 grandfathered §9, §1 within_tolerance §8"
}

test "an old building may grow as far as a new one could, but gets nothing on top of its rights" {
  expect old_height("built = 1950-01-01, existing.height = 35.08, proposed.height = 35.25")
    == "§1 within_tolerance §8"
  expect old_height("built = 1950-01-01, existing.height = 40, proposed.height = 40.01")
    == "§1 beyond_grandfathering §9"
}

fn with_variance(limit: Str, height: Str) -> Text {
  grant = `variance "V" for parcel "7" from 2026-01-01 relaxes "§1" to height <= ` + limit
  outcome("max_height", "proposed.height = {height}", book + grant)
}

test "a variance is cited before a tolerance, and isn't stretched by it" {
  expect with_variance("40", each("35.08", "40")) == "§1 within_variance V"
  expect with_variance("40", "40.01") == "§1 beyond_variance V"
  expect with_variance(each("35.05", "40 provided lot_area > 5000"), "35.08")
    == "§1 within_tolerance §8"
}

test "a tolerance made nothing lawful in the past" {
  rules = book + `district R1 from 2010-01-01 rule "§5" sets max_height: height <= 30`
  expect old_height("built = 2000-01-01, existing.height = 35.08", rules) == "§5 violated"
}

test "a tolerance may come after the rules, and is quoted as it's written" {
  rules = book.replace(`tolerance "§8" forgives height by 0.25`, "")
    + "tolerance \"§8\" forgives height  # in feet\n by 0.50"
  expect judged("", rules).findings[0].rulings[0].exception
    == zoning.Authority { citation: "§8", source: "tolerance", wording: "height by 0.50" }
}

test "the smallest and the largest tolerances are exact" {
  expect outcome("max_height", "proposed.height = 35.01", book.replace("by 0.25", "by 0"))
    == "§1 violated"

  // The limit is just over a trillion and a hundredth.
  rules = book
    .replace("by 0.1", "by 1000000000000")
    .replace("1 per 3", "1000000000000 per 999999999999.99")
  yard = "proposed.height = 1000000000000, proposed.side_setback = "
  expect outcome("side_yard", yard + "0.02", rules) == "§2=1000000000000.02 within_tolerance §8"
  expect outcome("side_yard", yard + "0.01", rules) == "§2=1000000000000.02 violated"
}

fn refusal(more: Str) -> Text {
  _ = zoning.read_rules("{book} building width: number parcel corner: yes or no {more}") catch e {
    return e.message
  }

  "accepted"
}

test "a tolerance is for a declared number that has none yet" {
  lead = `tolerance "§8" forgives`
  expect refusal("{lead} width by 1") == "accepted"
  expect refusal("{lead} {each("units", "built", "corner")} by 1")
    == "a tolerance is for a fact that's a `number`"
  expect refusal("{lead} depth by 1") == "no fact is called `depth`"
  expect refusal("{lead} height by 1") == "`height` already has a tolerance"
  expect refusal("{lead} width by {each("-1", "0.125", "1000000000000.01", "height")}")
    .starts_with("this must be a number from 0")
}

test "tolerances share a citation only with each other" {
  clash = each(
    `tolerance "§1" forgives width by 1`,
    `tolerance "§9" forgives width by 1`,
    `district R1 from 2000-01-01 rule "§8" sets wide: width <= 1`,
    `variance "§8" for parcel "7" from 2026-01-01 relaxes "§1" to height <= 40`,
  )
  expect refusal(clash).ends_with("is already the citation of something else")
}
