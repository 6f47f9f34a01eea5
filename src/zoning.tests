import json

fn judged(rules: Str, stated: Str) -> Report {
  evaluate(
    read_proposal(read_rules(rules), "parcel \"7\" as of 2027-01-06 no existing building {stated}")
  )
}

const districts = """
  districts R1, C1
  grandfathering "§9"
  parcel lot: number
  building footprint: number
  building use: one of house, shop
  district R1 from 1960-01-01
    rule "§1" sets uses: use is house
    rule "§2" sets coverage: footprint <= 25% of lot
    rule "§3" sets coverage: footprint <= 50% of lot when lot < 3000
    rule "§4" sets lot_size: lot >= 2000
  """

test "a report gives each requirement's verdict, missing facts and provisions" {
  report = judged(districts, "district = R1 lot = 2500 to 3500 proposed.footprint = 1000")
  expect "{report}" == """
    Parcel 7, as of 2027-01-06: undetermined, missing lot, proposed.use

    uses: undetermined, missing proposed.use
      either meets §1 (district R1: use is house)
      or violates §1 (district R1: use is house)

    coverage: undetermined, missing lot
      either meets §3 (district R1: footprint <= 50% of lot when lot < 3000)
      or violates §2 (district R1: footprint <= 25% of lot)

    lot_size: compliant
      meets §4 (district R1: lot >= 2000)

    """
}

test "one failure settles the whole, which then needs no more facts" {
  report = judged(districts, "district = R1 proposed.use = shop")
  expect report.verdict == :noncompliant and report.missing_facts == [] and report.conflict == []
}

test "requirements that are each undetermined can fail together" {
  rules = districts + `  rule "§5" sets small_lots: lot <= 3500`
  report = judged(rules, "district = R1 proposed.footprint = 1600")
  expect report.findings.all(finding => finding.verdict == :undetermined)
  expect report.verdict == :noncompliant and report.conflict == ["coverage", "small_lots"]
  expect "{report}".contains("one of these fails: coverage, small_lots\n")
}

test "a requirement of another district has no finding" {
  expect "{judged(districts, "district = C1")}"
    == "Parcel 7, as of 2027-01-06: compliant\nNo requirement applies.\n"
  expect "{judged(districts, "proposed.use = house")}".contains("or no provision applies")
}

test "a caller can supply the facts that a report asks for" {
  var case = new_proposal(read_rules(districts), "7", time.Date.of(2027, 1, 6) else panic("a date"))
  case.rule_out_existing_building()
  case.state("proposed.use", "shop")
  expect evaluate(case).missing_facts == ["district"]
  case.state("district", "C1")
  expect json.encode(evaluate(case))
    == `{"parcel":"7","as_of":"2027-01-06","verdict":"compliant","missing_facts":[],"conflict":[],"findings":[]}`
}

// Each ruling of the report, as its requirement, its provision and its basis.
fn cited(rules: Str, stated: Str) -> List<Text> {
  judged(rules, stated).findings.flat_map(
    finding => finding.rulings.map(
      ruling => "{finding.requirement} {ruling.provision.citation} {ruling.basis.name}"
    )
  )
}

const overlays = """
  districts R1
  overlays highest first: flood, historic
  grandfathering "§9"
  building height: number
  district R1 from 1960-01-01
    rule "base" sets tall: height <= 35
  overlay historic from 1980-01-01
    rule "historic" replaces tall: height <= 28
    rule "cornice" adds low: height >= 20
  overlay flood from 1980-01-01
    rule "flood" replaces tall: height <= 45
  """

test "the overlay of highest precedence controls, even if it's the more lenient" {
  stated = "proposed.height = 40 historic = yes flood = yes"
  expect cited(overlays, stated) == ["tall flood met", "low cornice met"]
  expect cited(overlays.replace("flood, historic", "historic, flood"), stated)
    == ["tall historic violated", "low cornice met"]
}

test "an overlay that isn't mentioned is a missing fact, unless others are ruled out" {
  expect judged(overlays, "proposed.height = 30").missing_facts == ["flood", "historic"]
  expect judged(overlays, "proposed.height = 25").verdict == :compliant
  expect cited(overlays, "proposed.height = 30 no other overlays") == ["tall base met"]

  order = each("no other overlays historic = unknown", "historic = unknown no other overlays")
  expect judged(overlays, "proposed.height = 30 {order}").missing_facts == ["historic"]
}

const variance = """
  districts R1
  overlays highest first: historic
  grandfathering "§9"
  building height: number
  building setback: number
  building sprinklers: yes or no
  district R1 from 1960-01-01
    rule "§1" sets tall: height <= 35
    rule "§2" sets front: setback >= 20
  overlay historic from 1980-01-01
    rule "§3" replaces tall: height <= 30
  variance "V-1" for parcel "7" from 2020-01-01 expires 2030-01-01
    relaxes "§1" to height <= 42
    provided sprinklers is yes
  """

const uses_variance =
  "historic = no proposed.height = 42 proposed.setback = 20 proposed.sprinklers = yes"

test "a variance is cited where it controls" {
  expect "{judged(variance, uses_variance)}".contains("""
    tall: compliant
      departs from §1 (district R1: height <= 35),
        but is within V-1 (variance: height <= 42 provided sprinklers is yes)
    """)
  expect cited(variance, uses_variance.replace("42", "35"))[0] == "tall §1 met"
}

test "a variance holds only within its limit and its conditions" {
  expect cited(variance, uses_variance.replace("42", "42.01"))[0] == "tall §1 beyond_variance"
  expect cited(variance, uses_variance.replace("yes", "no"))[0]
    == "tall §1 variance_conditions_unmet"
  expect judged(variance, uses_variance.replace("yes", "unknown")).missing_facts
    == ["proposed.sprinklers"]
}

test "a variance holds only on its parcel, and between its dates" {
  (granted, other) =
    each((`"7"`, `"8"`), ("2020-01-01", "2027-01-07"), ("2030-01-01", "2027-01-06"))
  expect cited(variance.replace(granted, other), uses_variance)[0] == "tall §1 violated"
}

test "a further limit is a condition of its variance, and another variance is an alternative" {
  rules = """
    districts R1 grandfathering "§9"
    parcel lot_area: number
    building footprint: number
    district R1 from 1960-01-01
      rule "§1" sets coverage: footprint <= 35% of lot_area
    variance "V" for parcel "7" from 2026-01-01
      relaxes "§1" to footprint <= 50% of lot_area

    """
  again = `relaxes "§1" to footprint <= 2500`
  stated = "lot_area = 6000 proposed.footprint = "
  expect judged(rules + again, stated + "3000") fails Mistake { line: 8, column: 9, .. }

  provided = rules + "provided footprint <= 2500"
  expect cited(provided, stated + "3000") == ["coverage §1 variance_conditions_unmet"]
  expect cited(provided, stated + "2500") == ["coverage §1 within_variance"]

  separate = rules + `variance "W" for parcel "7" from 2026-01-01 ` + again
  expect "{judged(separate, stated + "3000")}".contains("but is within V (")
}

test "a variance relaxes only the provisions that it names" {
  close = uses_variance.replace("20", "19")
  expect cited(variance, close) == ["tall §1 within_variance", "front §2 violated"]
  expect cited(variance, uses_variance.replace("no", "yes"))[0] == "tall §3 violated"
  expect judged(
    variance.replace("provided", `relaxes "§2" to setback >= 19 provided`),
    close,
  ).verdict == :compliant
}

test "the largest numbers and the farthest dates are judged exactly" {
  rules = """
    districts R1 grandfathering "§9" parcel lot: number building area: number
    district R1 from 0000-01-01 rule "§1" sets share: area <= 1000000000000% of lot
    district R1 from 2000-01-01 rule "§2" sets share: area <= 0.01% of lot repealed 9999-12-31
    """
  largest = "lot = 1000000000000 proposed.area = 100000000"
  expect judged(rules, largest).verdict == :compliant
  expect judged(rules, largest + ".01").verdict == :noncompliant

  blank = read_proposal(read_rules(rules), `parcel "7" as of 9999-12-30`)
  expect evaluate(blank).missing_facts == ["built", "lot", "existing.area", "proposed.area"]
}

const allowances = """
  districts R1 grandfathering "§9"
  building height: number
  building use: one of house, shop since use_began
  district R1 from 1960-01-01
    rule "§1" sets tall: height <= 35
    rule "§1(a)" sets tall: height <= 50 when built < 1950-01-01
    rule "§2" sets uses: use is house
    rule "§2(a)" sets uses: waived when use_began < 1950-01-01
  """

test "a new building gets no allowance for being old, on a vacant lot or after a teardown" {
  dates = each("built = 1920-01-01 use_began = 1920-01-01", "")
  stated = "proposed.height = 45 proposed.use = shop {dates}"
  expect cited(allowances, stated) == ["tall §1 violated", "uses §2 violated"]
}

test "a caller can't describe a building that it has ruled out" {
  var case = read_proposal(read_rules(allowances), `parcel "7" as of 2027-01-06`)
  case.rule_out_existing_building()
  (name, value) = each(("proposed.height", "unchanged"), ("existing.height", "30"))
  expect case.state(name, value) fails Mistake {
    message: "this contradicts `no existing building`",
    ..,
  }
}

table Step       | fact: Str         | value: Str {
  old_building   | "built"           | "1920-01-01"
  undated        | "built"           | "unknown"
  old_use        | "use_began"       | "1900-01-01 to 1960-01-01"
  was_tall       | "existing.height" | "45"
  was_a_shop     | "existing.use"    | "shop"
  same_height    | "proposed.height" | "unchanged"
  same_use       | "proposed.use"    | "unchanged"
  will_be_tall   | "proposed.height" | "30 to 45"
  will_be_a_shop | "proposed.use"    | "shop"
}

// Rules out the existing building between two runs of steps. Some of the later ones are refused.
fn torn_down(before: [Step], after: [Step]) -> Report {
  var case = read_proposal(read_rules(allowances), `parcel "7" as of 2027-01-06`)
  for step in before { case.state(step.fact, step.value) }
  case.rule_out_existing_building()
  for step in after {
    case.state(step.fact, step.value) catch e { expect e.message.contains("contradicts") }
  }

  evaluate(case)
}

fn without_dates(steps: [Step]) -> List<Step> { steps.filter(step => step.fact.has('.')) }

test "a building that's gone is never asked about, and its age doesn't count" (
  before: List<Step>,
  after: List<Step>,
) {
  report = torn_down(before, after)
  missing = report.missing_facts + report.findings.flat_map(finding => finding.missing_facts)
  expect missing.all(name => name.starts_with("proposed."))
  expect report == torn_down(without_dates(before), without_dates(after))
}

test "what was unchanged keeps its value when the building is torn down" {
  expect torn_down([:was_tall, :same_height], []).findings[0].verdict == :noncompliant
}

test "a vacant lot keeps its own date, even if the building's facts share it" {
  rules = """
    districts R1 grandfathering "§9"
    parcel lot: number since platted
    building setback: number {each("", "since platted")}
    district R1 from 1960-01-01
      rule "§1" sets lot_size: lot >= 5000
      rule "§1(a)" sets lot_size: waived when platted < 1960-01-01
    """
  expect judged(rules, "lot = 4000").missing_facts == ["platted"]
  expect judged(rules, "lot = 4000 platted = 1950-01-01").verdict == :compliant
}

test "`state_former` can't be made to ignore its date" {
  rules = """
    districts R1, C1 grandfathering "§9" building height: number
    district R1 from 1960-01-01 rule "§1" sets tall: height <= 35
    """
  stated = "district = R1 built = 1970-01-01 existing.height = 45 proposed.height = unchanged"
  var case = read_proposal(read_rules(rules), "parcel \"7\" as of 2027-01-06 {stated}")
  report = evaluate(case)
  date = time.Date.of(1995, 1, 1) else panic("a date")
  expect case.state_former("district", "C1 before 1965-01-01 #", before: date) fails Mistake { .. }
  expect evaluate(case) == report and report.verdict == :noncompliant

  case.state_former("district", "C1", before: date)
  expect evaluate(case).verdict == :compliant
}
