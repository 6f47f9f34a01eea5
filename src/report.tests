import ./zoning

const town = """
  districts R1
  grandfathering "§9"
  parcel corner: yes or no
  building height: number
  building sprinklers: yes or no
  district R1 from 1960-01-01
    rule "§1" sets tall: height <= 35
    rule "§1(a)" sets tall: waived when corner is yes
  variance "V-1" for parcel "granted" from 2020-01-01
    relaxes "§1" to height <= 42 provided sprinklers is yes
  """

// A building that's 40 feet tall and older than the rules, with some facts changed.
fn judged(parcel: Str, changes: [(Str, Str)]) -> Report {
  var case = zoning.read_proposal(
    zoning.read_rules(town),
    "parcel \"{parcel}\" as of 2027-01-06 corner = no built = 1950-01-01 existing.height = 40 "
      + "proposed.height = 40 proposed.sprinklers = yes",
  )
  for (name, value) in changes { case.state(name, value) }
  evaluate(case)
}

fn report_on(basis: Basis) -> Report {
  match basis {
    :met => judged("7", [("proposed.height", "35")])
    :waived => judged("7", [("corner", "yes")])
    :within_variance => judged("granted", [])
    :grandfathered => judged("7", [])
    :beyond_variance => judged("granted", [("proposed.height", "43")])
    :beyond_grandfathering => judged("7", [("proposed.height", "41")])
    :violated => judged("7", [("built", "1960-01-01")])
    :variance_conditions_unmet =>
      judged("granted", [("built", "1960-01-01"), ("proposed.sprinklers", "no")])
  }
}

const rule = "§1 (district R1: height <= 35)"
const grant = "V-1 (variance: height <= 42 provided sprinklers is yes)"
const clause = "§9 (grandfathering: what was lawful may continue, but not grow worse)"

fn expected(basis: Basis) -> (Verdict, Text) {
  match basis {
    :met => (:compliant, "meets {rule}")
    :waived => (:compliant, "is exempt under §1(a) (district R1: waived when corner is yes)")
    :within_variance => (:compliant, "departs from {rule},\n    but is within {grant}")
    :grandfathered => (:compliant, "departs from {rule},\n    but is protected by {clause}")
    :beyond_variance => (:noncompliant, "violates {rule},\n    and goes beyond {grant}")
    :beyond_grandfathering => (:noncompliant, "violates {rule},\n    and goes beyond {clause}")
    :violated => (:noncompliant, "violates {rule}")
    :variance_conditions_unmet =>
      (:noncompliant, "violates {rule},\n    and misses the conditions of {grant}")
  }
}

test "each reason has its own words, under the verdict that it leads to" {
  basis = each(Basis.all)
  report = report_on(basis)
  (verdict, words) = expected(basis)
  expect report.findings[0].rulings.map(ruling => ruling.basis) == [basis]
  expect "{report}" == """
    Parcel {report.parcel}, as of 2027-01-06: {verdict.name}

    tall: {verdict.name}
      {words}

    """
}

test "the JSON has every field of a report, and reads back as it" {
  expect json.encode(report_on(:beyond_variance))
    == `{"parcel":"granted","as_of":"2027-01-06","verdict":"noncompliant","missing_facts":[],`
      + `"conflict":[],"findings":[{"requirement":"tall","verdict":"noncompliant",`
      + `"missing_facts":[],"rulings":[{`
      + `"provision":{"citation":"§1","source":"district R1","wording":"height <= 35"},`
      + `"basis":"beyond_variance","exception":{"citation":"V-1","source":"variance",`
      + `"wording":"height <= 42 provided sprinklers is yes"}}],"may_not_apply":false}]}`

  report = report_on(each(Basis.all))
  expect json.decode<Report>(json.encode(report)) == report
}
