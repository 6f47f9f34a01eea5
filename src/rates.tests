// Limits that grow with the building, from the rule book to the report.
import ./asking { finding, judged }
import ./zoning

const declarations = """
  districts R1 grandfathering "§9"
  parcel lot_area: number since lot_created
  building units: count since converted
  building parking: count
  building height: number
  building side_setback: number

  """

const three_rates = """
  district R1 from 1990-01-01
    rule "§1" sets parking: parking >= 1.5 per units
    rule "§2" sets density: lot_area >= 3000 per units
    rule "§3" sets side_yard: side_setback >= 50% of height

  """

const town = declarations + three_rates

// The same facts, under just one rule.
fn town_with(rule: Str) -> Text {
  declarations + "district R1 from 1990-01-01\n  rule \"§1\" sets {rule}"
}

// It adds a dwelling to a building that's short by 2 spaces and by 5 feet.
const addition = """
  built = 1950-01-01 converted = 1950-01-01 lot_created = 1920-01-01
  lot_area = 9000
  existing.units = 2 proposed.units = 3
  existing.parking = 1 proposed.parking = 5
  existing.height = 30 proposed.height = unchanged
  existing.side_setback = 10 proposed.side_setback = unchanged
  """

test "each rate is worked out for the proposed building" {
  report = judged(town, addition)
  expect report.verdict == :compliant
  expect "{report}".contains("  meets §1 (district R1: parking >= 1.5 per units; here 5)\n")
  expect finding("side_yard", town, addition) == "§3=15 grandfathered by §9"
  expect finding("density", town, addition) == "§2=9000 met"
  expect finding("density", town, addition, "lot_area = 8999.99") == "§2=9000 violated"

  inverse = town_with("density: units <= 1 per 3000 lot_area")
  expect finding("density", inverse, addition) == "§1=3 met"
  expect finding("density", inverse, addition, "lot_area = 8999.99") == "§1=2 violated"
}

test "an old building only has to provide for what it adds" {
  expect finding("parking", town, addition, "proposed.parking = 3") == "§1=5 grandfathered by §9"
  expect finding("parking", town, addition, "proposed.parking = 2")
    == "§1=5 beyond_grandfathering by §9"
  expect finding("parking", town, addition, "proposed.units = 4, proposed.parking = 4")
    == "§1=6 grandfathered by §9"
  expect finding("parking", town, addition, "proposed.units = 1, proposed.parking = 0")
    == "§1=2 grandfathered by §9"
  expect finding("parking", town, addition, "existing.parking = 3, proposed.parking = 4")
    == "§1=5 violated"

  taller = "proposed.side_setback = 12, proposed.height = "
  expect finding("side_yard", town, addition, taller + "34") == "§3=17 grandfathered by §9"
  expect finding("side_yard", town, addition, taller + "34.01")
    == "§3=17.01 beyond_grandfathering by §9"
}

test "a shortfall can't grow through its base alone, or hide in the rounding" {
  expect finding("parking", town, addition, "proposed.parking = unchanged")
    == "§1=5 beyond_grandfathering by §9"
  expect finding("density", town, addition, "lot_area = 5000")
    == "§2=9000 beyond_grandfathering by §9"

  // It goes from 3.5 spaces to 4.
  by_a_half = "existing.units = 3, proposed.units = 4, proposed.parking = 2"
  expect finding("parking", town, addition, by_a_half) == "§1=6 beyond_grandfathering by §9"
}

test "a maximum has a shortfall too" {
  rules = town_with("side_yard: height <= 2 per side_setback")
  wider = "proposed.side_setback = 12, proposed.height = "
  expect finding("side_yard", rules, addition, wider + "34") == "§1=24 grandfathered by §9"
  expect finding("side_yard", rules, addition, wider + "34.01")
    == "§1=24 beyond_grandfathering by §9"
}

test "`sized by` still applies" {
  rules = """
    districts R1 grandfathering "§9"
    parcel lot_area: number since lot_created
    building units: count since converted
    building parking: count sized by units
    building height: number
    building side_setback: number
    {three_rates}
    """
  expect finding("parking", rules, addition, "proposed.parking = 3")
    == "§1=5 beyond_grandfathering by §9"
}

test "a base's `since` date counts" {
  short = "proposed.parking = 3, converted = "
  expect finding("parking", town, addition, short + "1989-12-31") == "§1=5 grandfathered by §9"
  expect finding("parking", town, addition, short + "1990-01-01") == "§1=5 violated"
  expect finding("parking", town, addition, short + "unknown")
    == "missing converted: §1=5 grandfathered by §9, §1=5 violated"
}

test "a base about the building that has no `since` counts from `built`" {
  rules = """
    districts R1 grandfathering "§9"
    parcel lot_area: number since lot_created
    building units: count
    building parking: count
    building height: number
    building side_setback: number since fenced
    {three_rates}
    """
  small = "lot_area = 5000 lot_created = 1920-01-01 existing.units = 2 proposed.units = unchanged"
  expect finding("density", rules, small, "built = 1950-01-01") == "§2=6000 grandfathered by §9"
  expect finding("density", rules, small, "built = 2000-01-01") == "§2=6000 violated"

  // The lot would count from `built` anyway, so try a fact about the building that has its own
  // date.
  narrow = """
    existing.side_setback = 10 proposed.side_setback = unchanged fenced = 1920-01-01
    existing.height = 30 proposed.height = unchanged
    """
  expect finding("side_yard", rules, narrow, "built = 1950-01-01") == "§3=15 grandfathered by §9"
  expect finding("side_yard", rules, narrow, "built = 2000-01-01") == "§3=15 violated"
}

test "missing facts leave a rate undetermined only if they could go either way" {
  same = "existing.units = unknown, existing.parking = unknown, proposed.units = unchanged, "
  expect finding("parking", town, addition, same + "proposed.parking = unchanged")
    == "§1 met, §1 grandfathered by §9"
  expect finding("parking", town, addition, "proposed.units = 4, existing.parking = 0 to 2")
    == "§1=6 grandfathered by §9"
  expect finding("parking", town, addition, "proposed.units = 4, existing.parking = 0 to 3")
    == "missing existing.parking: §1=6 grandfathered by §9, §1=6 violated"
}

test "with no facts, all twelve are missing" {
  report = judged(town, "")
  expect report.verdict == :undetermined
  expect report.missing_facts.join(" ")
    == "built lot_area lot_created existing.units proposed.units converted existing.parking "
      + "proposed.parking existing.height proposed.height existing.side_setback proposed.side_setback"
}

test "a variance's rate has its own figure" {
  rules =
    town + `variance "V" for parcel "7" from 2026-01-01 relaxes "§1" to parking >= 1 per units`
  three = "existing.parking = 3, proposed.parking = 3"
  expect finding("parking", rules, addition, three) == "§1=5 within_variance by V=3"
  expect finding("parking", rules, addition, three + ", proposed.units = 4")
    == "§1=6 beyond_variance by V=4"
}

const with_exception = town + `rule "§1(a)" sets parking: `

test "rates rank by their value, however they're written" {
  stricter = with_exception + "parking >= 2 per units when units >= 3"
  expect finding("parking", stricter, addition, "proposed.parking = 3") == "§1(a)=6 violated"

  same = with_exception + "parking >= {each("3 per 2 units", "150% of units")} when units >= 3"
  expect finding("parking", same, addition, "proposed.parking = 3") == "§1(a)=5 grandfathered by §9"
}

test "a condition can have a rate" {
  waived = with_exception + "waived when lot_area "
  expect finding("parking", waived + "<= 3000 per units", addition, "proposed.parking = 3")
    == "§1(a) waived"
  expect finding("parking", waived + "< 3000 per units", addition, "proposed.parking = 3")
    == "§1=5 grandfathered by §9"
}

test "a rate per 0, per itself or per a date is refused" {
  rate = each("1 per 0 units", "1 per parking", "1 per built")
  expect zoning.read_rules(town_with("parking: parking >= {rate}")) fails zoning.Mistake {
    line: 8,
    ..,
  }
}

test "the largest rate is exact" {
  rules = town_with("parking: parking >= 1000000000000 per 0.01 height")
  (tallest, figure) = ("existing.height = 1000000000000", "1" + "0".repeat(26))
  expect finding("parking", rules, addition, tallest) == "§1={figure} grandfathered by §9"
  expect finding("parking", rules, addition, tallest + ", proposed.parking = 0")
    == "§1={figure} beyond_grandfathering by §9"
  expect finding("parking", rules, addition, tallest + ", proposed.height = unknown")
    == "§1 met, §1 grandfathered by §9"
}
