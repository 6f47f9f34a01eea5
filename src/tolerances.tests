import ./asking { finding, judged }
import ./zoning

const declarations = """
  districts R1 grandfathering "§9"
  parcel lot_area: number since lot_created
  building height: number
  building side_setback: number
  building units: count since converted

  """

const three_tolerances = """
  tolerance "§8" forgives height by 0.25
  tolerance "§8" forgives side_setback by 0.1
  tolerance "§8(a)" forgives lot_area by 10

  """

const three_limits = """
  district R1 from 1990-01-01
    rule "§1" sets max_height: height <= 35
    rule "§2" sets side_yard: side_setback >= 1 per 3 height
    rule "§3" sets lot_size: lot_area >= 5000

  """

const town = declarations + three_tolerances + three_limits

const old_house = """
  lot_area = 5000 lot_created = 1920-01-01
  proposed.height = 35.08 proposed.side_setback = 12

  """

const new_house = old_house + "no existing building"

test "a miss of the tolerance or less is forgiven, on either side" {
  expect judged(town, new_house).verdict == :compliant
  expect finding("side_yard", town, new_house) == "§2=11.7 met"
  expect finding("max_height", town, new_house, "proposed.height = 35") == "§1 met"
  expect finding("max_height", town, new_house, each("", "proposed.height = 35.25"))
    == "§1 within_tolerance by §8"
  expect finding("max_height", town, new_house, "proposed.height = 35.26") == "§1 violated"
  expect finding("lot_size", town, new_house, "lot_area = 4990") == "§3 within_tolerance by §8(a)"
  expect finding("lot_size", town, new_house, "lot_area = 4989.99") == "§3 violated"
}

test "a miss under a rate is measured unrounded, and the figure stays" {
  yard = "proposed.height = 35, proposed.side_setback = "
  expect finding("side_yard", town, new_house, yard + "11.57") == "§2=11.67 within_tolerance by §8"
  expect finding("side_yard", town, new_house, yard + "11.56") == "§2=11.67 violated"

  most = """
    {declarations} {three_tolerances}
    district R1 from 1990-01-01
      rule "§2" sets side_yard: side_setback <= 1 per 3 height
    """
  expect finding("side_yard", most, new_house, yard + "11.76") == "§2=11.66 within_tolerance by §8"
  expect finding("side_yard", most, new_house, yard + "11.77") == "§2=11.66 violated"
}

test "a tolerance on a rate's base forgives nothing" {
  rules = declarations + `tolerance "§8" forgives height by 0.25 ` + three_limits
  yard = "proposed.height = 35, proposed.side_setback = 11.66"
  expect finding("side_yard", rules, new_house, yard) == "§2=11.67 violated"
}

test "a condition reads the exact value" {
  rules = town + `rule "§2(a)" sets side_yard: side_setback >= 20 when height > 35`
  expect finding("side_yard", rules, new_house) == "§2(a) violated"
  expect finding("max_height", rules, new_house) == "§1 within_tolerance by §8"
}

test "a range is undetermined only if it reaches past the tolerance" {
  expect judged(town, new_house, "proposed.height = 34 to 35.25").verdict == :compliant
  expect finding("max_height", town, new_house, "proposed.height = 34 to 35.25")
    == "§1 met, §1 within_tolerance by §8"
  expect judged(town, new_house, "proposed.height = 34 to 35.26").missing_facts
    == ["proposed.height"]
  expect finding("side_yard", town, new_house, "proposed.height = 0 to 36.3")
    == "§2 met, §2 within_tolerance by §8"
  expect finding("side_yard", town, new_house, "proposed.height = 0 to 36.31")
    == "missing proposed.height: §2 met, §2 within_tolerance by §8, §2 violated"
}

test "grandfathering is cited before a tolerance" {
  tall = old_house + "existing.height = 35.08 built = "
  expect finding("max_height", town, tall + "1950-01-01") == "§1 grandfathered by §9"
  expect finding("max_height", town, tall + "2000-01-01") == "§1 within_tolerance by §8"
  expect finding("max_height", town, tall + "unknown")
    == "§1 grandfathered by §9, §1 within_tolerance by §8"
}

test "an old building may grow as far as a new one could, but gets nothing on top of its rights" {
  older = old_house + "built = 1950-01-01"
  expect finding("max_height", town, older, "existing.height = 35.08, proposed.height = 35.25")
    == "§1 within_tolerance by §8"
  expect finding("max_height", town, older, "existing.height = 40, proposed.height = 40.01")
    == "§1 beyond_grandfathering by §9"
}

test "a variance is cited before a tolerance, and isn't stretched by it" {
  relaxed = town + `variance "V" for parcel "7" from 2026-01-01 relaxes "§1" to height <= `
  expect finding("max_height", relaxed + "40", new_house, each("", "proposed.height = 40"))
    == "§1 within_variance by V"
  expect finding("max_height", relaxed + "40", new_house, "proposed.height = 40.01")
    == "§1 beyond_variance by V"
  expect finding("max_height", relaxed + each("35.05", "40 provided lot_area > 5000"), new_house)
    == "§1 within_tolerance by §8"
}

test "a tolerance made nothing lawful in the past" {
  rules = town + `district R1 from 2010-01-01 rule "§5" sets max_height: height <= 30`
  expect finding("max_height", rules, old_house + "built = 2000-01-01 existing.height = 35.08")
    == "§5 violated"
}

test "a tolerance may come after the rules, and is quoted as it's written" {
  rules = declarations + three_limits + "tolerance \"§8\" forgives height  # in feet\n by 0.50"
  expect judged(rules, new_house).findings[0].rulings[0].exception
    == zoning.Authority { citation: "§8", source: "tolerance", wording: "height by 0.50" }
}

test "the smallest and the largest tolerances are exact" {
  smallest = declarations + `tolerance "§8" forgives height by 0 ` + three_limits
  expect finding("max_height", smallest, new_house, "proposed.height = 35.01") == "§1 violated"

  // The limit is just over a trillion and a hundredth.
  largest = """
    {declarations}
    tolerance "§8" forgives height by 0.25
    tolerance "§8" forgives side_setback by 1000000000000
    district R1 from 1990-01-01
      rule "§2" sets side_yard: side_setback >= 1000000000000 per 999999999999.99 height
    """
  yard = "proposed.height = 1000000000000, proposed.side_setback = "
  expect finding("side_yard", largest, new_house, yard + "0.02")
    == "§2=1000000000000.02 within_tolerance by §8"
  expect finding("side_yard", largest, new_house, yard + "0.01") == "§2=1000000000000.02 violated"
}

fn refusal(more: Str) -> Text {
  _ = zoning.read_rules("{town} building width: number parcel corner: yes or no {more}") catch e {
    return e.message
  }

  "accepted"
}

test "a tolerance is for a declared number that has none yet" {
  lead = `tolerance "§8" forgives`
  expect refusal("{lead} width by 1") == "accepted"
  expect refusal("{lead} {each("units", "built", "corner")} by 1")
    == "a tolerance is for a fact that's a `number`"
  expect refusal("{lead} depth by 1") == "no fact is called `depth`"
  expect refusal("{lead} height by 1") == "`height` already has a tolerance"
  expect refusal("{lead} width by {each("-1", "0.125", "1000000000000.01", "height")}")
    .starts_with("this must be a number from 0")
}

test "tolerances share a citation only with each other" {
  clash = each(
    `tolerance "§1" forgives width by 1`,
    `tolerance "§9" forgives width by 1`,
    `district R1 from 2000-01-01 rule "§8" sets wide: width <= 1`,
    `variance "§8" for parcel "7" from 2026-01-01 relaxes "§1" to height <= 40`,
  )
  expect refusal(clash).ends_with("is already the citation of something else")
}
