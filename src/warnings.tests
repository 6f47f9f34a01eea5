// The answers that README.md warns of. Each is meant, but could surprise a user.
import ./asking { finding, judged, outline }
import ./zoning

const heights = """
  building height: number
  district R1 from 1960-01-01
    rule "§1" sets max_height: height <= 35

  """

const one_district = `districts R1 grandfathering "§9" ` + heights
const new_building = "no existing building proposed.height = "

test "a number is a whole number of hundredths, and takes no commas" {
  expect finding("max_height", one_district, new_building + "35.000") == "§1 met"
  expect finding("max_height", one_district, new_building + "35.010") == "§1 violated"
  expect judged(one_district, new_building + each("35.001", "1,000")) fails zoning.Mistake { .. }
}

test "even an unknown height contradicts `no existing building`" {
  expect judged(
    one_district,
    new_building + "35.000 existing.height = unknown",
  ) fails zoning.Mistake { message: "this contradicts `no existing building`", .. }
}

test "a mistyped year, a district with no rules or a book that's cut short passes everything" {
  tower = new_building + "900"
  report = each(
    judged(one_district, tower, as_of: "1027-01-06"),
    judged(`districts R1, C1 grandfathering "§9" ` + heights, tower, "district = C1"),
    judged(one_district.cut_text("rule").0, tower),
  )
  expect outline(report) == ["compliant"]
  expect "{report}".ends_with("No requirement applies.\n")
}

test "repealing an amendment revives the rule before it, and that rule's variance" {
  amended = one_district + `district R1 from 2025-01-01 rule "§2" sets max_height: height <= 34 `
  grant = `variance "V" for parcel "7" from 2020-01-01 relaxes "§1" to height <= 40`
  expect finding("max_height", amended + grant, new_building + "38") == "§2 violated"
  expect finding("max_height", amended + "repealed 2026-01-01 " + grant, new_building + "38")
    == "§1 within_variance by V"
}

test "`no other overlays` rules out an overlay that has only a `was` line" {
  rules = """
    districts R1 overlays highest first: historic grandfathering "§9"
    {heights}
    overlay historic from 1995-01-01
      rule "§7" replaces max_height: height <= 30
    """
  facts = new_building + "34 historic was no before 2010-01-01 "
  expect finding("max_height", rules, facts) == "missing historic: §7 violated, §1 met"
  expect finding("max_height", rules, facts + "no other overlays") == "§1 met"
}

test "a rezoning that's dated a day early protects an old violation" {
  rules = """
    districts R1, C1 grandfathering "§9"
    building height: number
    district C1 from 1960-01-01
      rule "§5" sets max_height: height <= 35
    district R1 from 1990-01-01
      rule "§1" sets max_height: height <= 35
    """
  facts = "built = 1970-01-01 existing.height = 90 proposed.height = unchanged district was C1 "
  expect finding("max_height", rules, facts + "before 1990-01-01") == "§1 violated"
  expect finding("max_height", rules, facts + "before 1989-12-31") == "§1 grandfathered by §9"
}

test "widening a rule pardons those who broke it" {
  rules = """
    districts R1 grandfathering "§9"
    building sprinklers: yes or no
    building use: one of house, bar since use_began
    district R1 from 1990-01-01
      rule "§1" sets fire_safety: sprinklers is yes when use is bar
    district R1 from 2025-01-01
      rule "§2" sets fire_safety: sprinklers is yes
    """
  facts = """
    built = 1940-01-01 use_began = 2020-01-01
    existing.use = bar proposed.use = unchanged
    existing.sprinklers = no proposed.sprinklers = unchanged
    """
  expect finding("fire_safety", rules, facts) == "§2 grandfathered by §9"
  expect finding("fire_safety", rules, facts, as_of: "2024-12-31") == "§1 violated"
}

test "a grandfathered building can drop what earned its bonus" {
  rules = """
    districts R1 grandfathering "§9"
    building height: number
    building sprinklers: yes or no
    district R1 from 1960-01-01
      rule "§1" sets max_height: height <= 35
      rule "§1(a)" sets max_height: height <= 50 when sprinklers is yes
    district R1 from 1990-01-01
      rule "§2" sets max_height: height <= 30
    """
  facts = """
    built = 1970-01-01 existing.height = 50 proposed.height = unchanged
    existing.sprinklers = yes proposed.sprinklers = no
    """
  expect finding("max_height", rules, facts) == "§2 grandfathered by §9"
  expect finding("max_height", rules, facts, "existing.sprinklers = no") == "§2 violated"
}

test "a grandfathered building isn't held to its old variance's rate" {
  rules = """
    districts R1 grandfathering "§9"
    building units: count
    building parking: count
    district R1 from 1960-01-01
      rule "§1" sets parking: parking >= 2 per units
    district R1 from 2000-01-01
      rule "§2" sets parking: parking >= 3 per units
    variance "V" for parcel "7" from 1970-01-01 relaxes "§1" to parking >= 1.5 per units
    """
  facts = """
    built = 1971-01-01 existing.units = 4 existing.parking = 6
    proposed.units = 2 proposed.parking = 0
    """
  expect finding("parking", rules, facts) == "§2=6 grandfathered by §9"
  expect finding("parking", rules, facts, "proposed.units = 3")
    == "§2=9 beyond_grandfathering by §9"
}

test "a grandfathered building can trade one side of a rate for the other" {
  rules = """
    districts R1 grandfathering "§9"
    building height: number
    building setback: number
    district R1 from 1960-01-01
      rule "§1" sets daylight: height <= 2 per setback
    """
  facts = """
    built = 1950-01-01 existing.height = 50 existing.setback = 10
    proposed.height = 30 proposed.setback = 0
    """
  expect finding("daylight", rules, facts) == "§1=0 grandfathered by §9"
}

test "a tolerance depends on which way round a rate is written" {
  lead = """
    districts R1 grandfathering "§9"
    parcel lot_area: number
    building units: count
    tolerance "§8" forgives lot_area by 10
    district R1 from 1960-01-01
      rule "§1" sets density:
    """
  facts = "no existing building lot_area = 8995 proposed.units = 3"
  expect finding("density", lead + " lot_area >= 3000 per units", facts)
    == "§1=9000 within_tolerance by §8"
  expect finding("density", lead + " units <= 1 per 3000 lot_area", facts) == "§1=2 violated"
}
