// Which days earn rights. lawfulness.tests and triggers.tests have two more parts of that rule.
import ./asking { finding, judged, outline }
import ./zoning

// The feature has to have been there

test "a use is as old as its own date, and not as old as its building" {
  rules = """
    districts R1 grandfathering "§9"
    building floor_area: number
    building use: one of house, shop since opened sized by floor_area
    district R1 from 1960-01-01
      rule "§1" sets permitted_use: use is house
    """
  shop = """
    built = 1920-01-01
    existing.use = shop proposed.use = unchanged
    existing.floor_area = 800 proposed.floor_area = 800
    """
  expect finding("permitted_use", rules, shop, "opened = 1950-01-01") == "§1 grandfathered by §9"
  expect finding("permitted_use", rules, shop, "opened = 2010-01-01") == "§1 violated"
  expect finding("permitted_use", rules, shop, "opened = unknown")
    == "missing opened: §1 grandfathered by §9, §1 violated"
}

const least_lot = """
  districts R1 grandfathering "§9"
  parcel lot_area: number since lot_created
  building units: count
  district R1 from 1990-01-01
    rule "§1" sets lot_size: lot_area >=

  """

const old_lot = "lot_area = 4000 lot_created = 1920-01-01 "

test "a small old lot is protected only if its building is older than the rule" {
  rules = least_lot + "5000"
  expect finding("lot_size", rules, old_lot) == "missing built: §1 grandfathered by §9, §1 violated"
  expect finding("lot_size", rules, old_lot + "built = 1989-12-31") == "§1 grandfathered by §9"
  expect finding("lot_size", rules, old_lot + each("built = 1990-01-01", "no existing building"))
    == "§1 violated"
  expect finding("lot_size", rules, old_lot, "lot_area = 5000") == "§1 met"
}

test "an old lot lends no rights to a new building that brought it under a rule" {
  rules = least_lot + "12000 when units >= 3"
  flats = old_lot + "existing.units = 4 proposed.units = unchanged built = "
  expect finding("lot_size", rules, flats + "2000-01-01") == "§1 violated"
  expect finding("lot_size", rules, flats + "1950-01-01") == "§1 grandfathered by §9"
}

// The building has to have been free of its provision

const heights = """
  districts R1 overlays highest first: view grandfathering "§9"
  building height: number
  district R1 from 1960-01-01
    rule "§1" sets max_height: height <= 45
  district R1 from 1990-01-01
    rule "§2" sets max_height: height <= 35

  """

test "what was built under a rule that has since been repealed is protected" {
  rules = heights
    + `overlay view from 2000-01-01 rule "§3" replaces max_height: waived repealed 2010-01-01`
  tower = "built = 2005-01-01 existing.height = 90 proposed.height = 90 "
  expect finding("max_height", rules, tower + "view = yes") == "§2 grandfathered by §9"
  expect finding("max_height", rules, tower + "view = no") == "§2 violated"
}

test "what was lawful before the parcel joined an overlay is protected" {
  rules = heights + `overlay view from 1960-01-01 rule "§3" adds skyline: height <= 30`
  house = "built = 1995-01-01 existing.height = 34 proposed.height = 34 view = yes "
  expect finding("skyline", rules, house) == "§3 violated"
  expect finding("skyline", rules, house + "view was no before 1995-01-02")
    == "§3 grandfathered by §9"
  expect finding("skyline", rules, house + "view was no before 1995-01-01") == "§3 violated"

  // It left the overlay in 1992 and came back in 2000, however those are listed.
  twice = each(
    "view was yes before 1992-01-01 view was no before 2000-01-01",
    "view was no before 2000-01-01 view was yes before 1992-01-01",
  )
  expect finding("skyline", rules, house + twice) == "§3 grandfathered by §9"
}

test "a parcel that was rezoned and joined an overlay on one day has rights from both" {
  rules = """
    districts R1, C1 overlays highest first: view grandfathering "§9"
    building height: number
    building use: one of house, shop
    district R1 from 1960-01-01 rule "§1" sets uses: use is house
    overlay view from 1960-01-01 rule "§2" adds skyline: height <= 30
    """
  shop = """
    view = yes district was C1 before 2000-01-01 view was no before 2000-01-01
    existing.height = 40 proposed.height = unchanged existing.use = shop proposed.use = unchanged
    """
  expect outline(judged(rules, shop, "built = 1999-12-31"))
    == ["compliant", "uses: §1 grandfathered by §9", "skyline: §2 grandfathered by §9"]
  expect outline(judged(rules, shop, "built = 2000-01-01"))
    == ["noncompliant", "uses: §1 violated", "skyline: §2 violated"]
}

fn repealed_on(day: Str) -> Text {
  """
    districts R1 grandfathering "§9"
    building height: number
    building use: one of house, church since use_began
    district R1 from 1960-01-01
      rule "§1" sets max_height: height <= 35 repealed {day}
      rule "§1(a)" sets max_height: height <= 50 when use is church
    district R1 from 1990-01-01
      rule "§3" sets max_height: height <= 30
    """
}

test "a slip of one day is refused, and a longer gap in the law earns rights" {
  house = """
    built = 1970-01-01 use_began = 1970-01-01
    existing.use = house proposed.use = unchanged
    existing.height = 45 proposed.height = unchanged
    """
  expect finding("max_height", repealed_on("1990-01-01"), house) == "§3 violated"
  expect finding("max_height", repealed_on("1989-12-30"), house) == "§3 grandfathered by §9"
  expect judged(repealed_on("1989-12-31"), house) fails zoning.Mistake {
    message: `"§1" is repealed one day before "§3" takes effect, and a rule isn't in force on the day that it's repealed`,
    ..,
  }
}

// The day has to count for the existing building's provision too

test "an unlawful bar gains no rights by coming under a second rule" {
  rules = """
    districts R1 grandfathering "§9"
    building height: number
    building sprinklers: yes or no
    building use: one of house, bar since use_began
    district R1 from 1990-01-01
      rule "§1" sets fire_safety: sprinklers is yes when use is bar
      rule "§2" sets fire_safety: sprinklers is yes when height > 35

    """
  adds_a_floor = """
    built = 1940-01-01
    existing.use = bar proposed.use = unchanged
    existing.sprinklers = no proposed.sprinklers = unchanged
    existing.height = 30 proposed.height = 40
    """
  grant = `variance "V" for parcel "7" from 2020-01-01 relaxes "§1" to sprinklers is no`
  expect finding("fire_safety", rules + each("", grant), adds_a_floor, "use_began = 2020-01-01")
    == "§2 violated"
  expect finding("fire_safety", rules, adds_a_floor)
    == "missing use_began: §2 grandfathered by §9, §2 violated"
  expect finding("fire_safety", rules, adds_a_floor, "use_began = 1989-12-31")
    == "§2 grandfathered by §9"
}

test "nor does a building that a split lot or a `was` line puts in breach" {
  rules = """
    districts R1 grandfathering "§9"
    parcel lot_area: number since lot_created
    parcel corner: yes or no
    building height: number
    building setback: number
    district R1 from 1990-01-01
      rule "§1" sets yard: setback >= 20 when lot_area < 4000 or corner is yes
      rule "§2" sets yard: setback >= 15 when height > 35
    """
  adds_a_floor = """
    built = 1940-01-01 lot_area = 3000 lot_created = 1920-01-01 corner = yes
    existing.setback = 10 proposed.setback = unchanged
    existing.height = 30 proposed.height = 40

    """
  expect finding("yard", rules, adds_a_floor) == "§2 grandfathered by §9"
  expect finding("yard", rules, adds_a_floor, "lot_created = 2020-01-01") == "§2 violated"
  expect finding("yard", rules, adds_a_floor + "corner was no before 2020-01-01") == "§2 violated"
}
