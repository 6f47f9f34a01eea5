// What a building's rights mean for missing facts, and for a change of use. Each module that
// grandfathering.stet lists has the tests of its own part.
import ./asking { finding }

const town = """
  districts R1 grandfathering "§9"
  building use: one of house, shop, bar
  building height: number
  district R1 from 1960-01-01
    rule "§1" sets max_height: height <= 45
    rule "§2" sets permitted_use: use is house
  district R1 from 1990-01-01
    rule "§3" sets max_height: height <= 35

  """

test "an unknown construction date matters only if the building's fate hangs on it" {
  tall = "built = unknown existing.height = 40 proposed.height = "
  expect finding("max_height", town, tall + "35") == "§3 met"
  expect finding("max_height", town, tall + "40")
    == "missing built: §3 grandfathered by §9, §3 violated"
  expect finding("max_height", town, tall + "41") == "§3 beyond_grandfathering by §9, §3 violated"
  expect finding("max_height", town, tall + "40", "built = 1900-01-01 to 1989-12-31")
    == "§3 grandfathered by §9"
}

test "a height that's unknown but unchanged is fine if the building is older than every rule" {
  expect finding("max_height", town, "built = 1950-01-01 proposed.height = unchanged")
    == "§3 met, §3 grandfathered by §9"
  expect finding("max_height", town, "built = 1970-01-01 proposed.height = unchanged")
    == "missing existing.height: §3 met, §3 grandfathered by §9, §3 violated"
}

test "a change of use can't bring a building under a stricter limit" {
  converts = """
    built = 1970-01-01 existing.height = 40 proposed.height = 40
    existing.use = house proposed.use = shop
    """
  shops = town + `rule "§3(a)" sets max_height: `
  expect finding("max_height", shops + "height <= 30 when use is shop", converts)
    == "§3(a) violated"
  expect finding("max_height", shops + "height <= 38 when use is shop", converts)
    == "§3(a) grandfathered by §9"
}

// A town that allows more height by an exception, whose line ends with this text.
fn taller_when(rest: Str) -> Text {
  """
    districts R1 grandfathering "§9"
    building units: count
    building height: number
    building use: one of house, church since use_began
    district R1 from 1960-01-01
      rule "§1" sets max_height: height <= 35
      rule "§1(a)" sets max_height: height <= 60 when {rest}
    """
}

const church_to_house = """
  built = 1970-01-01 use_began = 1970-01-01
  existing.use = church proposed.use = house
  existing.height = 50 proposed.height = unchanged
  """

test "a church that's only too tall, since its exception was repealed, may become a house" {
  rules = taller_when("use is church repealed 2000-01-01")
  expect finding("max_height", rules, church_to_house) == "§1 grandfathered by §9"
  expect finding("max_height", rules, church_to_house, "proposed.height = 51")
    == "§1 beyond_grandfathering by §9"
}

test "a change of use keeps only the rights that the existing building earned" {
  expect finding("max_height", taller_when("use is church"), church_to_house) == "§1 violated"

  rules = taller_when("use is church repealed 2000-01-01")
  unearned = each("use_began = 2000-01-01", "existing.use = house, proposed.use = church")
  expect finding("max_height", rules, church_to_house, unearned) == "§1 violated"
}

test "a block that was allowed its height for its many dwellings may drop some of them" {
  rules = taller_when("units >= 10 repealed 2000-01-01")
  shrinks = "proposed.height = 40, existing.units = 10, proposed.units = 8"
  expect finding("max_height", rules, church_to_house, shrinks) == "§1 grandfathered by §9"
}
