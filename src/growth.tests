// What's grandfathered may not grow. rates.tests has the same rule for a shortfall under a rate.
import ./asking { finding }

const town = """
  districts R1 grandfathering "§9"
  building use: one of house, shop, bar
  building height: number
  building setback: number
  district R1 from 1960-01-01
    rule "§1" sets max_height: height <= 45
    rule "§2" sets front_yard: setback >= 20
    rule "§3" sets permitted_use: use is house
  district R1 from 1990-01-01
    rule "§4" sets max_height: height <= 35
  """

test "what was lawful may continue or shrink, but not grow" {
  tall = "built = 1970-01-01 existing.height = 40 proposed.height = "
  expect finding("max_height", town, tall + each("40", "36")) == "§4 grandfathered by §9"
  expect finding("max_height", town, tall + "41") == "§4 beyond_grandfathering by §9"

  close = "built = 1950-01-01 existing.setback = 9 proposed.setback = "
  expect finding("front_yard", town, close + "10") == "§2 grandfathered by §9"
  expect finding("front_yard", town, close + "8") == "§2 beyond_grandfathering by §9"

  shop = "built = 1950-01-01 existing.use = shop proposed.use = "
  expect finding("permitted_use", town, shop + "shop") == "§3 grandfathered by §9"
  expect finding("permitted_use", town, shop + "bar") == "§3 beyond_grandfathering by §9"
}

fn shops_sized_by(sizes: Str) -> Text {
  """
    districts R1 grandfathering "§9"
    building floor_area: number
    building seats: count
    building use: one of house, shop since opened sized by {sizes}
    district R1 from 1960-01-01
      rule "§1" sets permitted_use: use is house
    """
}

const old_shop = """
  built = 1920-01-01 opened = 1950-01-01
  existing.use = shop proposed.use = unchanged
  existing.floor_area = 800 existing.seats = 20
  """

test "a grandfathered use can't expand" {
  rules = shops_sized_by("floor_area")
  expect finding("permitted_use", rules, old_shop, "proposed.floor_area = 799")
    == "§1 grandfathered by §9"
  expect finding("permitted_use", rules, old_shop, "proposed.floor_area = 801")
    == "§1 beyond_grandfathering by §9"
}

test "a use that has several sizes can't grow in any of them" {
  rules = shops_sized_by("floor_area, seats")
  expect finding("permitted_use", rules, old_shop, "proposed.floor_area = 800, proposed.seats = 20")
    == "§1 grandfathered by §9"

  traded = each(
    "proposed.floor_area = 799, proposed.seats = 21",
    "proposed.floor_area = 801, proposed.seats = 19",
  )
  expect finding("permitted_use", rules, old_shop, traded) == "§1 beyond_grandfathering by §9"
}
