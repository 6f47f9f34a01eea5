// Only what was lawful earns rights.
import ./asking { finding }

const town = """
  districts R1 overlays highest first: view grandfathering "§9"
  building use: one of house, shop, bar
  building height: number
  building setback: number
  building sprinklers: yes or no
  district R1 from 1960-01-01
    rule "§1" sets max_height: height <= 45
    rule "§2" sets front_yard: setback >= 20
    rule "§3" sets permitted_use: use is house
  district R1 from 1990-01-01
    rule "§4" sets max_height: height <= 35

  """

fn heights(built: Str, existing: Int, proposed: Int) -> Text {
  "built = {built} existing.height = {existing} proposed.height = {proposed} "
}

test "being old isn't enough: it has to have been lawful" {
  expect finding("max_height", town, heights("1970-01-01", 50, 40)) == "§4 violated"
  expect finding("max_height", town, heights("1959-12-31", 50, 50)) == "§4 grandfathered by §9"
  expect finding("max_height", town, heights("1989-12-31", 40, 40)) == "§4 grandfathered by §9"
  expect finding("max_height", town, heights("1990-01-01", 40, 40)) == "§4 violated"
  expect finding("max_height", town, "built = 1950-01-01 no existing building proposed.height = 40")
    == "§4 violated"
}

test "a feature that broke one rule has no rights against another" {
  rules = town + `overlay view from 2000-01-01 rule "§5" adds skyline: height <= 30`
  expect finding("skyline", rules, heights("1995-01-01", 34, 34) + "view = yes")
    == "§5 grandfathered by §9"
  expect finding("skyline", rules, heights("1995-01-01", 50, 34) + "view = yes") == "§5 violated"
}

test "rights that rest on a variance keep its conditions, and expire with it" {
  grant = `variance "V" for parcel "7" from 1970-01-01`
  terms = `relaxes "§1" to height <= 50 provided sprinklers is yes`
  (lasting, expired) = ("{town} {grant} {terms}", "{town} {grant} expires 2020-01-01 {terms}")
  tall = heights("1971-01-01", 50, 50) + "existing.sprinklers = yes proposed.sprinklers = "
  expect finding("max_height", lasting, tall + "yes") == "§4 grandfathered by §9"
  expect finding("max_height", lasting, tall + "no") == "§4 violated"
  expect finding("max_height", expired, tall + "yes") == "§4 violated"
}

test "a proposal can't revive rights that lapsed with a variance's conditions" {
  rules = """
    districts R1 grandfathering "§9"
    parcel next_door: one of field, houses
    building height: number
    building sprinklers: yes or no
    district R1 from 1960-01-01 rule "§1" sets max_height: height <= 35
    district R1 from 1990-01-01 rule "§2" sets max_height: height <= 30
    variance "V" for parcel "7" from 1970-01-01 relaxes "§1" to height <= 50
      provided next_door is field or sprinklers is yes
    """
  tall = heights("1971-01-01", 50, 50) + "next_door = houses next_door was field before 2000-01-01"
  expect finding("max_height", rules, tall, "existing.sprinklers = yes, proposed.sprinklers = yes")
    == "§2 grandfathered by §9"

  lapsed = "existing.sprinklers = no, proposed.sprinklers = " + each("no", "yes")
  expect finding("max_height", rules, tall, lapsed) == "§2 violated"
}
