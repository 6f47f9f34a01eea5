// A use that's only proposed never counts as an old one.
import ./asking { finding }

const declarations = """
  districts R1 grandfathering "§9"
  building floor_area: number since enlarged
  building use: one of house, church, shop since use_began sized by floor_area

  """

const shop_ban = """
  district R1 from 1960-01-01
    rule "§1" sets permitted_use: use is house, church

  """

const old_uses_exempt = `rule "§1(a)" sets permitted_use: waived when use_began < 1950-01-01`

// A house of 1940. A test adds what its use will be.
const house_becomes = """
  built = 1940-01-01 use_began = 1940-01-01 enlarged = 1940-01-01
  existing.floor_area = 2000 proposed.floor_area = unchanged
  existing.use = house proposed.use =

  """

test "a proposed new use doesn't take the old use's date" {
  rules = declarations + shop_ban + old_uses_exempt
  expect finding("permitted_use", rules, house_becomes + "shop") == "§1 violated"
  expect finding("permitted_use", rules, house_becomes + each("house", "unchanged"))
    == "§1(a) waived"
  expect finding("permitted_use", rules, house_becomes + "church") == "§1 met"
  expect finding("permitted_use", rules, house_becomes + "unknown")
    == "missing proposed.use: §1(a) waived, §1 met, §1 violated"
}

test "the old use's date isn't asked for when the use changes" {
  rules = declarations + shop_ban + old_uses_exempt
  unstated = "use_began = unknown, proposed.floor_area = unknown"
  expect finding("permitted_use", rules, house_becomes + "shop", unstated) == "§1 violated"
}

test "a date starts again if any building fact that shares it changes" {
  shared = """
    districts R1 grandfathering "§9"
    building floor_area: number since use_began
    building use: one of house, church, shop since use_began sized by floor_area
    {shop_ban} {old_uses_exempt}
    """
  shop = """
    built = 1940-01-01 use_began = 1940-01-01
    existing.use = shop proposed.use = shop existing.floor_area = 2000
    """
  expect finding("permitted_use", shared, shop, "proposed.floor_area = 2000") == "§1(a) waived"
  expect finding("permitted_use", shared, shop, "proposed.floor_area = " + each("1999", "2001"))
    == "§1 violated"

  separate = declarations + shop_ban + old_uses_exempt
  expect finding("permitted_use", separate, house_becomes + "house", "proposed.floor_area = 2001")
    == "§1(a) waived"
}

test "a date that a parcel fact shares never starts again" {
  rules = declarations + "parcel lot: number since use_began " + shop_ban + old_uses_exempt
  expect finding("permitted_use", rules, house_becomes + "shop") == "§1(a) waived"
}

test "`built` never starts again" {
  rules = """
    districts R1 grandfathering "§9"
    building floor_area: number since enlarged
    building use: one of house, church, shop since built sized by floor_area
    {shop_ban}
      rule "§1(a)" sets permitted_use: waived when built < 1950-01-01
    """
  house = "built = 1940-01-01 enlarged = 1940-01-01 existing.use = house existing.floor_area = 2000"
  expect finding("permitted_use", rules, house, "proposed.use = shop") == "§1(a) waived"
}

test "a variance judges a proposed use as new" {
  granted = declarations
    + shop_ban
    + `variance "V" for parcel "7" from 1970-01-01 relaxes "§1" to use is shop provided `
  expect finding("permitted_use", granted + "use_began < 2027-01-06", house_becomes + "shop")
    == "§1 variance_conditions_unmet by V"
  expect finding("permitted_use", granted + "use_began >= 2027-01-06", house_becomes + "shop")
    == "§1 within_variance by V"
}

test "a limit on a date judges a proposed use as new, and so as worse than an old one" {
  began_by = declarations + `district R1 from 1960-01-01 rule "§1" sets old_uses: use_began <= `
  (kept, broken) = (began_by + "1950-01-01", began_by + "1930-01-01")
  expect finding("old_uses", kept, house_becomes + "unchanged") == "§1 met"
  expect finding("old_uses", kept, house_becomes + "shop") == "§1 violated"
  expect finding("old_uses", broken, house_becomes + "unchanged") == "§1 grandfathered by §9"
  expect finding("old_uses", broken, house_becomes + "shop") == "§1 beyond_grandfathering by §9"
}

test "grandfathering counts from the existing use's date, even if the use changes" {
  rules = """
    {declarations}
    building height: number
    {shop_ban}
      rule "§2" sets max_height: height <= 35
      rule "§2(a)" sets max_height: height <= 50 when use is church
    district R1 from 1990-01-01
      rule "§3" sets max_height: height <= 30
    """
  church = """
    built = 1970-01-01 use_began = 1970-01-01 enlarged = 1970-01-01
    existing.height = 45 proposed.height = unchanged
    existing.floor_area = 2000 proposed.floor_area = unchanged
    existing.use = church proposed.use = house
    """
  expect finding("max_height", rules, church) == "§3 grandfathered by §9"
}
