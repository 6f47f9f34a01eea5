// Before a fact's `since` date it isn't known, so it can't show that anything was lawful then.
import ./asking { finding }

const declarations = """
  districts R1 grandfathering "§9"
  building height: number
  building floor_area: number since enlarged
  building use: one of house, church, shop since use_began sized by floor_area

  """

// A town that lowered every height in 1990. Until then it had `general`, and `exception` to that.
fn lowered(general: Str, exception: Str, more_facts: Str = "") -> Text {
  """
    {declarations} {more_facts}
    district R1 from 1960-01-01
      rule "§1" sets max_height: {general}
      rule "§1(a)" sets max_height: {exception}
      rule "§2" sets permitted_use: use is house, church
    district R1 from 1990-01-01
      rule "§3" sets max_height: height <= 30

    """
}

const tall_churches = "height <= 50 when use is church"

// A building of 1970, too tall for a house, that became a church in 2020.
const church = """
  built = 1970-01-01 use_began = 2020-01-01 enlarged = 1970-01-01
  existing.use = church proposed.use = unchanged
  existing.height = 45 proposed.height = unchanged
  existing.floor_area = 2000 proposed.floor_area = unchanged

  """

test "a newer use doesn't make an old violation lawful" {
  rules = lowered(each("height <= 35", "height <= 35 when use is house"), tall_churches)
  expect finding("max_height", rules, church) == "§3 violated"
  expect finding("max_height", rules, church, "use_began = 1990-01-01") == "§3 violated"
  expect finding("max_height", rules, church, "use_began = 1989-12-31") == "§3 grandfathered by §9"
}

test "nor does a newer use's own date" {
  rules = lowered("height <= 35", "height <= 50 when use_began >= 1980-01-01")
  expect finding("max_height", rules, church) == "§3 violated"
  expect finding("max_height", rules, church, "use_began = 1985-01-01") == "§3 grandfathered by §9"
}

test "what was lawful for any use is protected, whenever its use began" {
  rules = lowered("height <= 35", tall_churches)
  lower = "existing.height = 33, use_began = " + each("2020-01-01", "unknown")
  expect finding("max_height", rules, church, lower) == "§3 grandfathered by §9"
  expect finding("max_height", rules, church, "use_began = unknown")
    == "missing use_began: §3 grandfathered by §9, §3 violated"
}

test "a newer use gets nothing from an exception that was repealed before it began" {
  rules = """
    {declarations}
    district R1 from 1960-01-01
      rule "§1" sets max_height: height <= 35
      rule "§1(a)" sets max_height: waived when use is church repealed 1980-01-01
    """
  expect finding("max_height", rules, church) == "§1 violated"
  expect finding("max_height", rules, church, "use_began = 1979-12-31") == "§1 grandfathered by §9"
}

test "a limit that names a newer fact wasn't met, even in a percentage" {
  rules = lowered(
    each("height <= 50% of lot", "lot >= 100", "use is church"),
    "height <= 50 when height < 9",
    more_facts: "parcel lot: number since platted",
  )
  stated = church + "lot = 100 platted = 1990-01-01"
  expect finding("max_height", rules, stated) == "§3 violated"
  expect finding("max_height", rules, stated, "platted = 1989-12-31, use_began = 1989-12-31")
    == "§3 grandfathered by §9"
}

test "a variance whose condition names a newer fact made nothing lawful" {
  granted = lowered("height <= 35", tall_churches)
    + `variance "V" for parcel "7" from 1970-01-01 relaxes "§1" to height <= 50 provided `
  expect finding("max_height", granted + "use is house, church, shop", church) == "§3 violated"
  expect finding("max_height", granted + "floor_area <= 2000", church) == "§3 grandfathered by §9"
}

const tall_corners = "height <= 50 when corner is yes"

test "a fact without `since` never changed" {
  rules = lowered("height <= 35", tall_corners, more_facts: "parcel corner: yes or no")
  expect finding("max_height", rules, church + "corner = yes") == "§3 grandfathered by §9"
}

test "a `was` line says what a fact was before its date" {
  rules =
    lowered("height <= 35", tall_corners, more_facts: "parcel corner: yes or no since platted")
  stated = church + "corner = {each("yes", "no")} platted = 2020-01-01 "
  expect finding("max_height", rules, stated) == "§3 violated"
  expect finding("max_height", rules, stated + "corner was yes before 1970-01-02")
    == "§3 grandfathered by §9"
  expect finding("max_height", rules, stated + "corner was yes before 1970-01-01") == "§3 violated"
  expect finding("max_height", rules, stated + "corner was no before 2020-01-01") == "§3 violated"
}

// A town that limits shops, except large ones until 1980, and then churches too.
fn limits_by_use(church_height: Int) -> Text {
  """
    districts R1 grandfathering "§9"
    building height: number
    building floor_area: number since enlarged
    building use: one of house, church, shop since use_began
    district R1 from 1960-01-01
      rule "§1" sets max_height: height <= 35 when use is shop
      rule "§1(a)" sets max_height: waived when floor_area > 1000 repealed 1980-01-01
    district R1 from 1990-01-01
      rule "§3" sets max_height: height <= {church_height} when use is church

    """
}

test "it makes no difference whether another provision than the building's once controlled" {
  // The church's provision is §3, so a doubt about §1 costs it nothing.
  converts =
    "use_began = 1970-01-01, proposed.use = shop, enlarged = " + each("1970-01-01", "2020-01-01")
  expect finding("max_height", limits_by_use(30), church, converts) == "§1 grandfathered by §9"
}

test "a newer fact doesn't show that the building's provision once didn't control" {
  // A shop's is §1. Its variance made it lawful either way, but only §1(a) earned it rights.
  rules =
    limits_by_use(40) + `variance "V" for parcel "7" from 1970-01-01 relaxes "§1" to height <= 50`
  shop = "use_began = 1970-01-01, existing.use = shop, proposed.use = church, enlarged = "
  expect finding("max_height", rules, church, shop + "1970-01-01") == "§3 grandfathered by §9"
  expect finding("max_height", rules, church, shop + "2020-01-01") == "§3 violated"
}
