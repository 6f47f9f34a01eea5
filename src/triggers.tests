// Which facts add their dates to grandfathering, so that no earlier day earns rights.
import ./asking { finding, judged, outline }

const heading = `districts R1, C1 overlays highest first: view grandfathering "§9" `
const dated_lot = "parcel lot_area: number since lot_created "

const building_facts = """
  building footprint: number
  building parking: count
  building side: number
  building sprinklers: yes or no
  building use: one of house, shop, bar since use_began

  """

const rules_of_1990 = """
  district R1 from 1990-01-01
    rule "§1" sets parking: parking >= 10 when use is bar
    rule "§2" sets coverage: footprint <= 35% of lot_area
    rule "§3" sets fire: sprinklers is yes
    rule "§3(a)" sets fire: waived when use is house
    rule "§4" sets yard: side >= 8
    rule "§4(a)" sets yard: side >= 15 when use is shop

  """

const town = heading + dated_lot + building_facts + rules_of_1990

// A house of 1940 that became a bar in 2020. It breaks all four of the town's requirements.
const bar_building = """
  built = 1940-01-01 use_began = 2020-01-01
  existing.use = bar proposed.use = unchanged
  existing.parking = 2 proposed.parking = unchanged
  existing.footprint = 2000 proposed.footprint = unchanged
  existing.sprinklers = no proposed.sprinklers = unchanged
  existing.side = 3 proposed.side = unchanged

  """

const bar = bar_building + "lot_area = 4000 lot_created = 2020-01-01 "

// A use or a lot that brought a building under a rule

test "an old building lends no rights to a use or a lot that's no older than the rule" {
  day = each("2020-01-01", "1990-01-01", "2027-01-06", "1990-01-01 to 2020-01-01")
  expect outline(judged(town, bar, "use_began = {day}, lot_created = {day}")) == [
    "noncompliant",
    "parking: §1 violated",
    "coverage: §2=1400 violated",
    "fire: §3 violated",
    "yard: §4 grandfathered by §9",
  ]
}

test "a use and a lot that are older than the rule are protected" {
  day = each("1989-12-31", "1900-01-01 to 1989-12-31")
  expect outline(judged(town, bar, "use_began = {day}, lot_created = {day}")) == [
    "compliant",
    "parking: §1 grandfathered by §9",
    "coverage: §2=1400 grandfathered by §9",
    "fire: §3 grandfathered by §9",
    "yard: §4 grandfathered by §9",
  ]
}

test "a `since` date is missing only where it could change the result" {
  undated = "lot_created = 1950-01-01, use_began = " + each("unknown", "1989-12-31 to 1990-01-01")
  expect outline(judged(town, bar, undated)) == [
    "missing use_began: undetermined",
    "parking: missing use_began: §1 grandfathered by §9, §1 violated",
    "coverage: §2=1400 grandfathered by §9",
    "fire: missing use_began: §3 grandfathered by §9, §3 violated",
    "yard: §4 grandfathered by §9",
  ]

  equipped = undated + ", existing.parking = 10, existing.sprinklers = yes"
  expect outline(judged(town, bar, equipped)) == [
    "compliant",
    "parking: §1 met",
    "coverage: §2=1400 grandfathered by §9",
    "fire: §3 met",
    "yard: §4 grandfathered by §9",
  ]
}

test "a new use has no rights against its own stricter limit" {
  expect outline(judged(town, bar, "existing.use = shop"))
    == ["noncompliant", "coverage: §2=1400 violated", "fire: §3 violated", "yard: §4(a) violated"]
}

test "giving up a use that has a stricter limit keeps the rights that it had, and earns none" {
  reverts = "existing.use = shop, proposed.use = house, lot_created = 1950-01-01"
  others = ["coverage: §2=1400 grandfathered by §9", "fire: §3(a) waived"]
  expect outline(judged(town, bar, reverts + ", use_began = 1989-12-31"))
    == ["compliant", others[0], others[1], "yard: §4 grandfathered by §9"]
  expect outline(judged(town, bar, reverts))
    == ["noncompliant", others[0], others[1], "yard: §4 violated"]
}

test "a fact without `since` adds no date" {
  rules = heading + "parcel lot_area: number " + building_facts + rules_of_1990
  expect outline(judged(rules, bar_building + "lot_area = 4000")) == [
    "noncompliant",
    "parking: §1 violated",
    "coverage: §2=1400 grandfathered by §9",
    "fire: §3 violated",
    "yard: §4 grandfathered by §9",
  ]
}

// The controlling provision's own condition and limit

// The town with a fifth requirement, which the bar's side yard also breaks.
const with_extra = town + `rule "§5" sets extra: side >= 8 `

test "a fact adds its date wherever a condition names it, even if its change was harmless" {
  condition = each(
    "use is house, shop, bar",
    "side < 5 or not (parking > 1 and use is shop)",
    "footprint > 10% of lot_area",
  )
  expect finding("extra", with_extra + "when {condition}", bar) == "§5 violated"
  expect finding("extra", with_extra + "when footprint > 10", bar) == "§5 grandfathered by §9"
}

test "0% of the lot names the lot, but is as strict as a plain 0" {
  none_allowed = "footprint <= 0% of lot_area"
  expect finding("extra", town + `rule "§5" sets extra: ` + none_allowed, bar) == "§5=0 violated"
  expect finding("extra", with_extra + "when footprint > 0% of lot_area", bar) == "§5 violated"

  rules = """
    {town}
    rule "§5" sets extra: footprint <= 100
    rule "§5(a)" sets extra: {none_allowed} when use is shop
    """
  expect finding("extra", rules, bar) == "§5 grandfathered by §9"
}

// A rule that names a date

test "a condition that names a `since` date adds it, as one that names its fact does" {
  date = each("use_began", "lot_created")
  expect finding("extra", with_extra + "when {date} >= 1990-01-01", bar) == "§5 violated"

  higher = with_extra + `rule "§5(a)" sets extra: `
  expect finding("extra", higher + "waived when {date} < 1990-01-01", bar) == "§5 violated"
  expect finding("extra", higher + "side >= 9 when {date} < 1990-01-01", bar)
    == "§5 grandfathered by §9"
}

test "a conversion has no rights against a rule for later conversions" {
  rules = """
    districts R1 grandfathering "§9"
    building units: count since converted
    building parking: count
    district R1 from 1990-01-01
      rule "§1" sets parking: parking >= 10 when converted >= 1990-01-01
    """
  flats = """
    built = 1950-01-01 converted = 2020-01-01
    existing.units = 2 proposed.units = unchanged
    existing.parking = 1 proposed.parking = 5
    """
  expect finding("parking", rules, flats) == "§1 violated"
}

test "a condition that names `built` adds it, whether or not it's some fact's `since` date" {
  rules = """
    {town}
    rule "§5" sets extra: use is house when built >= 1990-01-01
    building porch: number {each("", "since built")}
    """
  expect finding("extra", rules, bar, "use_began = 1920-01-01, built = 2000-01-01") == "§5 violated"
}

test "a lot that was built on after a rule for later buildings has no rights" {
  rules = """
    districts R1 grandfathering "§9"
    parcel lot_area: number since lot_created
    district R1 from 1990-01-01
      rule "§1" sets lot_size: lot_area >= 6000 when built >= 1990-01-01
    """
  expect finding("lot_size", rules, "lot_area = 5000 lot_created = 1920-01-01 built = 2000-01-01")
    == "§1 violated"
}

test "`built` is added just where a `since` date would be" {
  yard = """
    districts R1 grandfathering "§9"
    building side: number since fenced
    district R1 from 1990-01-01
      rule "§1" sets yard: side >= 8

    """
  narrow = "fenced = 1920-01-01 existing.side = 3 proposed.side = unchanged built = "
  adding = yard
    + each("when built >= 1900-01-01", `rule "§1(a)" sets yard: waived when built < 1900-01-01`)
  expect finding("yard", adding, narrow + "1989-12-31") == "§1 grandfathered by §9"
  expect finding("yard", adding, narrow + "1990-01-01") == "§1 violated"
  expect finding("yard", adding, narrow + "1989-12-31 to 1990-01-01")
    == "missing built: §1 grandfathered by §9, §1 violated"

  stricter = yard + `rule "§1(a)" sets yard: side >= 9 when built < 1900-01-01`
  expect finding("yard", each(yard, stricter), narrow + "2000-01-01") == "§1 grandfathered by §9"
}

test "a limit on a `since` date adds that date, and still counts from `built` too" {
  date = each("use_began", "lot_created")
  rules = town + "rule \"§5\" sets extra: {date} <= 1950-01-01"
  expect finding("extra", rules, bar, "{date} = 1989-12-31") == "§5 grandfathered by §9"
  expect finding("extra", rules, bar, "{date} = 1990-01-01") == "§5 violated"
  expect finding("extra", rules, bar, "{date} = 1989-12-31, built = 1990-01-01") == "§5 violated"
}

test "a conversion has rights against a limit on its date only if it came before the rule" {
  rules = """
    districts R1 grandfathering "§9"
    building units: count since converted
    district R1 from 1990-01-01
      rule "§1" sets conversions: converted <= 1950-01-01
    """
  flats = "built = 1940-01-01 proposed.units = unchanged converted = "
  expect finding("conversions", rules, flats + "1989-12-31") == "§1 grandfathered by §9"
  expect finding("conversions", rules, flats + "1990-01-01") == "§1 violated"
}

// The other provisions of the requirement

test "a higher provision adds its dates unless its bound is at least as strict" {
  higher = with_extra + `rule "§5(a)" sets extra: `
  strict = each("side >= 8", "side >= 8.01")
  expect finding("extra", higher + "{strict} when use is shop", bar) == "§5 grandfathered by §9"
  other = each("side >= 7.99", "side <= 8", "parking >= 900", "side >= 90% of lot_area", "waived")
  expect finding("extra", higher + "{other} when use is shop", bar) == "§5 violated"

  // A list of choices isn't a bound, even if it's the same list.
  rules = """
    {town}
    rule "§5" sets extra: sprinklers is yes
    rule "§5(a)" sets extra: sprinklers is yes when use is shop
    """
  expect finding("extra", rules, bar) == "§5 violated"
}

test "a higher provision's percentage adds no date" {
  rules = with_extra + `rule "§5(a)" sets extra: side >= 1% of lot_area when parking > 5`
  expect finding("extra", rules, bar) == "§5 grandfathered by §9"
}

test "a lower provision adds no date" {
  rules = """
    {town}
      rule "§5" sets extra: waived when use is shop
    district R1 from 2000-01-01
      rule "§6" sets extra: side >= 8
    """
  expect finding("extra", rules, bar) == "§6 grandfathered by §9"
}

test "an exception adds its dates only where and while it's in force" {
  houses = `rule "§5(a)" sets extra: waived when use is house`
  expect finding("extra", with_extra + "district R1 from 2027-01-06 {houses}", bar) == "§5 violated"

  not_here_and_now = each(
    "district R1 from 2027-01-07 {houses}",
    "{houses} repealed 2027-01-06",
    "district C1 from 1990-01-01 {houses}",
  )
  expect finding("extra", with_extra + not_here_and_now, bar) == "§5 grandfathered by §9"
}

test "an overlay's exception adds its dates only if the parcel is in it today" {
  rules =
    with_extra + `overlay view from 1990-01-01 rule "§6" replaces extra: waived when use is house`
  expect finding("extra", rules, bar + "view = yes") == "§5 violated"
  outside = each("view = no", "view = no view was yes before 2025-01-01")
  expect finding("extra", rules, bar + outside) == "§5 grandfathered by §9"
  expect finding("extra", rules, bar) == "missing view: §5 grandfathered by §9, §5 violated"
}

const repealed_exemption = """
  {heading} {dated_lot} {building_facts}
  district R1 from 1990-01-01
    rule "§1" sets parking: parking >= 10 when use is bar
    rule "§2" sets coverage: footprint <= 35% of lot_area
    rule "§3" sets fire: sprinklers is yes
    rule "§3(a)" sets fire: waived when use is house repealed 2000-01-01
    rule "§4" sets yard: side >= 8
    rule "§4(a)" sets yard: side >= 15 when use is shop
  """

test "an exception that has been repealed adds no date" {
  expect outline(judged(repealed_exemption, bar)) == [
    "noncompliant",
    "parking: §1 violated",
    "coverage: §2=1400 violated",
    "fire: §3 grandfathered by §9",
    "yard: §4 grandfathered by §9",
  ]
}

test "a use that began before an exception was repealed has rights only once it has been" {
  older = "use_began = 1995-01-01 lot_created = 1995-01-01 built = 1940-01-01 existing.use = bar "
    + "proposed.use = unchanged existing.sprinklers = no proposed.sprinklers = unchanged"
  expect finding("fire", repealed_exemption, older, as_of: "1999-12-31") == "§3 violated"
  expect finding("fire", repealed_exemption, older, as_of: "2000-01-01") == "§3 grandfathered by §9"
}

// What a feature is `sized by`

const shop_ban = """
  district R1 from 1960-01-01
    rule "§1" sets permitted_use: use is house, church

  """

const sized_use = """
  districts R1 grandfathering "§9"
  building floor_area: number since enlarged
  building use: one of house, church, shop since use_began sized by floor_area
  {shop_ban}
  """

const old_shop = """
  built = 1950-01-01 use_began = 1950-01-01
  existing.use = shop proposed.use = unchanged
  existing.floor_area = 2000 proposed.floor_area = unchanged

  """

test "a banned shop that was enlarged after the ban has no rights" {
  enlarged = old_shop + "enlarged = "
  expect finding("permitted_use", sized_use, enlarged + each("2020-01-01", "1960-01-01"))
    == "§1 violated"
  expect finding("permitted_use", sized_use, enlarged + "1959-12-31") == "§1 grandfathered by §9"
  expect finding("permitted_use", sized_use, old_shop)
    == "missing enlarged: §1 grandfathered by §9, §1 violated"
}

test "each size of a use adds its date" {
  rules = """
    districts R1 grandfathering "§9"
    building floor_area: number since enlarged
    building seats: count since reseated
    building use: one of house, church, shop since use_began sized by floor_area, seats
    {shop_ban}
    """
  reseated = old_shop + "enlarged = 1950-01-01 existing.seats = 9 proposed.seats = 9 reseated = "
  expect finding("permitted_use", rules, reseated + "1959-12-31") == "§1 grandfathered by §9"
  expect finding("permitted_use", rules, reseated + "1960-01-01") == "§1 violated"
}

test "a size without `since` adds no date, not even `built`" {
  rules = """
    districts R1 grandfathering "§9"
    building floor_area: number
    building use: one of house, church, shop since use_began sized by floor_area
    {shop_ban}
    """
  expect finding("permitted_use", rules, old_shop, "built = 1970-01-01") == "§1 grandfathered by §9"
}

test "an enlargement costs no rights to a feature that isn't sized by it" {
  rules = """
    {sized_use}
    building height: number
    district R1 from 1960-01-01
      rule "§2" sets max_height: height <= 35
      rule "§2(a)" sets max_height: height <= 50 when use is church
    district R1 from 1990-01-01
      rule "§3" sets max_height: height <= 30
    """
  church = """
    built = 1970-01-01 use_began = 1970-01-01 enlarged = 2020-01-01
    existing.use = church proposed.use = unchanged
    existing.height = 45 proposed.height = unchanged
    existing.floor_area = 2000 proposed.floor_area = unchanged
    """
  expect finding("max_height", rules, church) == "§3 grandfathered by §9"
}

// A change that a `was` line shows

// A town with one rule of 1990. `since` ends the declaration of the land's use.
fn farm_town(rule: Str, since: Str = "") -> Text {
  """
    districts R1 grandfathering "§9"
    parcel land_use: one of farm, junkyard {since}
    building setback: number
    district R1 from 1990-01-01
      rule "§1" sets {rule}
    """
}

const junkyard = "built = 1950-01-01 land_use = junkyard "
const was_farm = "land_use was farm before 2020-01-01 "
const close = "existing.setback = 10 proposed.setback = unchanged "

test "a junkyard that a `was` line shows to have opened after its ban has no rights" {
  rules = farm_town("permitted_use: land_use is farm")
  earlier =
    each("", "land_use was junkyard before 2000-01-01", "land_use was farm before 1960-01-01")
  expect finding("permitted_use", rules, junkyard + was_farm + earlier) == "§1 violated"
  expect finding("permitted_use", rules, junkyard + "land_use was farm before 1990-01-01")
    == "§1 violated"
  expect finding("permitted_use", rules, junkyard + "land_use was farm before 1989-12-31")
    == "§1 grandfathered by §9"
}

test "a `was` line that gives today's value adds no date" {
  rules = farm_town("permitted_use: land_use is farm")
  expect finding("permitted_use", rules, junkyard + "land_use was junkyard before 2020-01-01")
    == "§1 grandfathered by §9"
}

test "a `was` line counts beside the fact's own `since` date" {
  rules = farm_town("permitted_use: land_use is farm", since: "since use_began")
  expect finding("permitted_use", rules, junkyard + was_farm + each("", "use_began = 1950-01-01"))
    == "§1 violated"
}

test "an old building lends no rights to a use that a `was` line shows to be newer than the rule" {
  for_junkyards = farm_town(
    each(
      "yard: setback >= 100 when land_use is junkyard",
      `yard: setback >= 100 rule "§1(a)" sets yard: waived when land_use is farm`,
    )
  )
  built = "built = " + each("1950-01-01", "2000-01-01")
  expect finding("yard", for_junkyards, junkyard + close + was_farm, built) == "§1 violated"
  expect finding("yard", for_junkyards, junkyard + close) == "§1 grandfathered by §9"

  for_all = farm_town("yard: setback >= 100")
  expect finding("yard", for_all, junkyard + close + was_farm) == "§1 grandfathered by §9"
}

test "a `was` line counts where a condition names its fact's `since` date" {
  rules = farm_town("yard: setback >= 100 when use_began >= 1980-01-01", since: "since use_began")
  stated = junkyard + close + "use_began = 1985-01-01 to 2025-01-01 "
  expect finding("yard", rules, stated) == "missing use_began: §1 grandfathered by §9, §1 violated"
  expect finding("yard", rules, stated + was_farm) == "§1 violated"
}

test "whether a `was` line shows a change may hang on today's value" {
  rules = farm_town("yard: setback >= 100 when land_use is farm, junkyard")
  expect finding("yard", rules, "built = 1950-01-01 " + close + was_farm)
    == "missing land_use: §1 grandfathered by §9, §1 violated"
}

test "a rezoning adds no date, even if a condition names the district or the overlay" {
  (condition, rezoned) = each(
    ("district is R1, C1", "district was C1 before 2020-01-01"),
    ("view is yes, no", "view = yes view was no before 2020-01-01"),
  )
  expect finding("extra", with_extra + "when {condition}", bar + rezoned)
    == "§5 grandfathered by §9"
}
