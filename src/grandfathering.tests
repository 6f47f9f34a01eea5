import ./zoning

const town = """
  districts R1
  overlays highest first: view
  grandfathering "§9"
  building use: one of house, shop, bar
  building height: number
  building setback: number
  building sprinklers: yes or no
  district R1 from 1960-01-01
    rule "1960" sets tall: height <= 45
    rule "front" sets front: setback >= 20
    rule "uses" sets uses: use is house
  district R1 from 1990-01-01
    rule "1990" sets tall: height <= 35

  """

// One requirement's verdict, followed by its missing facts, or if there are none, by its rulings.
fn outcome(requirement: Str, stated: Str, more_rules: Str = "") -> Text {
  case = zoning.read_proposal(
    zoning.read_rules(town + more_rules),
    "parcel \"7\" as of 2027-01-06 {stated}",
  )
  report = zoning.evaluate(case)
  finding =
    report.findings.first_where(each => each.requirement == requirement) else panic("no finding")
  bases = finding.rulings.map(ruling => "{ruling.basis.name}")
  details = if finding.missing_facts.is_empty() { bases } else { finding.missing_facts }
  "{finding.verdict.name}: {details.join(", ")}"
}

const protected = "compliant: grandfathered"
const unprotected = "noncompliant: violated"

fn heights(built: Str, existing: Int, proposed: Int) -> Text {
  "built = {built} existing.height = {existing} proposed.height = {proposed} "
}

test "an unknown construction date matters only if the building's fate hangs on it" {
  expect outcome("tall", heights("unknown", 40, 35)) == "compliant: met"
  expect outcome("tall", heights("unknown", 40, 40)) == "undetermined: built"
  expect outcome("tall", heights("unknown", 40, 41)).starts_with("noncompliant")
  expect outcome("tall", heights("1900-01-01 to 1989-12-31", 40, 40)) == protected
}

test "a height that's unknown but unchanged is fine if the building is older than every rule" {
  expect outcome("tall", "built = 1950-01-01 proposed.height = unchanged")
    == "compliant: met, grandfathered"
  expect outcome("tall", "built = 1970-01-01 proposed.height = unchanged")
    == "undetermined: existing.height"
}

test "a change of use can't bring a building under a stricter limit" {
  converts = heights("1970-01-01", 40, 40) + "existing.use = house proposed.use = shop"
  expect outcome("tall", converts, `rule "shops" sets tall: height <= 30 when use is shop`)
    == unprotected
  expect outcome("tall", converts, `rule "shops" sets tall: height <= 38 when use is shop`)
    == protected
}

test "what was built under a rule that has since been repealed is protected" {
  trial = `overlay view from 2000-01-01 rule "trial" replaces tall: waived repealed 2010-01-01`
  expect outcome("tall", heights("2005-01-01", 90, 90) + "view = yes", trial) == protected
  expect outcome("tall", heights("2005-01-01", 90, 90) + "view = no", trial) == unprotected
}

const trades = """
  building floor_area: number
  building trade: one of home, shop since opened sized by floor_area
  district R1 from 1960-01-01 rule "trades" sets trades: trade is home
  """

fn shop(opened: Str, floor_area: Int) -> Text {
  "built = 1920-01-01 opened = {opened} existing.trade = shop proposed.trade = unchanged "
    + "existing.floor_area = 800 proposed.floor_area = {floor_area}"
}

test "a use is as old as its own date, and not as old as its building" {
  expect outcome("trades", shop("1950-01-01", 800), trades) == protected
  expect outcome("trades", shop("2010-01-01", 800), trades) == unprotected
  expect outcome("trades", shop("unknown", 800), trades) == "undetermined: opened"
}

test "what was lawful before the parcel joined an overlay is protected" {
  view = `overlay view from 1960-01-01 rule "view" adds skyline: height <= 30`
  stated = heights("1995-01-01", 34, 34) + "view = yes "
  expect outcome("skyline", stated, view) == unprotected
  expect outcome("skyline", stated + "view was no before 1995-01-02", view) == protected
  expect outcome("skyline", stated + "view was no before 1995-01-01", view) == unprotected

  // It left the overlay in 1992 and came back in 2000, however those are listed.
  twice = each(
    "view was yes before 1992-01-01 view was no before 2000-01-01",
    "view was no before 2000-01-01 view was yes before 1992-01-01",
  )
  expect outcome("skyline", stated + twice, view) == protected
}

test "a parcel that was rezoned and joined an overlay on one day has rights from both" {
  rules = """
    districts R1, C1 overlays highest first: view grandfathering "§9"
    building height: number
    building use: one of house, shop
    district R1 from 1960-01-01 rule "§1" sets uses: use is house
    overlay view from 1960-01-01 rule "§2" adds skyline: height <= 30
    """
  stated = """
    parcel "7" as of 2027-01-06 district = R1 view = yes
    district was C1 before 2000-01-01 view was no before 2000-01-01
    existing.height = 40 proposed.height = unchanged existing.use = shop proposed.use = unchanged
    """
  expect review([("built", "1999-12-31")], rules, stated) == [
    "compliant",
    "uses compliant: §1 grandfathered by §9",
    "skyline compliant: §2 grandfathered by §9",
  ]

  expect review([("built", "2000-01-01")], rules, stated)
    == ["noncompliant", "uses noncompliant: §1 violated", "skyline noncompliant: §2 violated"]
}

const bar_rules = """
  districts C1 grandfathering "§9"
  parcel lot_area: number since lot_created
  building footprint: number
  building parking: count
  building side: number
  building sprinklers: yes or no
  building use: one of house, shop, bar since use_began
  district C1 from 1990-01-01
    rule "§1" sets parking: parking >= 10 when use is bar
    rule "§2" sets coverage: footprint <= 35% of lot_area
    rule "§3" sets fire: sprinklers is yes
    rule "§3(a)" sets fire: waived when use is house
    rule "§4" sets yard: side >= 8
    rule "§4(a)" sets yard: side >= 15 when use is shop

  """

// A house of 1940 that became a bar in 2020, on a lot that was created then.
const bar = """
  parcel "7" as of 2027-01-06 district = C1
  built = 1940-01-01 use_began = 2020-01-01
  lot_area = 4000 lot_created = 2020-01-01
  existing.use = bar proposed.use = unchanged
  existing.parking = 2 proposed.parking = unchanged
  existing.footprint = 2000 proposed.footprint = unchanged
  existing.sprinklers = no proposed.sprinklers = unchanged
  existing.side = 3 proposed.side = unchanged

  """

// The verdict and then each finding, with what they cite and the facts that they miss.
fn review(changes: [(Str, Str)], rules: Str = bar_rules, stated: Str = bar) -> List<Text> {
  var case = zoning.read_proposal(zoning.read_rules(rules), stated)
  for (name, value) in changes { case.state(name, value) }
  report = zoning.evaluate(case)
  [headline(report.verdict, report.missing_facts)] + report.findings.map(finding => {
    rulings = finding.rulings.map(ruling => {
      exception = ruling.exception.map(cited => " by {cited.citation}") else ""
      "{ruling.provision.citation} {ruling.basis.name}{exception}"
    })

    "{finding.requirement} {headline(finding.verdict, finding.missing_facts)}: {rulings.join(", ")}"
  })
}

fn headline(verdict: zoning.Verdict, missing: [Text]) -> Text {
  if missing.is_empty() { verdict.name } else { "{verdict.name} ({missing.join(", ")})" }
}

const parking_fails = "parking noncompliant: §1 violated"
const coverage_fails = "coverage noncompliant: §2 violated"
const fire_fails = "fire noncompliant: §3 violated"
const parking_stays = "parking compliant: §1 grandfathered by §9"
const coverage_stays = "coverage compliant: §2 grandfathered by §9"
const fire_stays = "fire compliant: §3 grandfathered by §9"
const yard_stays = "yard compliant: §4 grandfathered by §9"

test "an old building lends no rights to a use or a lot that's no older than the rule" {
  day = each("2020-01-01", "1990-01-01", "2027-01-06", "1990-01-01 to 2020-01-01")
  expect review([("use_began", day), ("lot_created", day)])
    == ["noncompliant", parking_fails, coverage_fails, fire_fails, yard_stays]
}

test "a use and a lot that are older than the rule are protected" {
  day = each("1989-12-31", "1900-01-01 to 1989-12-31")
  expect review([("use_began", day), ("lot_created", day)])
    == ["compliant", parking_stays, coverage_stays, fire_stays, yard_stays]
}

test "a `since` date is missing only where it could change the result" {
  date = each("", "use_began = 1989-12-31 to 1990-01-01")
  stated = bar.replace("use_began = 2020-01-01", date).replace("2020", "1950")
  expect review([], stated: stated) == [
    "undetermined (use_began)",
    "parking undetermined (use_began): §1 grandfathered by §9, §1 violated",
    coverage_stays,
    "fire undetermined (use_began): §3 grandfathered by §9, §3 violated",
    yard_stays,
  ]

  expect review([("existing.parking", "10"), ("existing.sprinklers", "yes")], stated: stated) == [
    "compliant",
    "parking compliant: §1 met",
    coverage_stays,
    "fire compliant: §3 met",
    yard_stays,
  ]
}

test "a new use has no rights against its own stricter limit" {
  expect review([("existing.use", "shop")])
    == ["noncompliant", coverage_fails, fire_fails, "yard noncompliant: §4(a) violated"]
}

test "giving up a use that has a stricter limit keeps the rights that it had, and earns none" {
  reverts = [("existing.use", "shop"), ("proposed.use", "house"), ("lot_created", "1950-01-01")]
  fire_waived = "fire compliant: §3(a) waived"
  expect review(reverts + [("use_began", "1989-12-31")])
    == ["compliant", coverage_stays, fire_waived, yard_stays]
  expect review(reverts)
    == ["noncompliant", coverage_stays, fire_waived, "yard noncompliant: §4 violated"]
}

test "an exception that has been repealed adds no date" {
  rules = bar_rules.replace("when use is house", "when use is house repealed 2000-01-01")
  expect review([], rules)
    == ["noncompliant", parking_fails, coverage_fails, fire_stays, yard_stays]
}

test "a use that began before an exception was repealed has rights only once it has been" {
  rules = bar_rules.replace("when use is house", "when use is house repealed 2000-01-01")
  stated = bar.replace("2020", "1995")
  expect review([], rules, stated.replace("2027-01-06", "1999-12-31")).has(fire_fails)
  expect review([], rules, stated.replace("2027-01-06", "2000-01-01")).has(fire_stays)
}

test "a fact without `since` adds no date" {
  rules = bar_rules.replace("since lot_created", "")
  expect review([], rules, bar.replace("lot_created = 2020-01-01", ""))
    == ["noncompliant", parking_fails, coverage_stays, fire_fails, yard_stays]
}

// The bar's finding on one more requirement, `extra`, in a town that has an overlay too.
fn extra(rules: Str, stated: Str = "") -> Text {
  book = bar_rules.replace("districts C1", "districts C1, C2 overlays highest first: view")
  review([], book + rules, bar + stated).last() else panic("no verdict")
}

const extra_stays = "extra compliant: E grandfathered by §9"
const extra_fails = "extra noncompliant: E violated"
const wide_side = `rule "E" sets extra: side >= 8 `

test "a fact adds its date wherever a condition names it, even if its change was harmless" {
  condition = each(
    "use is house, shop, bar",
    "side < 5 or not (parking > 1 and use is shop)",
    "footprint > 10% of lot_area",
  )
  expect extra(wide_side + "when {condition}") == extra_fails
  expect extra(wide_side + "when footprint > 10") == extra_stays
}

test "a condition that names a `since` date adds it, as one that names its fact does" {
  date = each("use_began", "lot_created")
  expect extra(wide_side + "when {date} >= 1990-01-01") == extra_fails
  expect extra(wide_side + "rule \"F\" sets extra: waived when {date} < 1990-01-01") == extra_fails
  expect extra(wide_side + "rule \"F\" sets extra: side >= 9 when {date} < 1990-01-01")
    == extra_stays
}

test "a condition that names `built` adds it, whether or not it's some fact's `since` date" {
  rules = bar_rules + `rule "E" sets extra: use is house when built >= 1990-01-01`
  dates = [("use_began", "1920-01-01"), ("built", "2000-01-01")]
  expect review(dates, rules).has(extra_fails)
  expect review(dates, rules.replace("side: number", "side: number since built")).has(extra_fails)
}

// The finding on a yard that has been too narrow since 1920, with more text after its rule's limit.
fn old_yard(built: Str, rest: Str) -> Text {
  rules = bar_rules.replace("side: number", "side: number since fenced") + wide_side + rest
  review([("fenced", "1920-01-01"), ("built", built)], rules).last() else panic("no verdict")
}

test "`built` is added just where a `since` date would be" {
  exception = `rule "F" sets extra: waived when built < 1900-01-01`
  adding = each("when built >= 1900-01-01", exception)
  expect old_yard("1989-12-31", adding) == extra_stays
  expect old_yard("1990-01-01", adding) == extra_fails
  expect old_yard("1989-12-31 to 1990-01-01", adding).starts_with("extra undetermined (built)")
  expect old_yard("2000-01-01", "") == extra_stays
  expect old_yard("2000-01-01", exception.replace("waived", "side >= 9")) == extra_stays
}

test "a limit on a `since` date adds that date, and still counts from `built` too" {
  date = each("use_began", "lot_created")
  rules = bar_rules + "rule \"E\" sets extra: {date} <= 1950-01-01"
  expect review([(date, "1989-12-31")], rules).has(extra_stays)
  expect review([(date, "1990-01-01")], rules).has(extra_fails)
  expect review([(date, "1989-12-31"), ("built", "1990-01-01")], rules).has(extra_fails)
}

test "a higher provision adds its dates unless its bound is at least as strict" {
  strict = each("side >= 8", "side >= 8.01")
  expect extra(wide_side + "rule \"F\" sets extra: {strict} when use is shop") == extra_stays
  other = each("side >= 7.99", "side <= 8", "parking >= 900", "side >= 90% of lot_area", "waived")
  expect extra(wide_side + "rule \"F\" sets extra: {other} when use is shop") == extra_fails

  // A list of choices isn't a bound, even if it's the same list.
  sprinklers = `rule "E" sets extra: sprinklers is yes rule "F" sets extra: sprinklers is yes`
  expect extra(sprinklers + " when use is shop") == extra_fails
}

test "a higher provision's percentage adds no date, and nor does a lower provision" {
  expect extra(wide_side + `rule "F" sets extra: side >= 1% of lot_area when parking > 5`)
    == extra_stays
  expect extra(
    `rule "F" sets extra: waived when use is shop district C1 from 2000-01-01 ` + wide_side
  ) == extra_stays
}

test "an exception adds its dates only where and while it's in force" {
  houses = ` rule "F" sets extra: waived when use is house`
  expect extra(wide_side + "district C1 from 2027-01-06" + houses) == extra_fails
  expect extra(wide_side + "district C1 from 2027-01-07" + houses) == extra_stays
  expect extra(wide_side + houses + " repealed 2027-01-06") == extra_stays
  expect extra(wide_side + "district C2 from 1990-01-01" + houses) == extra_stays

  view = wide_side + "overlay view from 1990-01-01" + houses.replace("sets", "replaces")
  expect extra(view, "view = yes") == extra_fails
  expect extra(view, each("view = no", "view = no view was yes before 2025-01-01")) == extra_stays
  expect extra(view) == "extra undetermined (view): E grandfathered by §9, E violated"
}

test "0% of the lot names the lot, but is as strict as a plain 0" {
  expect extra(`rule "E" sets extra: footprint <= 0% of lot_area`) == extra_fails
  expect extra(wide_side + "when footprint > 0% of lot_area") == extra_fails

  shops = `rule "F" sets extra: footprint <= 0% of lot_area when use is shop`
  expect extra(`rule "E" sets extra: footprint <= 100 ` + shops) == extra_stays
}

const church_rules = """
  districts R1 grandfathering "§9"
  building height: number
  building floor_area: number since enlarged
  building use: one of house, church, shop since use_began sized by floor_area
  district R1 from 1960-01-01
    rule "§1" sets max_height: height <= 35
    rule "§1(a)" sets max_height: height <= 50 when use is church
    rule "§2" sets permitted_use: use is house, church

  """

const amendment = `district R1 from 1990-01-01 rule "§3" sets max_height: height <= 30 `

// A building of 1970, too tall for a house, that became a church in 2020.
const church = """
  parcel "7" as of 2027-01-06 district = R1
  built = 1970-01-01 use_began = 2020-01-01 enlarged = 1970-01-01
  existing.use = church proposed.use = unchanged
  existing.height = 45 proposed.height = unchanged
  existing.floor_area = 2000 proposed.floor_area = unchanged

  """

fn max_height(
  changes: [(Str, Str)],
  rules: Str = church_rules + amendment,
  stated: Str = church,
) -> Text {
  review(changes, rules, stated)[1].trim_prefix("max_height ")
}

const height_stays = "compliant: §3 grandfathered by §9"
const height_fails = "noncompliant: §3 violated"

fn permitted_use(
  changes: [(Str, Str)],
  rules: Str = church_rules + amendment,
  stated: Str = church,
) -> Text {
  review(changes, rules, stated)[2].trim_prefix("permitted_use ")
}

// The finding on a shop of 1950, which was banned in 1960.
fn old_shop(enlarged: Str, rules: Str = church_rules + amendment) -> Text {
  stated = church.replace("church", "shop").replace("enlarged = 1970-01-01", enlarged)
  permitted_use(
    [("existing.height", "30"), ("built", "1950-01-01"), ("use_began", "1950-01-01")],
    rules,
    stated,
  )
}

const shop_stays = "compliant: §2 grandfathered by §9"
const shop_fails = "noncompliant: §2 violated"

test "a banned shop that was enlarged after the ban has no rights" {
  expect old_shop("enlarged = " + each("2020-01-01", "1960-01-01")) == shop_fails
  expect old_shop("enlarged = 1959-12-31") == shop_stays
  expect old_shop("") == "undetermined (enlarged): §2 grandfathered by §9, §2 violated"
}

test "each size of a use adds its date, and one without `since` adds none" {
  seats = "building seats: count since reseated building use"
  rules =
    church_rules.replace("building use", seats).replace("by floor_area", "by floor_area, seats")
  stated = "enlarged = 1950-01-01 existing.seats = 9 proposed.seats = 9 reseated = "
  expect old_shop(stated + "1959-12-31", rules) == shop_stays
  expect old_shop(stated + "1960-01-01", rules) == shop_fails

  shop = church.replace("church", "shop").replace("enlarged = 1970-01-01", "")
  undated = church_rules.replace("since enlarged", "")
  expect permitted_use([("use_began", "1950-01-01")], undated, shop) == shop_stays
}

test "an enlargement costs no rights to a feature that isn't sized by it" {
  expect max_height([("use_began", "1970-01-01"), ("enlarged", "2020-01-01")]) == height_stays
}

fn repealed_on(day: Str) -> Text {
  rules = church_rules.replace("height <= 35", "height <= 35 repealed {day}") + amendment
  max_height([("existing.use", "house"), ("use_began", "1970-01-01")], rules)
}

test "a slip of one day is refused, and a longer gap in the law earns rights" {
  expect repealed_on("1990-01-01") == height_fails
  expect repealed_on("1989-12-30") == height_stays
  expect repealed_on("1989-12-31") fails zoning.Mistake {
    message: `"§1" is repealed one day before "§3" takes effect, and a rule isn't in force on the day that it's repealed`,
    ..,
  }
}

// The one finding on a parcel in R1, under a book that has a single requirement.
fn ruled(rules: Str, stated: Str) -> Text {
  book = `districts R1 grandfathering "§9" ` + rules
  [_, finding] = review([], book, `parcel "7" as of 2027-01-06 district = R1 ` + stated)
    else panic("there's one requirement")
  finding.cut(' ').1 else panic("a finding has a verdict")
}

const first_stays = "compliant: §1 grandfathered by §9"
const first_fails = "noncompliant: §1 violated"

const lot_rules = """
  parcel lot_area: number since lot_created
  building units: count
  district R1 from 1990-01-01
    rule "§1" sets lot_size: lot_area >= 5000
  """

const old_lot = "lot_area = 4000 lot_created = 1920-01-01 "

test "a small old lot is protected only if its building is older than the rule" {
  expect ruled(lot_rules, old_lot) == "undetermined (built): §1 grandfathered by §9, §1 violated"
  expect ruled(lot_rules, old_lot + "built = 1989-12-31") == first_stays
  expect ruled(lot_rules, old_lot + each("built = 1990-01-01", "no existing building"))
    == first_fails
  expect ruled(lot_rules, old_lot.replace("4000", "5000")) == "compliant: §1 met"
}

test "an old lot lends no rights to a new building that brought it under a rule" {
  rules = lot_rules.replace("5000", "12000 when units >= 3")
  flats = old_lot + "existing.units = 4 proposed.units = unchanged built = "
  expect ruled(rules, flats + "2000-01-01") == first_fails
  expect ruled(rules, flats + "1950-01-01") == first_stays
}

const farm_rules = """
  parcel land_use: one of farm, junkyard
  building setback: number
  district R1 from 1990-01-01
    rule "§1" sets permitted_use: land_use is farm
  """

const junkyard = "built = 1950-01-01 land_use = junkyard "
const was_farm = "land_use was farm before 2020-01-01 "

test "a junkyard that a `was` line shows to have opened after its ban has no rights" {
  earlier =
    each("", "land_use was junkyard before 2000-01-01", "land_use was farm before 1960-01-01")
  expect ruled(farm_rules, junkyard + was_farm + earlier) == first_fails
  expect ruled(farm_rules, junkyard + "land_use was farm before 1990-01-01") == first_fails
  expect ruled(farm_rules, junkyard + "land_use was farm before 1989-12-31") == first_stays
}

test "a `was` line that gives today's value adds no date" {
  expect ruled(farm_rules, junkyard + "land_use was junkyard before 2020-01-01") == first_stays
}

test "a `was` line counts beside the fact's own `since` date" {
  rules = farm_rules.replace("farm, junkyard", "farm, junkyard since use_began")
  expect ruled(rules, junkyard + was_farm + each("", "use_began = 1950-01-01")) == first_fails
}

const close = "existing.setback = 10 proposed.setback = unchanged "

// The farm's book, but with a rule on yards that ends with this text.
fn yard_rules(rest: Str) -> Text {
  farm_rules.replace("permitted_use: land_use is farm", "yard: setback >= 100 {rest}")
}

test "an old building lends no rights to a use that a `was` line shows to be newer than the rule" {
  rules = yard_rules(
    each("when land_use is junkyard", `rule "§2" sets yard: waived when land_use is farm`)
  )
  expect ruled(rules, junkyard.replace("1950", each("1950", "2000")) + close + was_farm)
    == first_fails
  expect ruled(rules, junkyard + close) == first_stays
  expect ruled(yard_rules(""), junkyard + close + was_farm) == first_stays
}

test "a `was` line counts where a condition names its fact's `since` date" {
  rules = yard_rules("when use_began >= 1980-01-01")
    .replace("farm, junkyard", "farm, junkyard since use_began")
  stated = junkyard + close + "use_began = 1985-01-01 to 2025-01-01 "
  expect ruled(rules, stated).starts_with("undetermined (use_began)")
  expect ruled(rules, stated + was_farm) == first_fails
}

test "whether a `was` line shows a change may hang on today's value" {
  rules = yard_rules("when land_use is farm, junkyard")
  expect ruled(rules, "built = 1950-01-01 " + close + was_farm)
    == "undetermined (land_use): §1 grandfathered by §9, §1 violated"
}

test "a rezoning adds no date, even if a condition names the district or the overlay" {
  expect extra(wide_side + "when district is C1, C2", "district was C2 before 2020-01-01")
    == extra_stays
  expect extra(wide_side + "when view is yes, no", "view = yes view was no before 2020-01-01")
    == extra_stays
}

const steeple_rules = """
  building height: number
  building use: one of house, church since use_began
  district R1 from 1960-01-01
    rule "§1" sets max_height: height <= 35
    rule "§1(a)" sets max_height: height <= 60 when use is church repealed 2000-01-01
  """

const steeple = """
  built = 1970-01-01 use_began = 1970-01-01
  existing.use = church proposed.use = house
  existing.height = 50 proposed.height = unchanged
  """

test "a church that's only too tall, since its exception was repealed, may become a house" {
  expect ruled(steeple_rules, steeple) == first_stays
  expect ruled(steeple_rules, steeple.replace("unchanged", "51"))
    == "noncompliant: §1 beyond_grandfathering by §9"
}

test "a change of use keeps only the rights that the existing building earned" {
  expect ruled(steeple_rules.replace("repealed 2000-01-01", ""), steeple) == first_fails
  expect ruled(steeple_rules, steeple.replace("use_began = 1970", "use_began = 2000"))
    == first_fails
  expect ruled(
    steeple_rules,
    steeple.replace("church proposed.use = house", "house proposed.use = church"),
  ) == first_fails
}

test "a block that was allowed its height for its many dwellings may drop some of them" {
  rules = "building units: count " + steeple_rules.replace("use is church", "units >= 10")
  lower = steeple.replace("unchanged", "40") + " existing.units = 10 proposed.units = 8"
  expect ruled(rules, lower) == first_stays
}

const fire_rules = """
  building height: number
  building sprinklers: yes or no
  building use: one of house, bar since use_began
  district R1 from 1990-01-01
    rule "§1" sets fire_safety: sprinklers is yes when use is bar
    rule "§2" sets fire_safety: sprinklers is yes when height > 35

  """

// A bar with no sprinklers adds a floor.
const taller = """
  built = 1940-01-01
  existing.use = bar proposed.use = unchanged
  existing.sprinklers = no proposed.sprinklers = unchanged
  existing.height = 30 proposed.height = 40

  """

const second_stays = "compliant: §2 grandfathered by §9"
const second_fails = "noncompliant: §2 violated"

test "an unlawful bar gains no rights by coming under a second rule" {
  grant = `variance "V" for parcel "7" from 2020-01-01 relaxes "§1" to sprinklers is no`
  expect ruled(fire_rules + each("", grant), taller + "use_began = 2020-01-01") == second_fails
  expect ruled(fire_rules, taller)
    == "undetermined (use_began): §2 grandfathered by §9, §2 violated"
  expect ruled(fire_rules, taller + "use_began = 1989-12-31") == second_stays
}

test "nor does a building that a split lot or a `was` line puts in breach" {
  rules = """
    parcel lot_area: number since lot_created
    parcel corner: yes or no
    building height: number
    building setback: number
    district R1 from 1990-01-01
      rule "§1" sets yard: setback >= 20 when lot_area < 4000 or corner is yes
      rule "§2" sets yard: setback >= 15 when height > 35
    """
  stated = close + "built = 1940-01-01 existing.height = 30 proposed.height = 40 "
  old = stated + "lot_area = 3000 corner = yes lot_created = 1920-01-01 "
  expect ruled(rules, old) == second_stays
  expect ruled(rules, each(old.replace("1920", "2020"), old + "corner was no before 2020-01-01"))
    == second_fails
}
