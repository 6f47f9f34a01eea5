import ./zoning

const town = """
  districts R1
  overlays highest first: view
  grandfathering "§9"
  building use: one of house, shop, bar
  building height: number
  building setback: number
  building sprinklers: yes or no
  district R1 from 1960-01-01
    rule "1960" sets tall: height <= 45
    rule "front" sets front: setback >= 20
    rule "uses" sets uses: use is house
  district R1 from 1990-01-01
    rule "1990" sets tall: height <= 35

  """

// One requirement's verdict, followed by its missing facts, or if there are none, by its rulings.
fn outcome(requirement: Str, stated: Str, more_rules: Str = "") -> Text {
  case = zoning.read_proposal(
    zoning.read_rules(town + more_rules),
    "parcel \"7\" as of 2027-01-06 {stated}",
  )
  report = zoning.evaluate(case)
  finding =
    report.findings.first_where(each => each.requirement == requirement) else panic("no finding")
  bases = finding.rulings.map(ruling => "{ruling.basis.name}")
  details = if finding.missing_facts.is_empty() { bases } else { finding.missing_facts }
  "{finding.verdict.name}: {details.join(", ")}"
}

const protected = "compliant: grandfathered"
const unprotected = "noncompliant: violated"

fn heights(built: Str, existing: Int, proposed: Int) -> Text {
  "built = {built} existing.height = {existing} proposed.height = {proposed} "
}

test "an unknown construction date matters only if the building's fate hangs on it" {
  expect outcome("tall", heights("unknown", 40, 35)) == "compliant: met"
  expect outcome("tall", heights("unknown", 40, 40)) == "undetermined: built"
  expect outcome("tall", heights("unknown", 40, 41)).starts_with("noncompliant")
  expect outcome("tall", heights("1900-01-01 to 1989-12-31", 40, 40)) == protected
}

test "a height that's unknown but unchanged is fine if the building is older than every rule" {
  expect outcome("tall", "built = 1950-01-01 proposed.height = unchanged")
    == "compliant: met, grandfathered"
  expect outcome("tall", "built = 1970-01-01 proposed.height = unchanged")
    == "undetermined: existing.height"
}

test "a change of use can't bring a building under a stricter limit" {
  converts = heights("1970-01-01", 40, 40) + "existing.use = house proposed.use = shop"
  expect outcome("tall", converts, `rule "shops" sets tall: height <= 30 when use is shop`)
    == unprotected
  expect outcome("tall", converts, `rule "shops" sets tall: height <= 38 when use is shop`)
    == protected
}

test "what was built under a rule that has since been repealed is protected" {
  trial = `overlay view from 2000-01-01 rule "trial" replaces tall: waived repealed 2010-01-01`
  expect outcome("tall", heights("2005-01-01", 90, 90) + "view = yes", trial) == protected
  expect outcome("tall", heights("2005-01-01", 90, 90) + "view = no", trial) == unprotected
}

const trades = """
  building floor_area: number
  building trade: one of home, shop since opened sized by floor_area
  district R1 from 1960-01-01 rule "trades" sets trades: trade is home
  """

fn shop(opened: Str, floor_area: Int) -> Text {
  "built = 1920-01-01 opened = {opened} existing.trade = shop proposed.trade = unchanged "
    + "existing.floor_area = 800 proposed.floor_area = {floor_area}"
}

test "a use is as old as its own date, and not as old as its building" {
  expect outcome("trades", shop("1950-01-01", 800), trades) == protected
  expect outcome("trades", shop("2010-01-01", 800), trades) == unprotected
  expect outcome("trades", shop("unknown", 800), trades) == "undetermined: opened"
}

test "what was lawful before the parcel joined an overlay is protected" {
  view = `overlay view from 1960-01-01 rule "view" adds skyline: height <= 30`
  stated = heights("1995-01-01", 34, 34) + "view = yes "
  expect outcome("skyline", stated, view) == unprotected
  expect outcome("skyline", stated + "view was no before 1995-01-02", view) == protected
  expect outcome("skyline", stated + "view was no before 1995-01-01", view) == unprotected

  // It left the overlay in 1992 and came back in 2000, however those are listed.
  twice = each(
    "view was yes before 1992-01-01 view was no before 2000-01-01",
    "view was no before 2000-01-01 view was yes before 1992-01-01",
  )
  expect outcome("skyline", stated + twice, view) == protected
}

test "a parcel that was rezoned and joined an overlay on one day has rights from both" {
  rules = """
    districts R1, C1 overlays highest first: view grandfathering "§9"
    building height: number
    building use: one of house, shop
    district R1 from 1960-01-01 rule "§1" sets uses: use is house
    overlay view from 1960-01-01 rule "§2" adds skyline: height <= 30
    """
  stated = """
    parcel "7" as of 2027-01-06 district = R1 view = yes
    district was C1 before 2000-01-01 view was no before 2000-01-01
    existing.height = 40 proposed.height = unchanged existing.use = shop proposed.use = unchanged
    """
  expect review([("built", "1999-12-31")], rules, stated) == [
    "compliant",
    "uses compliant: §1 grandfathered by §9",
    "skyline compliant: §2 grandfathered by §9",
  ]

  expect review([("built", "2000-01-01")], rules, stated)
    == ["noncompliant", "uses noncompliant: §1 violated", "skyline noncompliant: §2 violated"]
}

// The verdict and then each finding, with what they cite and the facts that they miss.
fn review(changes: [(Str, Str)], rules: Str, stated: Str) -> List<Text> {
  var case = zoning.read_proposal(zoning.read_rules(rules), stated)
  for (name, value) in changes { case.state(name, value) }
  report = zoning.evaluate(case)
  [headline(report.verdict, report.missing_facts)] + report.findings.map(finding => {
    rulings = finding.rulings.map(ruling => {
      exception = ruling.exception.map(cited => " by {cited.citation}") else ""
      "{ruling.provision.citation} {ruling.basis.name}{exception}"
    })

    "{finding.requirement} {headline(finding.verdict, finding.missing_facts)}: {rulings.join(", ")}"
  })
}

fn headline(verdict: zoning.Verdict, missing: [Text]) -> Text {
  if missing.is_empty() { verdict.name } else { "{verdict.name} ({missing.join(", ")})" }
}

const church_rules = """
  districts R1 grandfathering "§9"
  building height: number
  building floor_area: number since enlarged
  building use: one of house, church, shop since use_began sized by floor_area
  district R1 from 1960-01-01
    rule "§1" sets max_height: height <= 35
    rule "§1(a)" sets max_height: height <= 50 when use is church
    rule "§2" sets permitted_use: use is house, church

  """

const amendment = `district R1 from 1990-01-01 rule "§3" sets max_height: height <= 30 `

// A building of 1970, too tall for a house, that became a church in 2020.
const church = """
  parcel "7" as of 2027-01-06 district = R1
  built = 1970-01-01 use_began = 2020-01-01 enlarged = 1970-01-01
  existing.use = church proposed.use = unchanged
  existing.height = 45 proposed.height = unchanged
  existing.floor_area = 2000 proposed.floor_area = unchanged

  """

fn max_height(
  changes: [(Str, Str)],
  rules: Str = church_rules + amendment,
  stated: Str = church,
) -> Text {
  review(changes, rules, stated)[1].trim_prefix("max_height ")
}

const height_stays = "compliant: §3 grandfathered by §9"
const height_fails = "noncompliant: §3 violated"

fn repealed_on(day: Str) -> Text {
  rules = church_rules.replace("height <= 35", "height <= 35 repealed {day}") + amendment
  max_height([("existing.use", "house"), ("use_began", "1970-01-01")], rules)
}

test "a slip of one day is refused, and a longer gap in the law earns rights" {
  expect repealed_on("1990-01-01") == height_fails
  expect repealed_on("1989-12-30") == height_stays
  expect repealed_on("1989-12-31") fails zoning.Mistake {
    message: `"§1" is repealed one day before "§3" takes effect, and a rule isn't in force on the day that it's repealed`,
    ..,
  }
}

// The one finding on a parcel in R1, under a book that has a single requirement.
fn ruled(rules: Str, stated: Str) -> Text {
  book = `districts R1 grandfathering "§9" ` + rules
  [_, finding] = review([], book, `parcel "7" as of 2027-01-06 district = R1 ` + stated)
    else panic("there's one requirement")
  finding.cut(' ').1 else panic("a finding has a verdict")
}

const first_stays = "compliant: §1 grandfathered by §9"
const first_fails = "noncompliant: §1 violated"

const lot_rules = """
  parcel lot_area: number since lot_created
  building units: count
  district R1 from 1990-01-01
    rule "§1" sets lot_size: lot_area >= 5000
  """

const old_lot = "lot_area = 4000 lot_created = 1920-01-01 "

test "a small old lot is protected only if its building is older than the rule" {
  expect ruled(lot_rules, old_lot) == "undetermined (built): §1 grandfathered by §9, §1 violated"
  expect ruled(lot_rules, old_lot + "built = 1989-12-31") == first_stays
  expect ruled(lot_rules, old_lot + each("built = 1990-01-01", "no existing building"))
    == first_fails
  expect ruled(lot_rules, old_lot.replace("4000", "5000")) == "compliant: §1 met"
}

test "an old lot lends no rights to a new building that brought it under a rule" {
  rules = lot_rules.replace("5000", "12000 when units >= 3")
  flats = old_lot + "existing.units = 4 proposed.units = unchanged built = "
  expect ruled(rules, flats + "2000-01-01") == first_fails
  expect ruled(rules, flats + "1950-01-01") == first_stays
}

const close = "existing.setback = 10 proposed.setback = unchanged "

const steeple_rules = """
  building height: number
  building use: one of house, church since use_began
  district R1 from 1960-01-01
    rule "§1" sets max_height: height <= 35
    rule "§1(a)" sets max_height: height <= 60 when use is church repealed 2000-01-01
  """

const steeple = """
  built = 1970-01-01 use_began = 1970-01-01
  existing.use = church proposed.use = house
  existing.height = 50 proposed.height = unchanged
  """

test "a church that's only too tall, since its exception was repealed, may become a house" {
  expect ruled(steeple_rules, steeple) == first_stays
  expect ruled(steeple_rules, steeple.replace("unchanged", "51"))
    == "noncompliant: §1 beyond_grandfathering by §9"
}

test "a change of use keeps only the rights that the existing building earned" {
  expect ruled(steeple_rules.replace("repealed 2000-01-01", ""), steeple) == first_fails
  expect ruled(steeple_rules, steeple.replace("use_began = 1970", "use_began = 2000"))
    == first_fails
  expect ruled(
    steeple_rules,
    steeple.replace("church proposed.use = house", "house proposed.use = church"),
  ) == first_fails
}

test "a block that was allowed its height for its many dwellings may drop some of them" {
  rules = "building units: count " + steeple_rules.replace("use is church", "units >= 10")
  lower = steeple.replace("unchanged", "40") + " existing.units = 10 proposed.units = 8"
  expect ruled(rules, lower) == first_stays
}

const fire_rules = """
  building height: number
  building sprinklers: yes or no
  building use: one of house, bar since use_began
  district R1 from 1990-01-01
    rule "§1" sets fire_safety: sprinklers is yes when use is bar
    rule "§2" sets fire_safety: sprinklers is yes when height > 35

  """

// A bar with no sprinklers adds a floor.
const taller = """
  built = 1940-01-01
  existing.use = bar proposed.use = unchanged
  existing.sprinklers = no proposed.sprinklers = unchanged
  existing.height = 30 proposed.height = 40

  """

const second_stays = "compliant: §2 grandfathered by §9"
const second_fails = "noncompliant: §2 violated"

test "an unlawful bar gains no rights by coming under a second rule" {
  grant = `variance "V" for parcel "7" from 2020-01-01 relaxes "§1" to sprinklers is no`
  expect ruled(fire_rules + each("", grant), taller + "use_began = 2020-01-01") == second_fails
  expect ruled(fire_rules, taller)
    == "undetermined (use_began): §2 grandfathered by §9, §2 violated"
  expect ruled(fire_rules, taller + "use_began = 1989-12-31") == second_stays
}

test "nor does a building that a split lot or a `was` line puts in breach" {
  rules = """
    parcel lot_area: number since lot_created
    parcel corner: yes or no
    building height: number
    building setback: number
    district R1 from 1990-01-01
      rule "§1" sets yard: setback >= 20 when lot_area < 4000 or corner is yes
      rule "§2" sets yard: setback >= 15 when height > 35
    """
  stated = close + "built = 1940-01-01 existing.height = 30 proposed.height = 40 "
  old = stated + "lot_area = 3000 corner = yes lot_created = 1920-01-01 "
  expect ruled(rules, old) == second_stays
  expect ruled(rules, each(old.replace("1920", "2020"), old + "corner was no before 2020-01-01"))
    == second_fails
}
