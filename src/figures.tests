import json
import ./zoning

fn judged(limit: Str, stated: Str) -> zoning.Report {
  rules = zoning.read_rules("""
    districts R1 grandfathering "§9"
    parcel lot: number parcel wells: count building area: number building units: count
    district R1 from 1960-01-01 rule "§1" sets size: {limit}
    """)
  zoning.evaluate(
    zoning.read_proposal(rules, "parcel \"7\" as of 2027-01-06 no existing building {stated}")
  )
}

fn shown(limit: Str, stated: Str) -> Text? {
  judged(limit, stated).findings[0].rulings[0].provision.figure
}

test "a minimum is rounded up and a maximum down, to what the limited fact can hold" {
  expect shown("units >= 1.5 per wells", "wells = 3") == "5"
  expect shown("units <= 1.5 per wells", "wells = 3") == "4"
  expect shown("area >= 1 per 3 lot", "lot = 1") == "0.34"
  expect shown("area <= 1 per 3 lot", "lot = 1") == "0.33"
}

test "a figure has no separators, and no trailing zeros after a point" {
  lot = each("0", "0.05", "0.5", "10", "9000", "1000.1", "1234567.89")
  expect shown("area <= 100% of lot", "lot = {lot}") == "{lot}"
  expect shown("{each("area", "units")} >= 1000000000000 per 0.01 lot", "lot = 1000000000000")
    == "1" + "0".repeat(26)
}

test "there's a figure only if the limit is a rate and its base is known" {
  rate = each("area <= 35% of lot", "area <= 0 per lot")
  expect shown(rate, each("", "lot = 100 to 100.01")) is none
  expect shown(rate, "lot = 0 to 0") == "0"
  expect shown("{each("area <= 35", "waived")} when {rate}", "lot = 100") is none
  expect shown("area <= 9 per wells when wells >= 3", "wells = 2 to 3") is none
}

test "a figure comes last in the parentheses, and is text in the JSON" {
  report = judged(
    `area <= 35% of lot when lot < 900 variance "V" for parcel "7" from 2020-01-01 `
      + `relaxes "§1" to area <= 20.25 per wells provided units <= 1`,
    "lot = 100 wells = 2 proposed.area = 40 proposed.units = {each(1, 2)}",
  )
  expect "{report}".contains("§1 (district R1: area <= 35% of lot when lot < 900; here 35),\n")
  expect "{report}".ends_with(
    "V (variance: area <= 20.25 per wells provided units <= 1; here 40.5)\n"
  )
  expect json.encode(report).contains(`when lot < 900","figure":"35"}`)
  expect json.encode(report).contains(`provided units <= 1","figure":"40.5"}`)
}

test "the printed figure meets its limit, and the next value past it doesn't" (
  n: u16,
  m: u8,
  size: u8,
) {
  (fact, step) = each(("area", 1), ("units", 100))
  (base, stated) = each(("lot", Hundredths.units(size).text()), ("wells", "{size}"))
  (side, outward) = each(("<=", 1), (">=", -1))
  limit = "{fact} {side} {Hundredths.units(n)} per {Hundredths.units(Int(m) + 1)} {base}"
  printed = shown(limit, "{base} = {stated}") else panic("no figure")
  proposes = "{base} = {stated} proposed.{fact} = "
  expect judged(limit, proposes + printed).verdict == :compliant

  past = (Hundredths.read(printed) else panic("not a number")).units + step * outward
  if past < 0 { return }
  expect judged(limit, proposes + Hundredths.units(past).text().without_trailing_zeros()).verdict
    == :noncompliant
}

type Hundredths = Decimal(2)
