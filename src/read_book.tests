const preamble = """
  districts R1, R2
  overlays highest first: flood, historic
  grandfathering "§9"
  parcel corner: yes or no
  building height: number

  """

// The citations of the first requirement's provisions, from the highest precedence down.
fn ranking(rules: Str) -> List<Text> {
  read_book(preamble + rules).requirements[0].provisions.map(provision => provision.citation)
}

fn refusal(rules: Str) -> Text {
  _ = read_book(preamble + rules) catch e { return e.message }
  "accepted"
}

test "a rule keeps its source and its wording" {
  rules = `district R1, R2 from 1960-01-01 rule "§1" sets tall: height <= 35  when corner is yes`
  provision = read_book(preamble + rules).requirements[0].provisions[0]
  expect provision.source == "district R1, R2"
  expect provision.wording == "height <= 35 when corner is yes"

  overlaid = read_book(preamble + `overlay flood from 1970-01-01 rule "§2" adds low: waived`)
  expect overlaid.requirements[0].provisions[0].source == "overlay flood"
}

test "a later date outranks an earlier one, and then a later line does" {
  rules = """
    district R1 from 1990-01-01
      rule "amended" sets tall: height <= 30
    district R1 from 1960-01-01
      rule "general" sets tall: height <= 35
      rule "exception" sets tall: waived when corner is yes
    """
  expect ranking(rules) == ["amended", "exception", "general"]
}

test "an exception above its general rule is refused" {
  exception = `district R1 from 1960-01-01 rule "a" sets tall: waived when corner is yes `
  expect refusal(exception + `district R2, R1 from 1960-01-01 rule "b" sets tall: height <= 35`)
    == `this rule can never control, because "b" comes later and covers all that it does`
  expect refusal(exception + `district R2 from 1960-01-01 rule "b" sets tall: waived`) == "accepted"
  expect refusal(exception + `rule "b" sets tall: waived repealed 1970-01-01`) == "accepted"
}

// Whether a book is refused because its second rule hides its first.
fn is_hidden(first: Str, second: Str, areas: (Str, Str) = ("R1", "R1")) -> Bool {
  message = refusal(
    "district {areas.0} from 1960-01-01 rule \"a\" sets tall: waived {first} "
      + "district {areas.1} from 1960-01-01 rule \"b\" sets tall: height <= 35 {second}"
  )
  expect message == "accepted" or message.starts_with("this rule can never control")
  message != "accepted"
}

test "a rule is hidden by a later line that lasts at least as long" {
  expect is_hidden("repealed 1970-01-01", each("", "repealed 1970-01-01", "repealed 1970-01-02"))
  expect not is_hidden(each("", "repealed 1970-01-01"), "repealed 1969-12-31")
}

test "a rule is hidden only by a line that covers its condition and all of its districts" {
  expect is_hidden("when corner is yes", "when corner is yes")
  expect not is_hidden(each("", "when corner is yes"), "when corner is no")
  expect not is_hidden("", "", areas: ("R1, R2", each("R1", "R2")))
}

test "mistakes are refused" {
  heading = "district R1 from 1960-01-01 "
  expect refusal(`rule "a" sets tall: waived`) == "a rule has to come under a heading"
  expect refusal("district R3 from 1960-01-01") == "`district` must be one of R1, R2"
  expect refusal("district R1") == "expected `from`"
  expect refusal(heading + `rule "a" sets tall: waived rule "a" sets low: waived`)
    == `"a" is already the citation of something else`
  expect refusal(heading + `rule "a" sets tall: waived repealed 1960-01-01`)
    == "this has to be after the day that it took effect"
  expect refusal(heading + `rule "a" sets tall: height <= 35 ft`) == "unexpected `ft`"
}

test "overlays rank as the user lists them, and above districts, whatever their dates" {
  rules = """
    overlay flood from 1970-01-01 rule "flood" replaces tall: height <= 45
    overlay historic from 1980-01-01 rule "historic" replaces tall: height <= 28
    district R1 from 1990-01-01 rule "base" sets tall: height <= 35
    """
  expect ranking(rules) == ["flood", "historic", "base"]
}

test "an overlay has to add what's new, and replace what isn't" {
  base = `district R1 from 1960-01-01 rule "a" sets tall: waived overlay flood from 1970-01-01 `
  expect refusal(base + `rule "b" replaces tal: waived`)
    == "no rule sets or adds `tal`, so it can't be replaced"
  expect refusal(base + `rule "b" adds tall: waived`)
    == "district R1 already has `tall`, so replace it or use another name"
  expect refusal(base + `rule "b" sets tall: waived`)
    == "a district `sets` a requirement, and an overlay `adds` or `replaces` one"
  expect refusal(
    `district R1 from 1960-01-01 rule "a" ` + each("adds", "replaces") + " tall: waived"
  ) == "a district `sets` a requirement, and an overlay `adds` or `replaces` one"
  expect read_book(
    "districts R1 overlays highest first: " + each("built", "district")
  ) fails scan.ParseError { .. }
  expect refusal("overlay coast from 1970-01-01")
    == "`coast` isn't listed after `overlays highest first:`"

  added = base + `rule "b" adds low: waived overlay historic from 1970-01-01 `
  expect refusal(added + `rule "c" replaces low: waived`) == "accepted"
  expect refusal(added + `rule "c" adds low: waived`).contains("already has `low`")
}

test "a variance has to name a rule, and relax the limit that the rule sets" {
  grant = """
    building depth: number
    district R1 from 1960-01-01 rule "a" sets tall: height <= 35
    variance "V" for parcel "7" from 2000-01-01

    """
  expect refusal(grant + `relaxes "a" to height <= 40`) == "accepted"
  expect refusal(grant + `relaxes "b" to height <= 40`) == `no rule above has the citation "b"`
  expect refusal(grant + `relaxes "a" to ` + each("depth <= 40", "height >= 40"))
    == `this isn't the limit that "a" sets: height <= 35`
  expect refusal(grant + `relaxes "a" to height <= 40 variance "a"`)
    == `"a" is already the citation of something else`
  expect refusal(grant + "provided corner is yes") == "expected `relaxes`"
}

test "a variance names a citation exactly, and can't turn a least value or a waiver around" {
  rules = """
    district R1 from 1960-01-01
      rule "§10" sets tall: waived
      rule "§1" sets low: height >= 20
    variance "V" for parcel "7" from 2000-01-01

    """
  expect refusal(rules + `relaxes "§1" to height >= 10`) == "accepted"
  expect refusal(rules + `relaxes "§" to height >= 10`) == `no rule above has the citation "§"`
  expect refusal(rules + `relaxes "§1" to height <= 10`)
    == `this isn't the limit that "§1" sets: height >= 20`
  expect refusal(rules + `relaxes "§10" to height <= 10`)
    == `this isn't the limit that "§10" sets: waived`
}

test "a variance relaxes a provision only once" {
  grant = """
    building depth: number
    district R1 from 1960-01-01
      rule "§1" sets tall: height <= 35
      rule "§2" sets deep: depth <= 50
    variance "V" for parcel "7" from 2000-01-01 relaxes "§1" to height <= 40

    """
  between = each("", `relaxes "§2" to depth <= 60 `)
  again = `relaxes "§1" to ` + each("height <= 40", "height <= 80% of depth", "depth <= 60")
  expect refusal(grant + between + again)
    == "\"V\" relaxes \"§1\" more than once, and a further limit belongs after `provided`"
}

test "a book has to cite its grandfather clause, once" {
  expect refusal(`grandfathering "§10"`) == "this is stated twice"
  expect read_book("districts R1") fails scan.ParseError {
    message: `cite the clause on existing buildings, as in: grandfathering "§9.1"`,
    ..,
  }
}

// Whether a book is refused because "a" ends the day before "b" starts.
fn skips_a_day(first: Str, second: Str, between: Str = "") -> Bool {
  message = refusal(
    `district R1, R2 from 1950-01-01 rule "base" sets tall: height <= 99 `
      + "{first} from 1960-01-01 rule \"a\" {verb(first)} tall: waived repealed 1989-12-31 {between} "
      + "{second} from 1990-01-01 rule \"b\" {verb(second)} tall: waived when corner is yes"
  )
  expect message == "accepted" or message.starts_with(`"a" is repealed one day before "b" takes`)
  message != "accepted"
}

fn verb(heading: Str) -> Str {
  if heading.starts_with("overlay") { "replaces" } else { "sets" }
}

test "a gap of one day is refused in the same overlay or a shared district, and nowhere else" {
  expect skips_a_day("overlay flood", "overlay flood")
  expect skips_a_day(each("district R2", "district R1, R2"), each("district R2", "district R2, R1"))
  expect not skips_a_day("district R2", each("district R1", "overlay flood"))
  expect not skips_a_day("overlay flood", each("district R2", "overlay historic"))
}

test "a gap of one day is refused even if a third rule fills it, but not between requirements" {
  filler = `district R1 from 1989-12-31 rule "c" sets tall: height <= 40`
  expect skips_a_day("district R1", "district R1", between: filler)
  expect refusal("""
    district R1 from 1960-01-01 rule "a" sets tall: waived repealed 1989-12-31
    district R1 from 1990-01-01 rule "b" sets low: waived
    """)
    == "accepted"
}
