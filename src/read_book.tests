const preamble = "districts R1, R2\nparcel corner: yes or no\nbuilding height: number\n"

// The citations of the first requirement's provisions, from the highest precedence down.
fn ranking(rules: Str) -> List<Text> {
  read_book(preamble + rules).requirements[0].provisions.map(provision => provision.citation)
}

fn refusal(rules: Str) -> Text {
  _ = read_book(preamble + rules) catch e { return e.message }
  "accepted"
}

test "a rule keeps its source and its wording" {
  rules = `district R1, R2 from 1960-01-01 rule "§1" sets tall: height <= 35  when corner is yes`
  provision = read_book(preamble + rules).requirements[0].provisions[0]
  expect provision.source == "district R1, R2"
  expect provision.wording == "height <= 35 when corner is yes"
}

test "a later date outranks an earlier one, and then a later line does" {
  rules = """
    district R1 from 1990-01-01
      rule "amended" sets tall: height <= 30
    district R1 from 1960-01-01
      rule "general" sets tall: height <= 35
      rule "exception" sets tall: waived when corner is yes
    """
  expect ranking(rules) == ["amended", "exception", "general"]
}

test "an exception above its general rule is refused" {
  exception = `district R1 from 1960-01-01 rule "a" sets tall: waived when corner is yes `
  expect refusal(exception + `district R2, R1 from 1960-01-01 rule "b" sets tall: height <= 35`)
    == `this rule can never control, because "b" comes later and covers all that it does`
  expect refusal(exception + `district R2 from 1960-01-01 rule "b" sets tall: waived`) == "accepted"
  expect refusal(exception + `rule "b" sets tall: waived repealed 1970-01-01`) == "accepted"
}

test "mistakes are refused" {
  heading = "district R1 from 1960-01-01 "
  expect refusal(`rule "a" sets tall: waived`) == "a rule has to come under a heading"
  expect refusal("district R3 from 1960-01-01") == "`district` must be one of R1, R2"
  expect refusal("district R1") == "expected `from`"
  expect refusal(heading + `rule "a" sets tall: waived rule "a" sets low: waived`)
    == `"a" is already the citation of something else`
  expect refusal(heading + `rule "a" sets tall: waived repealed 1960-01-01`)
    == "this has to be after the day that it took effect"
  expect refusal(heading + `rule "a" sets tall: height <= 35 ft`) == "unexpected `ft`"
}
