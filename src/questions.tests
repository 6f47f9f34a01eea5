import ./logic/answer
import ./read_book { read_book }
import ./read_proposal { read_proposal }
import ./syntax

// Whether a condition is true of a proposal: yes, no, or the facts that it depends on.
fn ask(condition: Str, stated: Str) -> Text {
  rules = read_book(
    `districts R1, R2 grandfathering "§9" parcel lot: number building area: number building units: count`
  )
  case = read_proposal(Frozen.of(rules), "parcel \"7\" as of 2027-01-06 {stated}")
  var input = syntax.scanner(condition)
  question =
    satisfies(case, conditions.read_condition(edit input, case.book.catalog), present(case))
  match answer.decide([question], case.ranges) {
    :yes => "yes"
    :no => "no"
    :depends_on(variables) => variables.map(variable => case.name_of(variable)).join(", ")
  }
}

test "a limit includes its boundary, and a strict comparison doesn't" {
  expect ask(each("area <= 35", "area >= 35", "area < 35.01"), "proposed.area = 35") == "yes"
  expect ask(each("area < 35", "area > 35", "area >= 35.01"), "proposed.area = 35") == "no"
}

test "a percentage is exact" {
  expect ask("area <= 33.33% of lot", "lot = 3000 proposed.area = 999.90") == "yes"
  expect ask("area <= 33.33% of lot", "lot = 3000 proposed.area = 999.91") == "no"
  expect ask("area <= 50% of lot", "lot = 2000 to 9000 proposed.area = 1000") == "yes"
  expect ask("area <= 50% of lot", "proposed.area = 1000") == "lot"
}

test "what can't happen isn't left open" {
  expect ask("units > 2 and units < 3", "") == "no"
  expect ask("district is R1 or district is R2", "") == "yes"
  expect ask("area <= 30% of lot and area > 40% of lot", "") == "no"
  expect ask("area <= 30% of lot and area > 300 and lot <= 1000", "") == "no"
}
