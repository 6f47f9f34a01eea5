import ./read_book { read_book }
import ./read_proposal { read_proposal }

const rules = """
  districts R1, R2
  grandfathering "§9"
  parcel corner: yes or no
  building height: number
  district R1, R2 from 1960-01-01
    rule "general" sets tall: height <= 35
    rule "corner" sets tall: height <= 40 when corner is yes
  district R2 from 2000-01-01
    rule "trial" sets tall: waived repealed 2010-01-01
  """

fn result_on(day: Str, stated: Str) -> Text {
  case = read_proposal(
    Frozen.of(read_book(rules)),
    "parcel \"7\" as of {day} no existing building {stated}",
  )
  match judge(case, case.book.requirements) {
    :yes => "yes"
    :no => "no"
    :depends_on(variables) => variables.map(variable => case.name_of(variable)).join(", ")
  }
}

test "a missing fact is named only if it could change the result" {
  expect result_on("2027-01-06", "proposed.height = 35") == "yes"
  expect result_on("2027-01-06", "proposed.height = 38") == "corner"
  expect result_on("2027-01-06", "proposed.height = 41") == "no"
  expect result_on("2027-01-06", "") == "corner, proposed.height"
}

test "a provision controls from its first day, and not on the day of its repeal" {
  tall = "district = R2 proposed.height = 99"
  expect result_on(each("1959-12-31", "2000-01-01", "2009-12-31"), tall) == "yes"
  expect result_on(each("1960-01-01", "1999-12-31", "2010-01-01"), tall) == "no"
}
