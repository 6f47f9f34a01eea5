import ./read_book { read_book }
import ./read_proposal { read_proposal }

const rules = """
  districts R1, R2
  grandfathering "§9"
  parcel corner: yes or no
  building height: number
  district R1 from 1960-01-01
    rule "first" sets tall: height <= 50
  district R1 from 1990-01-01
    rule "amended" sets tall: height <= 35
    rule "corner" sets tall: height <= 40 when corner is yes
  """

fn cited(stated: Str) -> List<Text> {
  case = read_proposal(
    Frozen.of(read_book(rules)),
    "parcel \"7\" as of 2027-01-06 no existing building {stated}",
  )
  tall = case.book.requirements[0]
  var lines = possible_rulings(case, tall)
    .map(ruling => "{tall.provisions[ruling.at].citation} {ruling.basis.name}")
  if may_not_apply(case, tall) { lines.push("none") }
  lines
}

test "with all the facts, one provision is cited" {
  expect cited("district = R1 corner = no proposed.height = 38") == ["amended violated"]
  expect cited("district = R1 corner = yes proposed.height = 38") == ["corner met"]
  expect cited("district = R2") == ["none"]
}

test "with facts missing, each that could control is cited, but not one that's superseded" {
  expect cited("district = R1 proposed.height = 38") == ["corner met", "amended violated"]
  expect cited("corner = no") == ["amended met", "amended violated", "none"]
}
