// The files in examples/, as README.md shows them, and damaged.
import ./zoning

const town: [u8] = embed "../examples/millbrook.rules"
const addition: [u8] = embed "../examples/addition.proposal"

fn judged(rules: [u8], proposal: [u8]) -> zoning.Report {
  zoning.evaluate(
    zoning.read_proposal(zoning.read_rules(rules.utf8_lossy()), proposal.utf8_lossy())
  )
}

test "the addition hangs on when the house was built, and on nothing else" {
  report = judged(town, addition)
  expect report.verdict == :undetermined and report.missing_facts == ["built"]
  expect judged(town, concat([addition, "built = 1987-05-31"])).verdict == :compliant
  expect judged(town, concat([addition, "built = 1987-06-01"])).verdict == :noncompliant
}

// Changes one byte, or cuts the text off there.
fn damaged(text: [u8], position: u16, new_byte: u8?) -> List<u8> {
  var bytes = copy text
  at = Int(position) % bytes.size
  if new_byte is some(byte) { bytes[at] = byte } else { bytes.truncate(at) }
  bytes
}

test "a damaged file is judged or refused, and never panics" (position: u16, new_byte: u8?) {
  _ = judged(damaged(town, position, new_byte), addition) catch zoning.Mistake { .. } {}
  _ = judged(town, damaged(addition, position, new_byte)) catch zoning.Mistake { .. } {}
}

test "a comment that ends with a lone CR doesn't hide the rules after it" {
  rules = "districts R1 grandfathering \"§9\" building height: number\r# Heights\r"
    + "district R1 from 1960-01-01 rule \"§1\" sets tall: height <= 35\r"
  tall = `parcel "7" as of 2027-01-06 no existing building proposed.height = 45`
  expect judged(rules, tall) fails zoning.Mistake {
    message: "a comment's line has to end with LF or CR LF",
    ..,
  }
}

// Everything that Unicode counts as the end of a line, other than LF and CR LF.
const rare_line_ends = ["\r", "\u{b}", "\u{c}", "\u{85}", "\u{2028}", "\u{2029}"]

// Puts a comment on one line, and ends that line in another way.
fn commented(text: [u8], line: Size, ending: Str) -> Text {
  lines = text.utf8_lossy().lines()
  lines[..=line].join("\n") + " # a note{ending}" + lines[line + 1..].join("\n")
}

test "however a comment's line ends, the next line is read or the file is refused" {
  ending = each(rare_line_ends)
  right = judged(town, addition)
  for line in 0..town.utf8_lossy().lines().size {
    expect (judged(commented(town, line, ending), addition) catch _ { right }) == right
  }

  for line in 0..addition.utf8_lossy().lines().size {
    expect (judged(town, commented(addition, line, ending)) catch _ { right }) == right
  }
}

test "a comment may end with LF or CR LF, even after a page break" {
  ending = each("\n", "\r\n", "\u{c}\n", "\r\r\n")
  line = each(0..addition.utf8_lossy().lines().size)
  expect judged(commented(town, line, ending), commented(addition, line, ending))
    == judged(town, addition)
}
