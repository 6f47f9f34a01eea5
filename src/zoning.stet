// Judges building proposals against a town's zoning rules. This module is the library's interface.
//
//   rules = zoning.read_rules(rule_book_text)
//   var proposal = zoning.read_proposal(rules, proposal_text)
//   proposal.state("proposed.height", "30 to 32")
//   report = zoning.evaluate(proposal)
import scan
import time
import ./book
import ./compliance
import ./harms  // Only for its proofs, which a build of the library should include.
import ./proposal
import ./read_book
import ./read_proposal as proposal_reader
import ./report

// Copying this is cheap, and any number of proposals can share it.
pub type Rules { book: Frozen<book.Book> }

pub type Proposal = proposal.Proposal
pub type Report = report.Report
pub type Finding = report.Finding
pub type Ruling = report.Ruling
pub type Authority = report.Authority
pub type Verdict = report.Verdict
pub type Basis = compliance.Basis

// Text that's refused fails with this. It has a message, a line and a column.
pub type Mistake = scan.ParseError

pub fn read_rules(text: Str) -> Rules { Rules { book: Frozen.of(read_book.read_book(text)) } }

pub fn read_proposal(rules: Rules, text: Str) -> Proposal {
  proposal_reader.read_proposal(rules.book, text)
}

// A proposal of which nothing is known yet. Add facts to it with `state`.
pub fn new_proposal(rules: Rules, parcel: Str, as_of: time.Date) -> Proposal {
  Proposal.new(rules.book, parcel, as_of)
}

pub fn evaluate(case: Proposal) -> Report { report.evaluate(case) }
