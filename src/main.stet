// The command that drives the library.
import cli
import io
import json
import system
import ./zoning

// Judges a building proposal against a town's zoning rules. Exits with 0 if it's compliant, 1 if
// it's noncompliant, 3 if that is undetermined, 2 for bad input and 4 if the output was lost.
data Options {
  rules: cli.File,           // the town's rule book
  proposal: cli.FileOrDash,  // the proposal, or - for standard input
  json: Bool,                // print the report as JSON
}

Options is cli.Cli { rules as "RULES", proposal as "PROPOSAL" }

type BadInput { message: Text }

table exit_code(verdict: zoning.Verdict) -> u8 {
  :compliant    => 0
  :noncompliant => 1
  :undetermined => 3
}

// Reads standard input if there's no path.
fn read_text(path: Path?) -> Text {
  bytes = io.reader_or_stdin(path).read_all() catch e { fail BadInput { message: "{e}" } }
  bytes.into_text() else fail BadInput { message: "{label(path)}: this isn't UTF-8 text" }
}

fn label(path: Path?) -> Text {
  if path is some(named) { "{named}" } else { "standard input" }
}

fn located(path: Path?, mistake: zoning.Mistake) -> BadInput {
  BadInput { message: "{label(path)}:{mistake.line}:{mistake.column}: {mistake.message}" }
}

fn load(rules_path: Path, proposal_path: Path?) -> zoning.Proposal {
  rules_text = read_text(rules_path)
  rules = zoning.read_rules(rules_text) catch e { fail located(rules_path, e) }
  proposal_text = read_text(proposal_path)
  zoning.read_proposal(rules, proposal_text) catch e { fail located(proposal_path, e) }
}

fn main() -> u8 {
  options = cli.read<Options>("zoning") catch e { return cli.report(e) }
  proposal = load(options.rules.path(), options.proposal.path()) catch e {
    return io.report(2, "zoning: {system.unquoted_line(e.message)}")
  }

  report = zoning.evaluate(proposal)
  output = if options.json { "{json.encode(report)}\n" } else { "{report}" }
  io.write_stdout(output) catch e { return io.report(4, "zoning: the output was lost: {e}") }

  exit_code(report.verdict)
}
