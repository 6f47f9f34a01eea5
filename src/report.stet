// The answer for a proposal, in the rule book's own names.
import json { Json }
import time
import ./book { Provision, Requirement, Variance }
import ./compliance { Basis, always_fails, always_passes, could_change, is_allowed }
import ./conflicts
import ./figures
import ./logic/answer { Answer }
import ./logic/formula { Variable, World }
import ./logic/region { fits }
import ./proposal { Proposal }
import ./questions { controls, present }
import ./reasons { is_reason }
import ./rulings

pub type Verdict = compliant | noncompliant | undetermined

pub data Report {
  parcel: Text,
  as_of: time.Date,
  verdict: Verdict,

  // The facts that could change the verdict. It's empty unless that is undetermined.
  missing_facts: List<Text>,

  // If the proposal fails though no one requirement must, these can't all be met together.
  conflict: List<Text>,

  // One for each requirement that may apply.
  findings: List<Finding>,
}

pub data Finding {
  requirement: Text,
  verdict: Verdict,
  missing_facts: List<Text>,

  // Just one, unless the missing facts leave open which provision controls, or how.
  rulings: List<Ruling>,

  // Whether the missing facts leave open that no provision applies at all.
  may_not_apply: Bool,
}

// `exception` is the variance, grandfather clause or tolerance that the basis speaks of, if it
// does.
pub data Ruling { provision: Authority, basis: Basis, exception: Authority? }

// `figure` is what its limit comes to for the proposed building, if that's a rate whose base is
// known.
pub data Authority { citation: Text, source: Text, wording: Text, figure: Text? = none }

pub Report is Json

pub spec fn is_exact(verdict: Verdict, case: Proposal, requirements: [Requirement]) -> Bool {
  (verdict is :compliant) == always_passes(case, requirements)
    and (verdict is :noncompliant) == always_fails(case, requirements)
}

// Whether these are the names of the facts that could change the result, and of no others.
pub spec fn names_what_matters(names: [Text], case: Proposal, requirements: [Requirement]) -> Bool {
  (every variable: Variable {
    if could_change(case, requirements, variable) { names.has(case.name_of(variable)) }
  })
    and every name in names {
      any variable: Variable {
        could_change(case, requirements, variable) and name == case.name_of(variable)
      }
    }
}

// Whether the ruling cites the provision that controls in this world, with the result that it
// gives, the true reason, and the exception that the reason speaks of.
pub spec fn cites_truly(
  ruling: Ruling,
  case: Proposal,
  requirement: Requirement,
  at: Size,
  world: [Int],
) -> Bool {
  fits(world, case.ranges)
    and controls(case, requirement, at, present(case), world)
    and quotes(ruling.provision, requirement.provisions[at])
    and ruling.basis.passes == is_allowed(case, requirement, at, world)
    and any variance: Variance? {
      is_reason(ruling.basis, variance, case, requirement, at, world)
        and cites_exception(ruling, variance, case, requirement.provisions[at])
    }
}

pub spec fn quotes(cited: Authority, provision: Provision) -> Bool {
  cited.citation == provision.citation
    and cited.source == provision.source
    and cited.wording == provision.wording
}

pub spec fn cites_exception(
  ruling: Ruling,
  variance: Variance?,
  case: Proposal,
  provision: Provision,
) -> Bool {
  match ruling.basis {
    :met | :waived | :violated => ruling.exception is none
    :grandfathered | :beyond_grandfathering =>
      ruling.exception is some(cited) and cited.citation == case.book.grandfather_clause
    :within_variance | :beyond_variance | :variance_conditions_unmet => ruling.exception
        is some(cited)
      and variance is some(granted)
      and cited.citation == granted.citation
      and cited.wording == granted.wording
    :within_tolerance => ruling.exception is some(cited)
      and provision.standard is some(standard)
      and case.book.tolerances.get(standard.fact) is some(tolerance)
      and cited.citation == tolerance.citation
      and cited.wording == tolerance.wording
  }
}

pub spec fn is_finding_on(finding: Finding, case: Proposal, requirement: Requirement) -> Bool {
  finding.requirement == requirement.name
    and is_exact(finding.verdict, case, [requirement])
    and names_what_matters(finding.missing_facts, case, [requirement])
    and finding.missing_facts.is_empty() == (finding.verdict is not :undetermined)
    and cites_exactly(finding.rulings, case, requirement)
    and finding.may_not_apply == rulings.could_lack_provision(case, requirement)
}

// Whether every ruling could be the true one, and the true one is always among them.
pub spec fn cites_exactly(cited: [Ruling], case: Proposal, requirement: Requirement) -> Bool {
  cited.size > 0
    and (every ruling in cited {
      any world: World, at: Size { cites_truly(ruling, case, requirement, at, world) }
    })
    and every world: World, at: Size {
      if fits(world, case.ranges) and controls(case, requirement, at, present(case), world) {
        any ruling in cited { cites_truly(ruling, case, requirement, at, world) }
      }
    }
}

pub spec fn never_applies(case: Proposal, requirement: Requirement) -> Bool {
  every world: World, at: Size {
    not (fits(world, case.ranges) and controls(case, requirement, at, present(case), world))
  }
}

pub fn evaluate(case: Proposal) -> Report {
  claim is_exact(result.verdict, case, case.book.requirements)
  claim names_what_matters(result.missing_facts, case, case.book.requirements)
  claim result.missing_facts.is_empty() == (result.verdict is not :undetermined)
  claim every finding in result.findings {
    any requirement in case.book.requirements { is_finding_on(finding, case, requirement) }
  }

  claim every requirement in case.book.requirements {
    never_applies(case, requirement)
      or any finding in result.findings { is_finding_on(finding, case, requirement) }
  }

  // A failure is always explained, by a requirement that fails alone or else by a conflict.
  claim result.conflict.is_empty()
    == (result.verdict is not :noncompliant
      or any finding in result.findings { finding.verdict is :noncompliant })
  claim result.conflict.is_empty() or conflicts.is_conflict(result.conflict, case)

  var findings = List<Finding>()
  for requirement in case.book.requirements {
    if finding_for(case, requirement) is some(finding) { findings.push(finding) }
  }

  whole = compliance.judge(case, case.book.requirements)
  is_unexplained = whole is :no and findings.all(finding => finding.verdict is not :noncompliant)
  Report {
    parcel: case.parcel,
    as_of: case.as_of,
    verdict: verdict_of(whole),
    missing_facts: missing_facts(case, whole),
    conflict: if is_unexplained { conflicts.smallest(case) } else { [] },
    findings,
  }
}

// This is none if the requirement doesn't apply, whatever the missing facts are.
fn finding_for(case: Proposal, requirement: Requirement) -> Finding? {
  claim if result is some(finding) {
    is_finding_on(finding, case, requirement)
  } else {
    never_applies(case, requirement)
  }

  possible = rulings.possible_rulings(case, requirement)
  if possible.is_empty() { return none }
  judged = compliance.judge(case, [requirement])
  Finding {
    requirement: requirement.name,
    verdict: verdict_of(judged),
    missing_facts: missing_facts(case, judged),
    rulings: possible.map(ruling => Ruling {
      provision: authority(case, requirement.provisions[ruling.at]),
      basis: ruling.basis,
      exception: exception(case, requirement.provisions[ruling.at], ruling),
    }),
    may_not_apply: rulings.may_not_apply(case, requirement),
  }
}

fn authority(case: Proposal, provision: Provision) -> Authority {
  Authority {
    citation: provision.citation,
    source: provision.source,
    wording: provision.wording,
    figure: figures.written(case, provision.standard),
  }
}

fn exception(case: Proposal, provision: Provision, ruling: rulings.Ruling) -> Authority? {
  if ruling.basis is :grandfathered | :beyond_grandfathering {
    return Authority {
      citation: case.book.grandfather_clause,
      source: "grandfathering",
      wording: "what was lawful may continue, but not grow worse",
    }
  }

  if ruling.basis is :within_tolerance {
    tolerance = try case.book.tolerances.get(try provision.standard?.fact)
    return Authority {
      citation: tolerance.citation,
      source: "tolerance",
      wording: tolerance.wording,
    }
  }

  variance = try ruling.variance
  Authority {
    citation: variance.citation,
    source: "variance",
    wording: variance.wording,
    figure: figures.written(case, variance.limit),
  }
}

table verdict_of(judged: Answer) -> Verdict {
  :yes           => :compliant
  :no            => :noncompliant
  :depends_on(_) => :undetermined
}

fn missing_facts(case: Proposal, judged: Answer) -> List<Text> {
  :depends_on(variables) = judged else return []
  variables.map(variable => case.name_of(variable))
}

Report is Shown {
  fn text(self) -> Text {
    var out = "Parcel {@parcel}, as of {@as_of}: {headline(@verdict, @missing_facts)}\n"
    if not @conflict.is_empty() {
      out.add("Whatever the missing facts are, one of these fails: {@conflict.join(", ")}\n")
    }

    if @findings.is_empty() { out.add("No requirement applies.\n") }
    for finding in @findings { out.add("\n{finding.description()}") }
    out
  }
}

fn headline(verdict: Verdict, missing: [Text]) -> Text {
  if missing.is_empty() { verdict.name } else { "{verdict.name}, missing {missing.join(", ")}" }
}

fn Finding.description(self) -> Text {
  var lines = @rulings.map(ruling => ruling.description())
  if @may_not_apply { lines.push("no provision applies") }

  var out = "{@requirement}: {headline(@verdict, @missing_facts)}\n"
  for at, line in lines {
    lead = if lines.size == 1 { "" } else if at == 0 { "either " } else { "or " }
    out.add("  {lead}{line}\n")
  }

  out
}

fn Ruling.description(self) -> Text {
  // A failure is never worded as a pass, or a pass as a failure.
  claim result.starts_with("violates ") == not @basis.passes
  claim if @exception is some(cited) {
    result.ends_with(" {phrases(@basis).1} {cited.description()}")
  }

  (opening, link) = phrases(@basis)
  line = "{opening} {@provision.description()}"
  if @exception is some(cited) { "{line},\n    {link} {cited.description()}" } else { line }
}

// What comes before the provision, and before the exception.
table phrases(basis: Basis) -> (Str, Str) {
  :met                       => ("meets", "")
  :waived                    => ("is exempt under", "")
  :within_variance           => ("departs from", "but is within")
  :grandfathered             => ("departs from", "but is protected by")
  :within_tolerance          => ("departs from", "but is within")
  :beyond_grandfathering     => ("violates", "and goes beyond")
  :beyond_variance           => ("violates", "and goes beyond")
  :variance_conditions_unmet => ("violates", "and misses the conditions of")
  :violated                  => ("violates", "")
}

// After "but" comes an exception that saves the proposal, and after "and" one that doesn't.
claim every basis: Basis {
  phrases(basis).1.starts_with("but ")
    == (basis is :within_variance | :grandfathered | :within_tolerance)
}

fn Authority.description(self) -> Text {
  here = @figure.map(figure => "; here {figure}") else ""
  "{@citation} ({@source}: {@wording}{here})"
}
