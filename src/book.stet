// A town's zoning rules, once they have been read and checked.
import ./conditions { Condition, Test }
import ./facts { Catalog, FactId }
import ./logic/region { Value }
import ./ranking
import ./syntax { Day }

// `until` is the first day on which it's no longer in force.
pub data Period { start: Day, until: Day? }

pub data Provision {
  citation: Text,
  at: Size,      // Where it's written in the book's text.
  source: Text,  // Such as "district R1" or "overlay historic".
  area: Test,    // Which parcels it covers.
  period: Period,
  condition: Condition,
  standard: Test?,  // This is none if the provision waives the requirement.
  wording: Text,
}

// One thing that a proposal is judged on, such as its greatest height. The first provision that
// applies controls it, so they're in order of precedence.
pub data Requirement { name: Text, provisions: List<Provision> }

// One exception to one provision. A grant that relaxes several is held as one of these for each.
pub data Variance {
  citation: Text,
  parcel: Text,
  period: Period,
  relaxes: Text,  // The provision's citation.
  limit: Test,
  condition: Condition,
  wording: Text,
}

// How far a proposal may miss a limit on one fact. The amount is in hundredths.
pub data Tolerance { citation: Text, amount: Value, wording: Text }

pub type Book {
  pub readonly catalog: Catalog,
  pub readonly district: FactId,

  // Each is a yes-or-no fact about the parcel. They're listed from the highest precedence down.
  pub readonly overlays: List<FactId>,

  // The date since which the existing building has been as it is.
  pub readonly built: FactId,
  pub readonly grandfather_clause: Text,  // Its citation.
  pub readonly requirements: List<Requirement>,
  pub readonly variances: List<Variance>,
  pub readonly tolerances: Map<FactId, Tolerance>,
}
  claim @catalog.marks_its_dates(@built)
  claim are_in_order(@requirements, @overlays)
  claim every variance in @variances { names_one_provision(variance, @requirements) }
  claim set_one_limit_each(@variances)

// Whether each requirement is listed once, with its provisions in order of precedence.
pub spec fn are_in_order(requirements: [Requirement], overlays: [FactId]) -> Bool {
  every at, requirement in requirements {
    ranking.is_ranked(requirement.provisions, overlays)
      and every earlier in 0..at { requirements[earlier].name != requirement.name }
  }
}

// Whether just one provision has the citation that a variance names, and its limit is like the
// variance's.
pub spec fn names_one_provision(variance: Variance, requirements: [Requirement]) -> Bool {
  any requirement in requirements {
    any provision in requirement.provisions {
      provision.citation == variance.relaxes
        and provision.standard is some(standard)
        and standard.is_like(variance.limit)
        and every each in requirements {
          every other in each.provisions {
            other.citation != variance.relaxes
              or (each.name == requirement.name and other == provision)
          }
        }
    }
  }
}

// Whether no variance gives a provision two limits, of which a proposal could then keep just one.
pub spec fn set_one_limit_each(variances: [Variance]) -> Bool {
  every variance in variances {
    every other in variances {
      other.citation != variance.citation
        or other.relaxes != variance.relaxes
        or other.limit == variance.limit
    }
  }
}

pub fn Book.new(
  take catalog: Catalog,
  district: FactId,
  take overlays: List<FactId>,
  built: FactId,
  take grandfather_clause: Text,
  take requirements: List<Requirement>,
  take variances: List<Variance>,
  take tolerances: Map<FactId, Tolerance>,
) -> Book {
  proved require catalog.marks_its_dates(built)
  proved require are_in_order(requirements, overlays)
  proved require every variance in variances { names_one_provision(variance, requirements) }
  proved require set_one_limit_each(variances)

  Book {
    catalog,
    district,
    overlays,
    built,
    grandfather_clause,
    requirements,
    variances,
    tolerances,
  }
}

pub spec fn Book.is_same_but_for_tolerances(self, other: Book) -> Bool {
  identical(@catalog, other.catalog)
    and @district == other.district
    and @overlays == other.overlays
    and @built == other.built
    and @requirements == other.requirements
}

// Whether this is the district or an overlay, so that a change in it is a change of law.
pub fn Book.is_zoning(self, fact: FactId) -> Bool { fact == @district or @overlays.has(fact) }

pub fn Period.includes(self, day: Int) -> Bool {
  // It's in force on its first day, and not on the day that it's repealed or expires.
  claim result == if @until is some(end) { @start <= day <= end - 1 } else { day >= @start }

  @start <= day and not (@until is some(until) and until <= day)
}

pub fn Period.lasts_as_long_as(self, other: Period) -> Bool {
  claim if @start == other.start and other.includes(other.start) {
    result == every day: Int {
      if other.includes(day) { @includes(day) }
    }
  }

  until = @until else return true

  // If this one is the shorter, the day that it ends shows that.
  prove not @includes(max(until, @start))
  other.until is some(end) and end <= until
}
