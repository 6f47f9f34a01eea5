// A town's zoning rules, once they have been read and checked.
import ./conditions { Condition, Test }
import ./facts { Catalog, FactId }
import ./syntax { Day }

// `until` is the first day on which it's no longer in force.
pub data Period { start: Day, until: Day? }

pub data Provision {
  citation: Text,
  source: Text,  // Such as "district R1" or "overlay historic".
  area: Test,    // Which parcels it covers.
  period: Period,
  condition: Condition,
  standard: Test?,  // This is none if the provision waives the requirement.
  wording: Text,
}

// One thing that a proposal is judged on, such as its greatest height. The first provision that
// applies controls it, so they're in order of precedence.
pub data Requirement { name: Text, provisions: List<Provision> }

// One exception to one provision. A grant that relaxes several is held as one of these for each.
pub data Variance {
  citation: Text,
  parcel: Text,
  period: Period,
  relaxes: Text,  // The provision's citation.
  limit: Test,
  condition: Condition,
  wording: Text,
}

pub data Book {
  catalog: Catalog,
  district: FactId,
  overlays: List<FactId>,    // Each is a yes-or-no fact about the parcel.
  built: FactId,             // The date since which the existing building has been as it is.
  grandfather_clause: Text,  // Its citation.
  requirements: List<Requirement>,
  variances: List<Variance>,
}

// The date since which a fact has had its existing value.
pub fn Book.start_of(self, fact: FactId) -> FactId {
  claim if fact < @catalog.facts.size {
    if @catalog.facts[fact].since is some(own) { result == own } else { result == @built }
  }

  @catalog.facts.get(fact)?.since else @built
}

pub fn Period.includes(self, day: Int) -> Bool {
  // It's in force on its first day, and not on the day that it's repealed or expires.
  claim result == if @until is some(end) { @start <= day <= end - 1 } else { day >= @start }

  @start <= day and not (@until is some(until) and until <= day)
}
