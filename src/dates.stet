// Which date goes with a fact. There are three questions, whose answers differ on purpose. The
// first row that fits applies.
//
//   The fact                           start_of   known_from   added_by
//   has a `since` date                 that date  that date    that date
//   is a `since` date                  `built`    itself       itself
//   is `built`                         `built`    none         `built`
//   is the building's, and is the
//     base of the provision's limit    `built`    none         `built`
//   is any other                       `built`    none         none
//
// Every feature needs a start, so that falls back on `built`. But a fact with no date is taken
// never to have changed, so it's known on every day, and naming it adds nothing.
import ./book { Book }
import ./conditions { Test }
import ./facts { FactId }

// Whether some fact is declared `since` this one. `built` may be named there too, but it isn't
// counted, since it's known on every day and never starts again.
pub fn is_since_date(book: Book, date: FactId) -> Bool {
  claim result == (date != book.built and any fact in book.catalog.facts { fact.since == date })

  date != book.built and book.catalog.facts.get(date)?.is_past == true
}

// The date since which a fact has had its existing value.
pub fn start_of(book: Book, fact: FactId) -> FactId {
  claim if fact < book.catalog.facts.size {
    if book.catalog.facts[fact].since is some(date) { result == date } else { result == book.built }
  }

  book.catalog.facts.get(fact)?.since else book.built
}

// The date before which a fact isn't known, if there is one. A `since` date tells of the value that
// began then, so it isn't known any earlier than that value is.
pub fn known_from(book: Book, fact: FactId) -> FactId? {
  claim if book.catalog.facts.get(fact)?.since is some(date) {
    result == date
  } else if is_since_date(book, fact) {
    result == fact
  } else {
    result is none
  }

  book.catalog.facts.get(fact)?.since else if is_since_date(book, fact) { fact } else { none }
}

// The date before which no day earns rights, if this fact is a trigger of a provision that sets
// `standard`. A base adds `built` because a building has no size until it's built.
pub fn added_by(book: Book, standard: Test, fact: FactId) -> FactId? {
  claim if book.catalog.facts.get(fact) is some(named) {
    if named.since is not none {
      result == named.since
    } else if standard.rate_of() == fact and named.scope is :building {
      result == book.built
    } else if fact == book.built or any other in book.catalog.facts { other.since == fact } {
      result == fact
    } else {
      result is none
    }
  } else {
    result is none
  }

  is_building_base = standard.rate_of() == fact and book.catalog.facts.get(fact)?.scope == :building
  if is_building_base or fact == book.built { start_of(book, fact) } else { known_from(book, fact) }
}

// Whether this date starts again when a proposal changes a fact that has it.
pub fn is_renewable(book: Book, date: FactId) -> Bool {
  // `built` never does, and nor does a date that a parcel fact shares, or anything but a `since`
  // date.
  claim if result {
    date != book.built and book.catalog.facts.get(date)?.is_past == true
  }

  claim every fact in book.catalog.facts {
    if fact.since == date and fact.scope is :parcel { not result }
  }

  is_since_date(book, date)
    and book.catalog.facts.all(fact => fact.since != date or fact.scope is :building)
}

// Whether this date goes when the building is torn down.
pub fn is_building_date(book: Book, date: FactId) -> Bool {
  date == book.built or is_renewable(book, date)
}
