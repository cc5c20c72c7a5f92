// Adds up the tallies by day and species, a packet's worth at a time.
import time
import server/store
import ./key_order
import ./state { is_about, State }
import ./tally { Observer, Subject, Tally, TallyKey }

pub const page_size = 12

pub data Query {
  day: time.DayNumber? = none,  // every day by default
  observer: Observer? = none,   // the whole ridge by default
  after: Subject? = none,       // the last subject of the previous page
}

pub data Total { subject: Subject, birds: Int }

// Totals of zero are included, so that a page never takes a search through many subjects.
pub data Page { totals: List<Total>, has_more: Bool }

spec fn Query.asks_for(self, subject: Subject) -> Bool {
  (@day is none or @day == subject.day) and (@after is not some(after) or after < subject)
}

spec fn Query.has_begun_at(self, subject: Subject) -> Bool {
  (@day is not some(day) or day <= subject.day) and (@after is not some(after) or after < subject)
}

fn rows_from(state: State, query: Query) -> store.Iter<TallyKey, Tally> {
  claim every key: TallyKey {
    result.plan.rows.get(key)
      == if query.has_begun_at(key.0) { state.tallies.row(key) } else { none }
  }

  var rows = state.tallies.all()
  if query.after is some(subject) {
    proof key_order.around_subject(subject)
    rows = rows.after(subject)
  }

  if query.day is some(day) {
    proof key_order.around_subject(tally.first_subject_on(day))
    rows = rows.from(tally.first_subject_on(day))
  }

  rows
}

spec fn is_in_order(totals: [Total]) -> Bool {
  every i in 0..totals.size {
    every j in 0..i { totals[j].subject < totals[i].subject }
  }
}

pub fn page(state: State, query: Query) -> Page {
  // **Sums.** Each total is the sum of all of its tallies, so none is split between two pages.
  claim every total in result.totals { total.birds == state.birds(total.subject, query.observer) }

  // **Lines.** Each was asked for, and comes once. One is left out only if it's on a later page.
  claim every total in result.totals { query.asks_for(total.subject) }
  claim is_in_order(result.totals)
  claim every key: TallyKey {
    if state.tallies.row(key) is not none and query.asks_for(key.0) {
      result.totals.any(total => total.subject == key.0)
        or (result.has_more and result.totals.last() is some(last) and last.subject < key.0)
    }
  }

  claim result.totals.size <= page_size
  claim if result.has_more { result.totals.size == page_size }

  var totals = List<Total>()
  rows = rows_from(state, query)
  spec var left = rows.plan.rows
  for row in take rows {
    invariant every key: TallyKey { left.has(key) == _rest.rows_left().has(key) }
    invariant totals.size <= page_size and is_in_order(totals)
    invariant every total in totals { query.asks_for(total.subject) }
    invariant every key: TallyKey {
      if left.has(key) {
        every total in totals { total.subject <= key.0 }
      }
    }

    invariant every key: TallyKey {
      if state.tallies.row(key) is not none and query.asks_for(key.0) and not left.has(key) {
        totals.any(total => total.subject == key.0)
      }
    }

    invariant every total in totals {
      total.birds == birds_read(state, left, total.subject, query.observer)
    }

    (subject, observer, _) = row.key()
    if query.day is some(day) and subject.day != day { break }
    proof read_one_more(state, left, row.key(), query.observer)
    spec left = left.without(row.key())
    if totals.last()?.subject != subject {
      if totals.size == page_size { return Page { totals, has_more: true } }
      totals.push(Total { subject, birds: 0 })
    }

    if query.observer is none or query.observer == observer {
      totals[totals.size - 1].birds += row.value().count()
    }
  }

  Page { totals, has_more: false }
}

// ## For the proof of `page`

// The part of a total that a walk has passed, if these rows are left.
spec fn birds_read(
  state: State,
  left: SpecMap<TallyKey, Tally>,
  subject: Subject,
  observer: Observer?,
) -> Int {
  state.tallies.entries().sum(row => if is_about(row.0, subject, observer) and not left.has(row.0) {
    row.1.count()
  } else {
    0
  })
}

proof fn read_one_more(
  state: State,
  left: SpecMap<TallyKey, Tally>,
  key: TallyKey,
  observer: Observer?,
) {
  require left.has(key)
  claim every subject: Subject {
    birds_read(state, left.without(key), subject, observer)
      == birds_read(state, left, subject, observer)
        + if is_about(key, subject, observer) { state.tally(key).count() } else { 0 }
  }
}

proof fn read_all_or_none(
  state: State,
  left: SpecMap<TallyKey, Tally>,
  subject: Subject,
  observer: Observer?,
) {
  about birds_read(state, left, subject, observer)
  claim if every row in state.tallies.entries() { row.0.0 != subject or not left.has(row.0) } {
    birds_read(state, left, subject, observer) == state.birds(subject, observer)
  }

  claim if every row in state.tallies.entries() { row.0.0 != subject or left.has(row.0) } {
    birds_read(state, left, subject, observer) == 0
  }
}
