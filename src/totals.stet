// Adds up the tallies by day and species, a packet's worth at a time.
import time
import server/store
import ./key_order
import ./names { observer_meant, plain_observer, plain_subject, subject_meant }
import ./state { is_about, State }
import ./tally { Observer, Subject, subject_of, Tally, TallyKey }

pub const page_size = 12

pub data Query {
  day: time.DayNumber? = none,  // every day by default
  observer: Observer? = none,   // the whole ridge by default
  after: Subject? = none,       // the last subject of the previous page
}

pub data Total { subject: Subject, birds: Int }

// Totals of zero are included, so that a page never takes a search through many subjects.
pub data Page { totals: List<Total>, has_more: Bool }

spec fn Query.asks_for(self, subject: Subject) -> Bool {
  (@day is none or @day == subject.day) and (@after is not some(after) or after < subject)
}

spec fn Query.has_begun_at(self, subject: Subject) -> Bool {
  (@day is not some(day) or day <= subject.day) and (@after is not some(after) or after < subject)
}

fn rows_between(state: State, query: Query, end: Subject?) -> store.Iter<TallyKey, Tally> {
  claim every key: TallyKey {
    result.plan.rows.get(key)
      == if query.has_begun_at(subject_of(key)) and is_before(subject_of(key), end) {
        state.tallies.row(key)
      } else {
        none
      }
  }

  var rows = state.tallies.all()
  if query.after is some(subject) {
    proof key_order.around_subject(subject)
    rows = rows.after(subject)
  }

  if query.day is some(day) {
    proof key_order.around_subject(tally.first_subject_on(day))
    rows = rows.from(tally.first_subject_on(day))
  }

  if end is some(subject) {
    proof key_order.around_subject(subject)
    rows = rows.before(subject)
  }

  rows
}

// Returns the first subject that's asked for and has a respelled tally.
fn first_respelled(state: State, query: Query) -> Subject? {
  claim if result is some(subject) { query.asks_for(subject) }
  claim is_plain_until(state, query, result)

  var rows = state.tallies.all_by(it => it.respelled)
  if query.after is some(subject) {
    proof key_order.around_indexed(subject)
    rows = rows.after(subject)
  }

  if query.day is some(day) {
    proof key_order.around_indexed(tally.first_subject_on(day))
    rows = rows.from(tally.first_subject_on(day))
  }

  key = try rows.limit(1).keys().first()
  subject = plain_subject(subject_of(key))
  if query.day is none or query.day == subject.day { subject } else { none }
}

spec fn is_before(subject: Subject, end: Subject?) -> Bool {
  end is not some(last) or subject < last
}

// Whether no subject that's asked for has a respelled tally, before `end`.
spec fn is_plain_until(state: State, query: Query, end: Subject?) -> Bool {
  every key: TallyKey {
    if state.tallies.row(key) is not none
        and query.asks_for(subject_meant(subject_of(key)))
        and is_before(subject_meant(subject_of(key)), end) {
      subject_meant(subject_of(key)) == subject_of(key)
    }
  }
}

spec fn is_in_order(totals: [Total]) -> Bool {
  every i in 0..totals.size {
    every j in 0..i { totals[j].subject < totals[i].subject }
  }
}

// Whether the subject is on this page, or can be on a later one.
spec fn Page.reaches(self, subject: Subject) -> Bool {
  @totals.any(total => total.subject == subject)
    or (@has_more and every total in @totals { total.subject < subject })
}

pub fn page(state: State, query: Query) -> Page {
  spec observer = query.observer.map(observer_meant)

  // **Sums.** Each total is the sum of all of its tallies, so none is split between two pages.
  claim every total in result.totals { total.birds == state.birds(total.subject, observer) }

  // **Lines.** Each was asked for, and comes once. One is left out only if it's on a later page.
  claim every total in result.totals { query.asks_for(total.subject) }
  claim is_in_order(result.totals)
  claim every key: TallyKey {
    if state.tallies.row(key) is not none and query.asks_for(subject_meant(subject_of(key))) {
      result.reaches(subject_meant(subject_of(key)))
    }
  }

  claim result.totals.size <= page_size
  claim if result.has_more { result.totals.size == page_size }

  // A respelled subject's tallies aren't next to each other, so it's looked up between two walks.
  var totals = List<Total>(), rest = Query { ..query, observer: query.observer.map(plain_observer) }
  loop {
    invariant rest.after == if totals.last() is some(last) { last.subject } else { query.after }
    invariant totals.size <= page_size and is_in_order(totals)

    invariant every key: TallyKey {
      if state.tallies.row(key) is not none and query.asks_for(subject_meant(subject_of(key))) {
        rest.asks_for(subject_meant(subject_of(key)))
          or totals.any(total => total.subject == subject_meant(subject_of(key)))
      }
    }

    respelled = first_respelled(state, rest)
    walked = walk(state, rest, respelled, room: page_size - totals.size)
    totals.extend(walked.totals)
    if walked.has_more { return Page { totals, has_more: true } }

    subject = respelled else return Page { totals, has_more: false }
    if totals.size == page_size { return Page { totals, has_more: true } }
    totals.push(Total { subject, birds: state.count(subject, rest.observer) })
    rest.after = subject
  }
}

// Adds up the subjects before `end`, as many as there's room for, in one pass over their tallies.
fn walk(state: State, query: Query, end: Subject?, room: Int) -> Page {
  proved require room >= 0 and is_plain_until(state, query, end)
  claim every total in result.totals { total.birds == state.birds(total.subject, query.observer) }
  claim every total in result.totals {
    query.asks_for(total.subject) and is_before(total.subject, end)
  }

  claim is_in_order(result.totals)
  claim every key: TallyKey {
    if state.tallies.row(key) is not none
        and query.asks_for(subject_meant(subject_of(key)))
        and is_before(subject_meant(subject_of(key)), end) {
      result.reaches(subject_of(key))
    }
  }

  claim result.totals.size <= room
  claim if result.has_more { result.totals.size == room }

  var totals = List<Total>()
  rows = rows_between(state, query, end)
  spec var left = rows.plan.rows
  for row in take rows {
    invariant every key: TallyKey { left.has(key) == _rest.rows_left().has(key) }
    invariant totals.size <= room and is_in_order(totals)
    invariant every total in totals {
      query.asks_for(total.subject)
        and is_before(total.subject, end)
        and subject_meant(total.subject) == total.subject
    }

    invariant every key: TallyKey {
      if left.has(key) {
        every total in totals { total.subject <= subject_of(key) }
      }
    }

    invariant every total in totals {
      every (key, _) in state.tallies.entries() {
        (subject_meant(subject_of(key)) == total.subject) == (subject_of(key) == total.subject)
      }
    }

    invariant every key: TallyKey {
      if state.tallies.row(key) is not none
          and query.asks_for(subject_of(key))
          and is_before(subject_of(key), end)
          and subject_meant(subject_of(key)) == subject_of(key)
          and not left.has(key) {
        totals.any(total => total.subject == subject_of(key))
      }
    }

    invariant every total in totals {
      total.birds == birds_read(state, left, total.subject, query.observer)
    }

    (subject, observer, _) = row.key()
    if query.day is some(day) and subject.day != day { break }
    proof read_one_more(state, left, row.key(), query.observer)
    spec left = left.without(row.key())
    if totals.last()?.subject != subject {
      if plain_subject(subject) != subject { continue }
      if totals.size == room {
        proof all_read(state, left, totals, query.observer)
        return Page { totals, has_more: true }
      }

      totals.push(Total { subject, birds: 0 })
    }

    if query.observer is none or query.observer == plain_observer(observer) {
      totals[totals.size - 1].birds += row.value().count()
    }
  }

  proof all_read(state, left, totals, query.observer)
  Page { totals, has_more: false }
}

// ## For the proof of `walk`

// The part of a total that a walk has passed, if these rows are left.
spec fn birds_read(
  state: State,
  left: SpecMap<TallyKey, Tally>,
  subject: Subject,
  observer: Observer?,
) -> Int {
  state.tallies.entries()
    .sum(((key, tally)) => if is_about(key, subject, observer) and not left.has(key) {
      tally.count()
    } else {
      0
    })
}

proof fn read_one_more(
  state: State,
  left: SpecMap<TallyKey, Tally>,
  key: TallyKey,
  observer: Observer?,
) {
  require left.has(key)
  claim every subject: Subject {
    birds_read(state, left.without(key), subject, observer)
      == birds_read(state, left, subject, observer)
        + if is_about(key, subject, observer) { state.tally(key).count() } else { 0 }
  }
}

proof fn read_all_or_none(
  state: State,
  left: SpecMap<TallyKey, Tally>,
  subject: Subject,
  observer: Observer?,
) {
  about birds_read(state, left, subject, observer)
  claim if every (key, _) in state.tallies.entries() {
    subject_meant(subject_of(key)) != subject or not left.has(key)
  } {
    birds_read(state, left, subject, observer) == state.birds(subject, observer)
  }

  claim if every (key, _) in state.tallies.entries() {
    subject_meant(subject_of(key)) != subject or left.has(key)
  } {
    birds_read(state, left, subject, observer) == 0
  }
}

proof fn all_read(
  state: State,
  left: SpecMap<TallyKey, Tally>,
  totals: [Total],
  observer: Observer?,
) {
  require every total in totals {
    every (key, _) in state.tallies.entries() {
      subject_meant(subject_of(key)) != total.subject or not left.has(key)
    }
  }

  claim every total in totals {
    birds_read(state, left, total.subject, observer) == state.birds(total.subject, observer)
  }
}
