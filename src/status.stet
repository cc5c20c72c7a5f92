// Says whose days are closed, a packet's worth at a time.
import time
import ./key_order
import ./names { observer_meant, plain_observer }
import ./state { found_just, has_matching_closing, is_closing, is_on, State }
import ./tally { by_key, day_of, key_of, Observer, observer_of, Row, subject_of }

pub const page_size = 20

// Lines go by day and then name.
pub data LineKey is Ordered { day: time.DayNumber, observer: Observer }

pub data Query {
  day: time.DayNumber? = none,  // every day by default
  after: LineKey? = none,       // the last line of the previous page
}

pub data Line { key: LineKey, birds: Int, is_closed: Bool }

pub data Page { lines: List<Line>, has_more: Bool }

spec fn Query.asks_for(self, key: LineKey) -> Bool {
  (@day is none or @day == key.day) and (@after is not some(after) or after < key)
}

// Whether the observer has added birds that day, or closed it.
spec fn is_listed(state: State, line: LineKey) -> Bool {
  any (key, tally) in state.tallies.entries() {
    is_on(key, line.day, line.observer) and (tally.seen > 0 or is_closing(subject_of(key)))
  }
}

spec fn Line.is_true_of(self, state: State) -> Bool {
  @birds == state.birds_on(@key.day, @key.observer)
    and @is_closed == state.counts_as_closed(@key.day, @key.observer)
}

// Whether the line is on this page, or can be on a later one.
spec fn Page.reaches(self, key: LineKey) -> Bool {
  @lines.any(line => line.key == key) or (@has_more and every line in @lines { line.key < key })
}

pub fn page(state: State, query: Query) -> Page {
  // **Lines.** Each has the observer's birds and whether they've closed, both from this one state.
  claim every line in result.lines { line.is_true_of(state) }

  // Each was asked for, and comes once. One is left out only if it's on a later page.
  claim every line in result.lines { query.asks_for(line.key) and is_listed(state, line.key) }
  claim result.lines.strictly_sorted((a, b) => a.key < b.key)
  claim every key: LineKey {
    if query.asks_for(key) and is_listed(state, key) { result.reaches(key) }
  }

  claim result.lines.size <= page_size
  claim if result.has_more { result.lines.size == page_size }

  var lines = List<Line>()
  var next = query.day else first_day_from(state, query.after.map(key => key.day))
  while next is some(day) {
    invariant if next is some(first) { query.day is none or query.day == first }
    invariant if next is some(first) {
      every line in lines { line.key.day < first }
    }

    invariant every key: LineKey {
      if query.asks_for(key) and is_listed(state, key) {
        lines.any(line => line.key == key) or (next is some(first) and first <= key.day)
      }
    }

    days_lines = lines_on(state, day)
    for done, line in days_lines {
      invariant lines.size <= page_size and lines.strictly_sorted((a, b) => a.key < b.key)
      invariant every each in lines {
        query.asks_for(each.key) and is_listed(state, each.key) and each.is_true_of(state)
      }

      invariant every each in lines {
        each.key.day <= day and every i in done..days_lines.size { each.key < days_lines[i].key }
      }

      invariant every key: LineKey {
        if query.asks_for(key) and is_listed(state, key) {
          lines.any(each => each.key == key)
            or day < key.day
            or any i in done..days_lines.size { days_lines[i].key == key }
        }
      }

      if query.after is some(previous) and line.key <= previous { continue }
      if lines.size == page_size { return Page { lines, has_more: true } }
      lines.push(line)
    }

    if query.day is not none { break }
    next = first_day_from(state, time.DayNumber.of(day + 1) else break)
  }

  Page { lines, has_more: false }
}

// Returns the first day with a tally, from `start` on.
fn first_day_from(state: State, start: time.DayNumber?) -> time.DayNumber? {
  claim if result is some(day) and start is some(least) { least <= day }
  claim every (key, _) in state.tallies.entries() {
    if start is not some(least) or least <= day_of(key) {
      result is some(day) and day <= day_of(key)
    }
  }

  var rows = state.tallies.all()
  if start is some(day) {
    proof key_order.around_subject(tally.first_subject_on(day))
    rows = rows.from(tally.first_subject_on(day))
  }

  day_of(try rows.limit(1).keys().first())
}

// Has a line for each observer who added birds that day, or closed it.
fn lines_on(state: State, day: time.DayNumber) -> List<Line> {
  claim every line in result {
    line.key.day == day and is_listed(state, line.key) and line.is_true_of(state)
  }

  claim every key: LineKey {
    if key.day == day and is_listed(state, key) { result.any(line => line.key == key) }
  }

  claim result.strictly_sorted((a, b) => a.key < b.key)

  rows = state.tallies_on(day)
  prove rows.strictly_sorted(by_key)
  groups = by_observer(rows)
  var observers = groups.keys()
  observers.sort()
  prove observers.strictly_sorted((a, b) => a < b)
  prove every (key, _) in state.tallies.entries() {
    if day_of(key) == day { observers.has(observer_meant(observer_of(key))) }
  }

  var lines = List<Line>()
  for done, observer in observers {
    invariant every i in 0..done {
      if is_listed(state, LineKey { day, observer: observers[i] }) {
        lines.any(line => line.key == LineKey { day, observer: observers[i] })
      }
    }

    invariant every line in lines {
      every i in done..observers.size { line.key.observer < observers[i] }
    }

    own = groups.get(observer) else panic("each observer has a group")
    prove own == rows.filter(((key, _)) => observer_meant(observer_of(key)) == observer)
    proof found_just(state, own, key => is_on(key, day, observer))
    if line_of(proof_only(state), LineKey { day, observer }, own) is some(line) { lines.push(line) }
  }

  lines
}

fn by_observer(rows: [Row]) -> Map<Observer, List<Row>> {
  claim every (key, _) in rows { result.has(observer_meant(observer_of(key))) }
  claim every name: Observer {
    (result.get(name) else [])
      == rows.filter(((key, _)) => observer_meant(observer_of(key)) == name)
  }

  var groups = Map<Observer, List<Row>>()
  for done, row in rows {
    invariant every (key, _) in rows[..done] { groups.has(observer_meant(observer_of(key))) }
    invariant every name: Observer {
      (groups.get(name) else [])
        == rows[..done].filter(((key, _)) => observer_meant(observer_of(key)) == name)
    }

    groups.get_or_insert(plain_observer(observer_of(key_of(row))), []).push(row)
  }

  groups
}

fn line_of(state: ProofOnly<State>, whose: LineKey, own: [Row]) -> Line? {
  proved require own
    == state.tallies.entries().filter(((key, _)) => is_on(key, whose.day, whose.observer))
  claim (result is not none) == is_listed(state, whose)
  claim if result is some(line) { line.key == whose and line.is_true_of(state) }

  if not own.any(((key, tally)) => tally.seen > 0 or is_closing(subject_of(key))) { return none }

  birds = own.sum(((_, tally)) => tally.count())
  is_closed = has_matching_closing(own)

  // Without these steps, the proof takes a minute.
  prove birds == state.birds_on(whose.day, whose.observer)
  prove if is_closed { state.counts_as_closed(whose.day, whose.observer) }
  prove if state.counts_as_closed(whose.day, whose.observer) { is_closed }
  Line { key: whose, birds, is_closed }
}
