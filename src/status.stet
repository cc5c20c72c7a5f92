// Says whose days are closed, a packet's worth at a time.
import time
import ./closing
import ./names { plain_observer }
import ./state { State }
import ./tally { Observer }

pub const page_size = 20

// Lines go by day and then name.
pub type LineKey = (time.DayNumber, Observer)

pub data Query {
  day: time.DayNumber? = none,  // every day by default
  after: LineKey? = none,       // the last line of the previous page
}

pub data Line { key: LineKey, birds: Int, is_closed: Bool }

pub data Page { lines: List<Line>, has_more: Bool }

pub fn page(state: State, query: Query) -> Page {
  claim result.lines.size <= page_size

  var lines = List<Line>()
  var next = query.day else first_day_from(state, query.after.map(key => key.0))
  while next is some(day) {
    for line in lines_on(state, day) {
      if query.after is some(previous) and line.key <= previous { continue }
      if lines.size == page_size { return Page { lines, has_more: true } }
      lines.push(line)
    }

    if query.day is not none { break }
    next = first_day_from(state, time.DayNumber.of(day + 1) else break)
  }

  Page { lines, has_more: false }
}

// Returns the first day with a tally, from `start` on.
fn first_day_from(state: State, start: time.DayNumber?) -> time.DayNumber? {
  var rows = state.tallies.all()
  if start is some(day) { rows = rows.from(tally.first_subject_on(day)) }
  (subject, _, _) = try rows.limit(1).keys().first()
  subject.day
}

// Has a line for each observer who added birds that day, or closed it.
fn lines_on(state: State, day: time.DayNumber) -> List<Line> {
  var lines = List<Line>()
  for observer, own in state.tallies_on(day).group_by(row => plain_observer(row.0.1)) {
    if own.any(row => row.1.seen > 0 or closing.is_closing(row.0.0)) {
      birds = own.sum(row => row.1.count())
      lines.push(Line { key: (day, observer), birds, is_closed: closing.is_closed(own) })
    }
  }

  lines.sort_with((a, b) => a.key < b.key)
  lines
}
