// Adds up the tallies by day and species, a packet's worth at a time.
import time
import ./state { State }
import ./tally { Observer, Subject }

pub const page_size = 12

pub data Query {
  day: time.DayNumber? = none,  // every day by default
  observer: Observer? = none,   // the whole ridge by default
  after: Subject? = none,       // the last subject of the previous page
}

pub data Total { subject: Subject, birds: Int }

// Totals of zero are included, so that a page never takes a search through many subjects.
pub data Page { totals: List<Total>, has_more: Bool }

pub fn page(state: State, query: Query) -> Page {
  var rows = state.tallies.all()
  if query.after is some(subject) { rows = rows.after(subject) }
  if query.day is some(day) { rows = rows.from(tally.first_subject_on(day)) }

  var totals = List<Total>()
  for row in take rows {
    (subject, observer, _) = row.key()
    if query.day is some(day) and subject.day != day { break }
    if totals.last()?.subject != subject {
      if totals.size == page_size { return Page { totals, has_more: true } }
      totals.push(Total { subject, birds: 0 })
    }

    if query.observer is none or query.observer == observer {
      totals[totals.size - 1].birds += row.value().count()
    }
  }

  Page { totals, has_more: false }
}
