import ./samples { first_day, spell, Spelling }
import ./state { Entry }
import ./tally { Author }

type Few = Int where 0 <= it < 3

data Sighting {
  day: Few,
  species: Int where 0 <= it < 20,
  is_ann: Bool,
  run: Few,
  birds: u8,
  species_spelling: Spelling = 0,
  observer_spelling: Spelling = 0,
}

fn Sighting.subject(self) -> Subject {
  Subject { day: first_day + @day, species: "hawk {@species}" }
}

fn Sighting.observer(self) -> Observer {
  if @is_ann { "ann lee" } else { "ann leeds" }
}

fn state_with(sightings: [Sighting]) -> State {
  var state = State.new()
  for id, each in sightings {
    species = spell(each.subject().species, each.species_spelling)
    author = Author { observer: spell(each.observer(), each.observer_spelling), run: each.run }
    subject = Subject { ..each.subject(), species }
    _ = state.enter(author, id, Entry { kind: :sighting, subject, birds: each.birds })
  }

  state
}

fn all_pages(state: State, take query: Query) -> List<Total> {
  var totals = List<Total>()
  loop {
    next = page(state, query)
    expect next.totals.size <= page_size
    totals.extend(next.totals)
    if not next.has_more { return totals }
    query.after = totals.last()?.subject
  }
}

fn check(sightings: [Sighting], query: Query) {
  var sums = Map<Subject, Int>()
  for each in sightings {
    if query.day is some(day) and each.subject().day != day { continue }
    is_wanted = query.observer is none or query.observer == each.observer()
    sums.get_or_insert(each.subject(), 0) += if is_wanted { Int(each.birds) } else { 0 }
  }

  expected =
    sums.map((subject, birds) => Total { subject, birds }).sorted_by(total => total.subject)
  expect all_pages(state_with(sightings), query) == expected
}

test "the pages add up the sightings" (sightings: List<Sighting>, day: Few?, is_ann_only: Bool) {
  observer: Observer? = if is_ann_only { "ann lee" } else { none }
  check(sightings, Query { day: day.map(n => first_day + n), observer })
}

test "no total is split, repeated or skipped at the end of a page" {
  // A species' runs are all spelled as they're shown, or some are, or none.
  first_spelling = each(0..3)
  spelling_step = each(0, 1)
  var sightings = List<Sighting>()
  for species in 0..each(page_size - 1, page_size, page_size + 1) {
    for day in 0..3 {
      for run in 0..3 {
        species_spelling = first_spelling + spelling_step * ((species + run) / 2 % 3)
        sightings.push(Sighting { day, species, is_ann: run == 0, run, birds: 1, species_spelling })
      }
    }
  }

  check(sightings, Query { day: each(none, some(first_day + 1)) })
}
