import ./samples { first_day, ospreys, spell, Spelling }
import ./state { Entry }
import ./tally { Author, Subject }

type Few = Int where 0 <= it < 3

const days: [time.DayNumber] = [-719_528, first_day, 2_932_896]

type Action = add(Few) | correct(Few) | close

data Step {
  day: Few,
  observer: Int where 0 <= it <= 2 * page_size,
  spelling: Spelling = 0,
  run: Few = 0,
  action: Action,
}

fn all_pages(state: State, take query: Query) -> List<Line> {
  var lines = List<Line>()
  loop {
    next = page(state, query)
    expect next.lines.size <= page_size
    lines.extend(next.lines)
    if not next.has_more { return lines }
    query.after = lines.last()?.key
  }
}

// Compares the pages with the lines that the observers would keep on paper.
fn check(steps: [Step], only: time.DayNumber?) {
  var state = State.new(), notebook = Map<LineKey, Line>()
  for id, step in steps {
    key = LineKey { day: days[step.day], observer: "observer {step.observer}" }
    author = Author { observer: spell(key.observer, step.spelling), run: step.run }
    subject = Subject { ..ospreys, day: key.day }
    count = notebook.get(key)?.birds else 0
    match step.action {
      :add(birds) => {
        _ = state.enter(author, id, Entry { kind: :sighting, subject, birds })
        if birds > 0 {
          notebook[key] = Line { key, birds: count + birds, is_closed: false }
        }
      }
      :correct(birds) => {
        _ = state.enter(author, id, Entry { kind: :correction, subject, birds })
        if birds < count { notebook[key] = Line { key, birds, is_closed: false } }
      }
      :close => {
        _ = state.close(author, id, key.day)
        notebook[key] = Line { key, birds: count, is_closed: true }
      }
    }
  }

  var expected = notebook.values().filter(line => only is none or only == line.key.day)
  expected.sort_with((a, b) => a.key < b.key)
  expect all_pages(state, Query { day: only }) == expected
}

test "the lines follow the observers' entries" (steps: List<Step>, day: Few?) {
  only = day.map(at => days[at])
  check(steps, only)

  // With fewer observers, each makes more of the entries.
  check(steps.map(step => Step { ..step, observer: step.observer % 2 }), only)
}

test "no line is repeated or skipped at the end of a page, or after a day that has none" {
  count = each(1, page_size - 1, page_size, page_size + 1, 2 * page_size + 1)
  middle = each(Action.add(0), :add(2), :close)
  var steps = List<Step>()
  for observer in 0..count {
    for day, action in [Action.add(1), middle, :close] {
      steps.push(Step { day, observer, action })
    }
  }

  check(steps, each(none, some(first_day), some(first_day + 1)))
}
