import ./samples { first_day }
import ./tally { Subject }

type Few = Int where 0 <= it < 4

// Keys are spread over days, species, observers and runs, and names are long enough that a packet
// holds only a few.
fn key_number(n: Size) -> TallyKey {
  subject = Subject { day: first_day + n % 5, species: "{"hawk ".repeat(10)}{n / 5 % 1000}" }
  (subject, if n % 2 == 0 { "ann" } else { "anna" }, n / 10)
}

fn report(n: Size, kept: Few = 1, withdrawn: Few = 0) -> Report {
  Report { key: key_number(n), tally: Tally { seen: kept + withdrawn, withdrawn } }
}

fn state_with(reports: [Report]) -> State {
  var state = State.new()
  state.merge(reports)
  state
}

// Returns every report that `theirs` sends when it's compared with `ours`, and the spans of those.
fn search(ours: State, theirs: State) -> (List<Report>, List<Span>) {
  var sent = List<Report>(), found = List<Span>(), pending: List<Span> = [Span {}]
  while pending.pop() is some(span) {
    match compare(theirs, span, fingerprint(ours, span)) {
      :same => {}
      :reports(reports) => {
        sent.extend(reports)
        found.push(span)
      }
      :parts(parts) => {
        expect 2 <= parts.size <= max_parts
        expect differing_parts(theirs, span, parts).is_empty()
        pending.append(differing_parts(ours, span, parts))
      }
    }
  }

  (sent, found)
}

fn Span.holds(self, key: TallyKey) -> Bool {
  (@after is not some(after) or after < key) and (@through is not some(through) or key <= through)
}

test "a search finds every tally that differs" (
  shared: u8,
  a: List<(u8, Few, Few)>,
  b: List<(u8, Few, Few)>,
) {
  common = List.filled_by(shared, n => report(n))
  ours = state_with(common + a.map(((n, kept, withdrawn)) => report(n, kept, withdrawn)))
  theirs = state_with(common + b.map(((n, kept, withdrawn)) => report(n, kept, withdrawn)))
  (sent, found) = search(ours, theirs)
  for n in 0..256 {
    key = key_number(n)
    if ours.tallies.get(key) == theirs.tallies.get(key) { continue }
    expect found.count(span => span.holds(key)) == 1
    if theirs.tallies.get(key) is some(tally) { expect sent.has(Report { key, tally }) }
  }
}

test "peers that agree send no tallies, and one change among thousands sends one packet of them" {
  ours = state_with(List.filled_by(3000, n => report(n)))
  expect compare(ours, Span {}, fingerprint(ours, Span {})) is :same

  var theirs = copy ours
  theirs.merge([report(each(0, 1234, 2999, 3000), kept: 2)])
  (_, found) = search(ours, theirs)
  expect found.size == 1
}

test "a correction that's made up for by a sighting still shows as a difference" {
  ours = state_with([report(0, kept: 2)])
  theirs = state_with([report(0, kept: 2, withdrawn: 1)])
  expect fingerprint(ours, Span {}) != fingerprint(theirs, Span {})
}
