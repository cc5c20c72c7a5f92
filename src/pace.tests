import ./spans
import ./wire { Envelope, Message }

// A packet also has a signature, and IP's and UDP's headers.
fn air_time(message: Message) -> Duration {
  8s * (wire.encode(Envelope { id: Int.max_value(), message }).size + 32 + 28) / 1200
}

test "a call and its reply take as long on the air as the claims suppose" {
  probe = air_time(:request(:offer([]))) + air_time(:reply(:accepted))
  comparison = air_time(:request(:compare(spans.Span {}, u64.max_value())))
    + air_time(:reply(:compared(:same)))
  expect 1s < probe < comparison <= call_time
}

fn after_trips(seconds: [Int]) -> Pace {
  var pace = Pace.new(5)
  for trip in seconds { pace.note_reply(1s * trip) }

  pace
}

test "a slow link is clear when a trip is about as quick as ever, and more strictly so at first" {
  expect not after_trips([30]).is_clear()
  expect after_trips([30, 30]).is_clear()
  expect not after_trips([30, 34]).is_clear()

  settled: List<Int> = [30, 40, 40, 40, 40, 40]
  expect after_trips(settled + [36]).is_clear()
  expect not after_trips(settled + [37]).is_clear()
  expect not after_trips(settled + [20]).is_clear()
}

// `random_ms` is the random part of the gap.
fn wait_after(neighbors: Size, trip: Duration?, silence: Duration, random_ms: Int) -> Duration {
  var pace = Pace.new(neighbors)
  if trip is some(time) { pace.note_reply(time) }
  pace.note_timeout(silence)
  Random.below.answer_next(random_ms)
  pace.wait()
}

test wait_after {
  // A fast link waits for its round trip and a margin, or else the minimum.
  1, 10ms, 0s, 0   => 200ms
  8, 800ms, 0s, 0  => 1s
  2, none, 0s, 0   => 6s

  // A silence adds to that, sooner with more neighbors, and only up to a limit.
  1, 10ms, 8s, 0   => 2s
  4, 10ms, 8s, 0   => 4s
  10, 10ms, 8s, 0  => 8s
  1, 10ms, 1h, 999 => 15001ms
  2, 10ms, 1h, 999 => 30s
  8, 10ms, 1h, 500 => 124s

  // A lone neighbor that's slow is waited for a little past that limit.
  1, 4s, 0s, 0     => 5s
  1, 14s, 1h, 0    => 17500ms
  1, 1m, 0s, 0     => 20s

  // A slow neighbor among others is waited for at least a gap, and with three or more just that.
  2, 1s, 0s, 1999  => 20001ms
  2, 20s, 0s, 0    => 25s
  2, 1m, 0s, 0     => 30s
  3, 1s, 0s, 0     => 48s
  3, 1m, 1h, 999   => 45003ms
}
