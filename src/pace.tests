import ./spans
import ./wire { Envelope, Message }

// A packet also has a signature, and IP's and UDP's headers.
fn air_time(message: Message) -> Duration {
  8s * (wire.encode(Envelope { id: Int.max_value(), message }).size + 32 + 28) / 1200
}

test "a call and its reply take as long on the air as the claims suppose" {
  probe = air_time(:request(:offer([]))) + air_time(:reply(:accepted))
  comparison = air_time(:request(:compare(spans.Span {}, u64.max_value())))
    + air_time(:reply(:compared(:same)))
  expect 1s < probe < comparison <= call_time
}

fn after_trips(seconds: [Int]) -> Pace {
  var pace = Pace.new(5)
  for trip in seconds { pace.note_reply(1s * trip) }

  pace
}

test "a slow link is clear when a trip is about as quick as ever, and more strictly so at first" {
  expect not after_trips([30]).is_clear()
  expect after_trips([30, 30]).is_clear()
  expect not after_trips([30, 34]).is_clear()

  settled: List<Int> = [30, 40, 40, 40, 40, 40]
  expect after_trips(settled + [36]).is_clear()
  expect not after_trips(settled + [37]).is_clear()
  expect not after_trips(settled + [20]).is_clear()
}
