import ./state { State }
import ./tally { Subject, Tally, TallyKey }

const signature_size = 32

test "every envelope reads back the same" (envelope: Envelope) {
  packet = encode(envelope)
  expect decode(packet) == envelope
}

test "any bytes can be decoded without a panic" (envelope: Envelope, at: u16, byte: u8) {
  var packet = encode(envelope)
  packet[at % min(packet.size, 200)] = byte
  _ = decode(packet)
  _ = decode(packet[..at % packet.size])
}

// Has the largest numbers, and names of the given size or of the largest that's allowed.
fn large_report(n: Int, name_size: Int) -> Report {
  species = "s".repeat(min(name_size, tally.max_species_size))
  observer = "o".repeat(min(name_size, tally.max_observer_size))
  key: TallyKey = (Subject { day: 2_932_896 - n, species }, observer, Int.min_value())
  Report { key, tally: Tally { seen: tally.max_birds, withdrawn: tally.max_birds / 2 } }
}

test "the largest message of each kind fits in a packet" {
  name_size = each(1..=tally.max_species_size)
  var state = State.new()
  state.merge(List.filled_by(400, n => large_report(n, name_size)))
  span = spans.Span {
    after: large_report(399, name_size).key,
    through: large_report(0, name_size).key,
  }

  reports = spans.first_reports(state, span, known: [])
  parts = spans.compare(state, span, 0)
  expect parts is :parts(list) and list.size == spans.max_parts

  gossip: List<Message> = [
    :request(:compare(span, u64.max_value())),
    :request(:offer(reports)),
    :reply(:compared(:reports(reports))),
    :reply(:compared(parts)),
  ]
  for message in gossip {
    expect encode(Envelope { id: Int.min_value(), message }).size + signature_size
      <= max_packet_size
  }

  var page = totals.page(state, totals.Query {})
  for edit total in page.totals { total.birds = Int.max_value() }

  expect encode(Envelope { id: Int.min_value(), message: :reply(:totals(page)) }).size
    <= max_packet_size
}

test "the largest page of the status fits in a packet" {
  key = status.LineKey { day: 2_932_896, observer: "o".repeat(tally.max_observer_size) }
  line = status.Line { key, birds: Int.max_value(), is_closed: true }
  page = status.Page { lines: List.filled(status.page_size, line), has_more: true }
  expect encode(Envelope { id: Int.min_value(), message: :reply(:status(page)) }).size
      + signature_size
    <= max_packet_size
}

type NameSize = Int where 1 <= it <= tally.max_species_size

// Reports of one size seldom use up the last bytes of the limit, so these are of mixed sizes.
test "a full packet of any reports fits" (name_sizes: [NameSize; 8]) {
  var state = State.new()
  state.merge(List.filled_by(50, n => large_report(n, name_sizes[n % 8])))
  reports = spans.first_reports(state, spans.Span {}, known: [])
  expect 0 < reports.size < 50

  message = each<Message>(:request(:offer(reports)), :reply(:compared(:reports(reports))))
  expect encode(Envelope { id: Int.min_value(), message }).size + signature_size <= 1200
}
