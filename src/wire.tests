import codec
import ./samples { ospreys }
import ./state { State }
import ./tally { Subject, Tally, TallyKey }

const signature_size = 32

test "every envelope reads back the same" (envelope: Envelope) {
  packet = encode(envelope)
  expect decode(packet) == envelope
}

// A case is written as a hash of its name, so one that's renamed has to keep its old name with
// `as`.
test "entries, gossip and their replies have the bytes that older builds read" {
  sighting = Entry { kind: :sighting, subject: ospreys, birds: 3 }
  correction = Entry { ..sighting, kind: :correction }
  report = Report { key: (ospreys, "ann", 1), tally: Tally { seen: 5, withdrawn: 2 } }
  known: List<(Message, Str)> = [
    (
      :request(:enter(sighting)),
      "c11837c1f03c83f00f503b537703c0725d824e73b2c5466f737072657919e750",
    ),
    (
      :request(:enter(correction)),
      "c11837c1f03c83f00f503b537703c0553e824e73b2c5466f737072657919e750",
    ),
    (
      :request(:confirm_or_abandon(correction)),
      "c11837c131e783f00f503b537703c0553e824e73b2c5466f737072657919e750",
    ),
    (:request(:close(ospreys.day)), "c11837c1e81c19e750"),
    (
      :request(:compare(spans.Span { after: report.key }, 9)),
      "c11837c2a95d82f535a766e063824e73b2c5466f737072657919e75043616e6e0109",
    ),
    (
      :request(:offer([report])),
      "c11837c10408a102997d79a08296612f96020563824e73b2c5466f737072657919e75043616e6e01",
    ),
    (:reply(:entered(:counted(3))), "c1b43fc1095dc1c95c03"),
    (:reply(:entered(:count_is_lower(3))), "c1b43fc1095dc123d103"),
    (:reply(:entered(:too_many)), "c1b43fc1095dc0e58b"),
    (:reply(:entered(:id_in_use)), "c1b43fc1095dc0fce8"),
    (:reply(:entered(:abandoned(3))), "c1b43fc1095dc1add403"),
    (:reply(:reopened(:counted(3))), "c1b43fc1a376c1c95c03"),
    (:reply(:compared(:same)), "c1b43fc17db9c03787"),
    (:reply(:accepted), "c1b43fc0802a"),
    (:reply(:maybe_saved), "c1b43fc06c5c"),
  ]
  for (message, hex) in known {
    expect codec.hex(encode(Envelope { id: 7, message })) == "4d43473182162cd85d{hex}07"
  }
}

test "any bytes can be decoded without a panic" (envelope: Envelope, at: u16, byte: u8) {
  var packet = encode(envelope)
  packet[at % min(packet.size, 200)] = byte
  _ = decode(packet)
  _ = decode(packet[..at % packet.size])
}

// Has the largest numbers, and names of the given size or of the largest that's allowed.
fn large_report(n: Int, name_size: Int) -> Report {
  species = "s".repeat(min(name_size, tally.max_species_size))
  observer = "o".repeat(min(name_size, tally.max_observer_size))
  key: TallyKey = (Subject { day: 2_932_896 - n, species }, observer, Int.min_value())
  Report { key, tally: Tally { seen: tally.max_birds, withdrawn: tally.max_birds / 2 } }
}

test "the largest message of each kind fits in a packet" {
  name_size = each(1..=tally.max_species_size)
  var state = State.new()
  state.merge(List.filled_by(400, n => large_report(n, name_size)))
  span = spans.Span {
    after: large_report(399, name_size).key,
    through: large_report(0, name_size).key,
  }

  reports = spans.first_reports(state, span, known: [])
  parts = spans.compare(state, span, 0)
  expect parts is :parts(list) and list.size == spans.max_parts

  gossip: List<Message> = [
    :request(:compare(span, u64.max_value())),
    :request(:offer(reports)),
    :reply(:compared(:reports(reports))),
    :reply(:compared(parts)),
  ]
  for message in gossip {
    expect encode(Envelope { id: Int.min_value(), message }).size + signature_size
      <= max_packet_size
  }

  var page = totals.page(state, totals.Query {})
  for edit total in page.totals { total.birds = Int.max_value() }

  expect encode(Envelope { id: Int.min_value(), message: :reply(:totals(page)) }).size
    <= max_packet_size
}

test "the largest page of the status fits in a packet" {
  key = status.LineKey { day: 2_932_896, observer: "o".repeat(tally.max_observer_size) }
  line = status.Line { key, birds: Int.max_value(), is_closed: true }
  page = status.Page { lines: List.filled(status.page_size, line), has_more: true }
  expect encode(Envelope { id: Int.min_value(), message: :reply(:status(page)) }).size
      + signature_size
    <= max_packet_size
}

type NameSize = Int where 1 <= it <= tally.max_species_size

// Reports of one size seldom use up the last bytes of the limit, so these are of mixed sizes.
test "a full packet of any reports fits" (name_sizes: [NameSize; 8]) {
  var state = State.new()
  state.merge(List.filled_by(50, n => large_report(n, name_sizes[n % 8])))
  reports = spans.first_reports(state, spans.Span {}, known: [])
  expect 0 < reports.size < 50

  message = each<Message>(:request(:offer(reports)), :reply(:compared(:reports(reports))))
  expect encode(Envelope { id: Int.min_value(), message }).size + signature_size <= 1200
}
