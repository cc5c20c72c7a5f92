// The packets. Each is a four-byte mark, and then an Envelope in Stet's binary format.
import bytes { Bytes }
import time
import ./spans
import ./state { Answer, Entry, Outcome }
import ./status
import ./tally { Report }
import ./totals

// This fits in one IPv6 packet on any link, so nothing is fragmented.
pub const max_packet_size = 1200

const mark = "MCG1"  // The digit is the protocol's version.

pub type Request =
  | enter(Entry)
  | totals(totals.Query)
  | status(status.Query)
  | compare(spans.Span, spans.Fingerprint)
  | offer(List<Report>)
  | close(time.DayNumber)
  | confirm_or_abandon(Entry)  // Repeats a correction, which is never applied this way.

// Packets keep the names that older builds know.
Request is Bytes { confirm_or_abandon as "recall" }

// An offer of nothing is small, and so is its reply. It also waits its turn at the neighbor's disk,
// so it doesn't overtake an offer that's being saved. Each probe is sent once, with an id of its
// own.
pub const probe: Request = :offer([])

pub type Reply =
  | entered(Outcome)
  | totals(totals.Page)
  | status(status.Page)
  | compared(spans.Comparison)
  | accepted
  | maybe_saved  // The disk failed or is full.

  // In place of `entered`, for the entry that opened a closed day. An older command can't read
  // this, so it repeats its request, and a repeat gets `entered`.
  | reopened(Outcome)

Reply is Bytes { maybe_saved as "not_saved" }  // as older builds know it

pub fn Reply.answer(self) -> Answer? {
  claim (result is not none) == (self is :entered(_) | :reopened(_))
  claim if result is some(told) {
    self == if told.has_reopened { Reply.reopened(told.outcome) } else { :entered(told.outcome) }
  }

  match self {
    :entered(outcome) => Answer { outcome }
    :reopened(outcome) => Answer { outcome, has_reopened: true }
    else => none
  }
}

pub type Message = request(Request) | reply(Reply)

// Whoever asks picks a random id, which the reply repeats. A request that is sent again keeps its
// id.
pub data Envelope { id: Int, message: Message }

Envelope is Bytes

// Anyone can ask for totals or the status, and can forge the address that the reply goes to. So
// those requests have to be padded to a full packet, which makes them useless for flooding someone
// else.
fn Envelope.is_padded(self) -> Bool { @message is :request(:totals(_) | :status(_)) }

// Whether its list, if it has one, is within the limit for its kind.
pub spec fn Message.is_short(self) -> Bool {
  match self {
    :request(:offer(reports)) | :reply(:compared(:reports(reports))) =>
      spans.fit_in_a_packet(reports)
    :reply(:compared(:parts(parts))) => parts.size <= spans.max_parts
    :reply(:totals(page)) => page.totals.size <= totals.page_size
    :reply(:status(page)) => page.lines.size <= status.page_size
    else => true
  }
}

pub fn encode(envelope: Envelope) -> List<u8> {
  // This leaves room for a signature. The prover doesn't follow how a list of records is written.
  tested claim if envelope.message.is_short() and not envelope.is_padded() {
    result.size <= 1200 - 32
  }

  var packet = concat([mark, bytes.encode(envelope)])
  if envelope.is_padded() { packet.grow_to(max_packet_size, 0) }
  packet
}

pub fn decode(packet: [u8]) -> Envelope? {
  if not packet.starts_with(mark) { return none }
  var end: Int = mark.size
  envelope = try bytes.try_decode_at<Envelope>(packet, edit end)
  expected_size = if envelope.is_padded() { max_packet_size } else { end }
  if packet.size == expected_size { envelope } else { none }
}

// What arrives is what was sent.
pub proof fn reads_back(envelope: Envelope) {
  claim decode(encode(envelope)) == envelope

  // A request for totals or the status is no longer than its padding.
  if envelope.message is :request(:totals(query)) {
    asked = Envelope { id: envelope.id, message: :request(:totals(query)) }
    prove bytes.written(asked).size <= 1000
    prove identical(asked, envelope)
  }

  if envelope.message is :request(:status(query)) {
    asked = Envelope { id: envelope.id, message: :request(:status(query)) }
    prove bytes.written(asked).size <= 1000
    prove identical(asked, envelope)
  }
}
