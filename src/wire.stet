// The packets. Each is a four-byte mark, and then an Envelope in Stet's binary format.
import bytes { Bytes }
import ./spans
import ./state { Entry, Outcome }
import ./tally { Report }
import ./totals

// This fits in one IPv6 packet on any link, so nothing is fragmented.
pub const max_packet_size = 1200

const mark = "MCG1"  // The digit is the protocol's version.

pub type Request =
  | enter(Entry)
  | totals(totals.Query)
  | compare(spans.Span, spans.Fingerprint)
  | offer(List<Report>)

pub type Reply =
  | entered(Outcome)
  | totals(totals.Page)
  | compared(spans.Comparison)
  | accepted
  | not_saved  // The disk failed or is full. The change may have been saved all the same.

pub type Message = request(Request) | reply(Reply)

// Whoever asks picks a random id, which the reply repeats. A request that is sent again keeps its
// id.
pub data Envelope { id: Int, message: Message }

Envelope is Bytes

// Anyone can ask for totals, and can forge the address that the reply goes to. So that request has
// to be padded to a full packet, which makes a peer useless for flooding someone else.
fn Envelope.is_padded(self) -> Bool { @message is :request(:totals(_)) }

pub fn encode(envelope: Envelope) -> List<u8> {
  var packet = concat([mark, bytes.encode(envelope)])
  if envelope.is_padded() { packet.grow_to(max_packet_size, 0) }
  packet
}

pub fn decode(packet: [u8]) -> Envelope? {
  if not packet.starts_with(mark) { return none }
  var end: Int = mark.size
  envelope = try bytes.try_decode_at<Envelope>(packet, edit end)
  expected_size = if envelope.is_padded() { max_packet_size } else { end }
  if packet.size == expected_size { envelope } else { none }
}
