// The packets. Each is a four-byte mark, and then an Envelope in Stet's binary format.
import bytes { Bytes }
import ./state { Entry, Outcome }
import ./totals

// This fits in one IPv6 packet on any link, so nothing is fragmented.
pub const max_packet_size = 1200

const mark = "MCG1"  // The digit is the protocol's version.

pub type Request = enter(Entry) | totals(totals.Query)

pub type Reply =
  | entered(Outcome)
  | totals(totals.Page)
  | not_saved  // The disk failed or is full. The change may have been saved all the same.

pub type Message = request(Request) | reply(Reply)

// Whoever asks picks a random id, which the reply repeats. A request that is sent again keeps its
// id.
pub data Envelope { id: Int, message: Message }

Envelope is Bytes

pub fn encode(envelope: Envelope) -> List<u8> { concat([mark, bytes.encode(envelope)]) }

pub fn decode(packet: [u8]) -> Envelope? {
  bytes.try_decode<Envelope>(try packet.strip_prefix(mark))
}
