// Asks a peer something, over a link that may lose, repeat or delay packets.
import net
import system
import tasks
import ./ridge_key { RidgeKey }
import ./wire { Envelope, Reply, Request }

// A request is sent once for each of these, which is how long to wait for its reply.
const waits: [Duration] = [300ms, 600ms, 1.2s, 2s, 2s, 2s, 2s, 2s]

pub table Failure | message: Str {
  unreachable     | "there's no route to the peer"
  no_answer       | "the peer didn't answer"
  not_saved       | "the peer couldn't write to its disk"
  wrong_reply     | "the peer's reply made no sense"
}

pub Failure is Shown {
  fn text(self) -> LogLine { "{system.unquoted_line(@message)}" }
}

// With a key, requests are signed and replies have to be.
pub type Link { socket: net.Socket, key: RidgeKey? }

pub fn open(host: Host, port: net.Port, key: RidgeKey? = none) -> Link {
  :ok(socket) = Udp.connect(host, port) else fail Failure.unreachable
  Link { socket, key }
}

pub fn new_id() -> Int { Random.below(Int.max_value()) }

pub fn Link.ask(self, request: Request) -> Reply { @ask_with_id(new_id(), request) }

// After a failure, the peer may or may not have acted on the request.
pub fn Link.ask_with_id(self, id: Int, request: Request) -> Reply {
  packet = @encode(Envelope { id, message: :request(request) })
  for wait in waits {
    if tasks.is_canceled() { break }

    _ = Udp.write(@socket, packet)  // One that can't be sent is as good as lost.
    reply = tasks.limit_waits(wait, () => @wait_for_reply(id)) else continue
    if reply is :not_saved { fail Failure.not_saved }
    return reply
  }

  fail Failure.no_answer
}

// Skips late replies to earlier requests.
fn Link.wait_for_reply(self, id: Int) -> Reply? {
  loop {
    var packet = List<u8>()
    match Udp.receive(@socket, edit packet, wire.max_packet_size) {
      :ok(_, _) => {
        envelope = @decode(packet) else continue
        if envelope.id == id and envelope.message is :reply(reply) { return reply }
      }
      :refused => {}  // Nothing was listening, but the peer may be about to start.
      :closed | :timed_out | :canceled | :malformed => return none
    }
  }
}

fn Link.encode(self, envelope: Envelope) -> List<u8> {
  packet = wire.encode(envelope)
  if @key is some(key) { key.signed(packet) } else { packet }
}

fn Link.decode(self, packet: [u8]) -> Envelope? {
  wire.decode(if @key is some(key) { try key.verified(packet) } else { packet })
}
