// Asks a peer something, over a link that may lose, repeat or delay packets.
import net
import system
import tasks
import ./pace { Pace }
import ./ridge_key { RidgeKey }
import ./wire { Envelope, probe, Reply, Request }

// A command's request is sent once for each of these, which is how long to wait for its reply.
const command_waits: [Duration] = [300ms, 600ms, 1.2s, 2s, 2s, 2s, 2s, 2s]

// Gossip's request is sent once for each of these, which is how long to go on waiting for its reply
// once it looks lost. It may only have been overtaken, so they add up to a round trip of a minute.
const grace_times: [Duration] = [0s, 0s, 0s, 0s, 0s, 1s, 2s, 4s, 8s, 15s, 15s, 15s]

// None is longer than a wait that `pace` might choose.
claim every grace in grace_times { grace <= 22s }

// Gossip also gives up after this long with no reply to a request or to a probe. That leaves time
// for lost probes on top of a round trip of a minute.
const patience = 3m

pub table Failure | message: Str {
  unreachable     | "there's no route to the peer"
  no_answer       | "the peer didn't answer"
  maybe_saved     | "the peer couldn't write to its disk"
  wrong_reply     | "the peer's reply made no sense"
}

pub Failure is Shown {
  fn text(self) -> LogLine { "{system.unquoted_line(@message)}" }
}

// With a key, requests are signed and replies have to be.
pub type Link { socket: net.Socket, key: RidgeKey? }

pub fn open(host: Host, port: net.Port, key: RidgeKey? = none) -> Link {
  :ok(socket) = Udp.connect(host, port) else fail Failure.unreachable
  Link { socket, key }
}

pub fn new_id() -> Int { Random.below(Int.max_value()) }

pub fn Link.ask(self, request: Request) -> Reply { @ask_with_id(new_id(), request) }

// For commands, since someone is waiting. After a failure, the peer may or may not have acted on
// the request.
pub fn Link.ask_with_id(self, id: Int, request: Request) -> Reply {
  for wait in command_waits {
    if tasks.is_canceled() { break }

    @send(id, request)
    (_, reply) = @reply_within(wait, [id]) else continue
    return unless_maybe_saved(reply)
  }

  fail Failure.no_answer
}

// For gossip. A reply that's late may be lost, or may still be on its way, and copies of a large
// request or its reply would jam a slow link. So a request is sent again only once it looks lost.
pub fn Link.ask_patiently(self, request: Request, edit pace: Pace) -> Reply {
  claim before Link.ask_once(_, _, _, _) {
    Link.ask_once never called or last Link.ask_once returned none
  }

  claim never uses Link.send except [Link.ask_once]

  id = new_id()
  for grace in grace_times {
    if @ask_once(id, request, edit pace) is some(reply) { return unless_maybe_saved(reply) }
    if @reply_within(grace, [id]) is some((_, reply)) { return unless_maybe_saved(reply) }
  }

  fail Failure.no_answer
}

// Returns once the neighbor has answered a probe, from which `pace` learns what the link is like.
pub fn Link.try_out(self, edit pace: Pace) { _ = @ask_once(new_id(), probe, edit pace) }

// Sends probes while the reply is late. They queue behind the request, so if one of them is
// answered first, the request or its reply was probably lost, and this returns none.
fn Link.ask_once(self, id: Int, request: Request, edit pace: Pace) -> Reply? {
  // **No copies.** The request is sent once. All else is a probe, after a wait that `pace` chose.
  claim before Link.send(_, _, sent) { Link.send never called or sent == :offer([]) }
  claim before Link.send(_, _, _) {
    Link.send.calls.size == Link.reply_within.calls.size
      and Link.send.calls.size == Pace.note_timeout.calls.size
  }

  claim before Link.reply_within(_, time, _) { last Pace.wait returned chosen and chosen == time }
  claim before Pace.note_timeout(_, time) {
    last Pace.wait returned chosen and chosen == time and last Link.reply_within returned none
  }

  // A request counts as lost only if a probe was answered first.
  claim if succeeds and result is none {
    last Link.reply_within returned some((answered, _)) and answered != id
  }

  var sent_at = Map.of_pairs([(id, Clock.monotonic())]), waited = 0s
  @send(id, request)
  loop {
    wait = pace.wait()
    if @reply_within(wait, sent_at.keys()) is some((answered, reply)) {
      pace.note_reply(Clock.monotonic() - (sent_at.get(answered) else panic("we sent that id")))
      return if answered == id { reply } else { none }
    }

    pace.note_timeout(wait)
    waited += wait
    if waited >= patience or tasks.is_canceled() { fail Failure.no_answer }

    probe_id = new_id()
    sent_at[probe_id] = Clock.monotonic()
    @send(probe_id, probe)
  }
}

fn unless_maybe_saved(take reply: Reply) -> Reply {
  if reply is :maybe_saved { fail Failure.maybe_saved }
  reply
}

// A packet that can't be sent is as good as lost.
fn Link.send(self, id: Int, request: Request) {
  _ = Udp.write(@socket, @encode(Envelope { id, message: :request(request) }))
}

fn Link.reply_within(self, time: Duration, ids: [Int]) -> (Int, Reply)? {
  tasks.limit_waits(time, () => @wait_for_reply(ids))
}

// Returns the first reply that has one of these ids, and skips late replies to earlier requests.
fn Link.wait_for_reply(self, ids: [Int]) -> (Int, Reply)? {
  claim if result is some((id, _)) { ids.has(id) }

  loop {
    var packet = List<u8>()
    match Udp.receive(@socket, edit packet, wire.max_packet_size) {
      :ok(_, _) => {
        Envelope { id, message } = @decode(packet) else continue
        if ids.has(id) and message is :reply(reply) { return (id, reply) }
      }
      :refused => {}  // Nothing was listening, but the peer may be about to start.
      :closed | :timed_out | :canceled | :malformed => return none
    }
  }
}

fn Link.encode(self, envelope: Envelope) -> List<u8> {
  packet = wire.encode(envelope)
  if @key is some(key) { key.signed(packet) } else { packet }
}

fn Link.decode(self, packet: [u8]) -> Envelope? {
  wire.decode(if @key is some(key) { try key.verified(packet) } else { packet })
}
