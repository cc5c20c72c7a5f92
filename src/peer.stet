// Answers each request with one packet. A peer remembers nothing about who is asking, and never
// sends a reply again by itself.
import net
import tasks
import ./ridge_key { RidgeKey }
import ./spans
import ./state { Answer, database }
import ./status
import ./tally { Author }
import ./totals
import ./wire { Envelope, Reply, Request }

const max_requests_at_once = 64

data Datagram { sender: net.Peer, packet: List<u8> }

// A peer has two sockets. Only this device can reach the local one.
pub type Side = local(Author) | radio(RidgeKey)

type Caller = observer(Author) | neighbor | stranger

// Probes keep coming however long a channel's queue is. If the channel repeats packets, a reply to
// every copy would fill the queue faster than it drains, so each probe is answered only once.
shared port Probes = RecentIds { add }

const max_recent_ids = 256

type RecentIds { ids: List<Int> = [] }

// Returns false if the id was already there.
fn RecentIds.add(edit self, id: Int) -> Bool {
  if @ids.has(id) { return false }
  if @ids.size == max_recent_ids { _ = @ids.remove(0) }
  @ids.push(id)
  true
}

// Returns when it's canceled, or if the socket fails.
pub fn serve(socket: net.Socket, side: Side) {
  with Probes = RecentIds {} {
    tasks.workers<Datagram>(
      max_tasks: max_requests_at_once,
      limits: tasks.request_limits,
      () => next_datagram(socket),
      datagram => handle(socket, side, datagram),
    )
  }
}

fn next_datagram(socket: net.Socket) -> tasks.Next<Datagram> {
  var packet = List<u8>()
  match Udp.receive(socket, edit packet, wire.max_packet_size) {
    :ok(_, sender) => :ok(Datagram { sender, packet })
    :refused | :timed_out => :not_yet
    :closed | :canceled | :malformed => :done
  }
}

fn handle(socket: net.Socket, side: Side, datagram: Datagram) {
  packet = reply_packet(side, datagram.packet) else return
  _ = Udp.reply(socket, datagram.sender, packet)  // If it's lost, the request will come again.
}

fn reply_packet(side: Side, packet: [u8]) -> List<u8>? {
  match side {
    :local(author) => reply_for(:observer(author), packet)
    :radio(key) => {
      gossip = key.verified(packet) else return reply_for(:stranger, packet)
      key.signed(try reply_for(:neighbor, gossip))
    }
  }
}

fn reply_for(caller: Caller, packet: [u8]) -> List<u8>? {
  // **Replies.** Each has its request's id, and is that request's answer unless a save failed.
  claim before answer(asker, id, request) {
    asker == caller and wire.decode(packet) == Envelope { id, message: :request(request) }
  }

  claim before wire.encode(sent) { wire.decode(packet) is some(asked) and sent.id == asked.id }
  claim before wire.encode(sent) {
    (last answer returned some(reply) and sent.message == :reply(reply))
      or (answer failed and sent.message == :reply(:maybe_saved))
  }

  // Only a request is answered. Two peers that answered each other's replies would never stop.
  Envelope { id, message } = try wire.decode(packet)
  :request(request) = message else return none
  if caller is :neighbor and request == wire.probe and not Probes.add(id) { return none }

  reply = answer(caller, id, request) catch e {
    Log.line("can't save a change: {e}")
    Reply.maybe_saved
  }

  wire.encode(Envelope { id, message: :reply(try reply) })
}

// Returns none if the caller may not ask this. A change is on disk before its reply is made.
fn answer(caller: Caller, id: Int, request: Request) -> Reply? {
  // **Access.** Entries come only from this device, and reports only from a holder of the key.
  claim if caller is not :observer(_) {
    state.save_entry never called and state.save_closing never called
  }

  claim if caller is not :neighbor { state.save_reports never called }

  // **Confirming.** What's confirmed has been saved, just as it was asked, and under its own id.
  claim if succeeds and result?.answer() is some(told) {
    caller is :observer(author) and match request {
      :enter(entry) => last state.save_entry(author, id, entry) returned saved and saved == told
      :close(day) => {
        last state.save_closing(author, id, day) returned saved and saved == told.outcome
      }
      :confirm_or_abandon(entry) => {
        last state.confirm_or_abandon(author, id, entry) returned saved and saved == told.outcome
      }
      else => false
    }
  }

  claim if succeeds and result is some(:accepted) {
    request is :offer(reports) and state.save_reports(reports) returned _
  }

  claim state.save_entry.calls.size + state.save_closing.calls.size <= 1

  // **Repeats.** A correction's repeat saves nothing.
  claim if request is :confirm_or_abandon(_) {
    state.save_entry never called
      and state.save_closing never called
      and state.save_reports never called
  }

  // **Questions.** Each gets the answer that was worked out for it.
  claim if succeeds and request is :totals(query) {
    last totals.page(query: query) returned page and result == some(:totals(page))
  }

  claim if succeeds and request is :status(query) {
    last status.page(query: query) returned page and result == some(:status(page))
  }

  claim if succeeds and caller is :neighbor and request is :compare(span, theirs) {
    last spans.compare(span: span, theirs: theirs) returned found
      and result == some(:compared(found))
  }

  match (caller, request) {
    (_, :totals(query)) => :totals(totals.page(database.state(), query))
    (_, :status(query)) => :status(status.page(database.state(), query))
    (:observer(author), :enter(entry)) => {
      Answer { outcome, has_reopened } = state.save_entry(author, id, entry)
      if has_reopened { :reopened(outcome) } else { :entered(outcome) }
    }
    (:observer(author), :close(day)) => :entered(state.save_closing(author, id, day))
    (:observer(author), :confirm_or_abandon(entry)) =>
      :entered(state.confirm_or_abandon(author, id, entry))
    (:neighbor, :compare(span, theirs)) => :compared(spans.compare(database.state(), span, theirs))
    (:neighbor, :offer(reports)) => {
      state.save_reports(reports)
      :accepted
    }
    (_, :enter(_) | :close(_) | :confirm_or_abandon(_) | :compare(_, _) | :offer(_)) => none
  }
}
