// Answers each request with one packet. A peer remembers nothing about who is asking, and never
// sends a reply again by itself.
import net
import tasks
import server/rules
import ./state { database }
import ./tally { Author }
import ./totals
import ./wire { Envelope, Reply, Request }

const max_requests_at_once = 64

data Datagram { sender: net.Peer, packet: List<u8> }

// Returns when it's canceled, or if the socket fails.
pub fn serve(socket: net.Socket, author: Author) {
  tasks.workers<Datagram>(
    max_tasks: max_requests_at_once,
    limits: tasks.request_limits,
    () => next_datagram(socket),
    datagram => handle(socket, author, datagram),
  )
}

fn next_datagram(socket: net.Socket) -> tasks.Next<Datagram> {
  var packet = List<u8>()
  match Udp.receive(socket, edit packet, wire.max_packet_size) {
    :ok(_, sender) => :ok(Datagram { sender, packet })
    :refused | :timed_out => :not_yet
    :closed | :canceled | :malformed => :done
  }
}

fn handle(socket: net.Socket, author: Author, datagram: Datagram) {
  // Anything but a request is ignored. Two peers that answered each other's replies would never
  // stop.
  Envelope { id, message: :request(request) } =
    (wire.decode(datagram.packet) else return) else return
  reply = answer(author, id, request) catch e {
    Log.line("can't save a change: {e}")
    Reply.not_saved
  }

  // If the reply is lost, the request will come again.
  _ = Udp.reply(socket, datagram.sender, wire.encode(Envelope { id, message: :reply(reply) }))
}

// A change is on disk before its reply is made.
fn answer(author: Author, id: Int, request: Request) -> Reply {
  match request {
    :totals(query) => :totals(totals.page(database.state(), query))
    :enter(entry) =>
      :entered(database.change(rules.no_caller(), (state, _) => state.enter(author, id, entry)))
  }
}
