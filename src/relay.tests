// Passes requests on to a peer and its replies back, for scenes that put something in between.
import net
import tasks

// Takes a packet, in either direction, and returns how long each copy of it takes to arrive. One
// that's lost has no copies.
pub type Delays = concurrent fn([u8]) -> List<Duration>

data Datagram { sender: net.Peer, packet: List<u8> }

// Listens at `port` until it's canceled.
pub fn run(port: net.Port, peer: Host, peer_port: net.Port, delays: Delays) {
  :ok(front) = Udp.listen("0.0.0.0", port) else panic("the relay's port is taken")
  tasks.workers<Datagram>(
    max_tasks: tasks.unlimited,
    () => if receive(front) is some(request) { :ok(request) } else { :done },
    request => carry(front, request, peer, peer_port, delays),
  )
}

fn carry(front: net.Socket, request: Datagram, peer: Host, peer_port: net.Port, delays: Delays) {
  after_each(delays(request.packet), () => {
    :ok(back) = Udp.connect(peer, peer_port) else return
    _ = Udp.write(back, request.packet)
    reply = tasks.limit_waits(1m, () => receive(back)) else return
    after_each(delays(reply.packet), () => { _ = Udp.reply(front, request.sender, reply.packet) })
  })
}

fn after_each(delays: [Duration], deliver: concurrent fn()) {
  tasks.each_index(delays.size, copy_number => {
    if tasks.sleep(delays[copy_number]) is :woke { deliver() }
  })
}

fn receive(socket: net.Socket) -> Datagram? {
  var packet = List<u8>()
  :ok(_, sender) = Udp.receive(socket, edit packet, 65_536) else return none
  Datagram { sender, packet }
}
