// A relay for scenes, which loses, repeats, delays and so reorders packets in both directions.
import net
import tasks

data Datagram { sender: net.Peer, packet: List<u8> }

// A third of packets are lost, and another third arrive twice.
fn transmit(deliver: concurrent fn()) {
  _ = tasks.map_index(Random.below(3), _ => {
    _ = tasks.sleep(
      if Random.below(10) == 0 { 1ms * Random.below(20_000) } else { 1ms * Random.below(400) }
    )
    deliver()
  })
}

fn receive(socket: net.Socket) -> Datagram? {
  var packet = List<u8>()
  :ok(_, sender) = Udp.receive(socket, edit packet, 65_536) else return none
  Datagram { sender, packet }
}

fn carry(front: net.Socket, request: Datagram, port: net.Port) {
  transmit(() => {
    :ok(back) = Udp.connect("127.0.0.1", port) else return
    _ = Udp.write(back, request.packet)
    reply = tasks.limit_waits(5s, () => receive(back)) else return
    transmit(() => { _ = Udp.reply(front, request.sender, reply.packet) })
  })
}

fn relay(from: net.Port, to: net.Port) {
  :ok(front) = Udp.listen("0.0.0.0", from) else panic("the relay's port is taken")
  tasks.workers<Datagram>(
    () => if receive(front) is some(request) { :ok(request) } else { :done },
    request => carry(front, request, to),
  )
}

// Stands in front of both of a peer's ports, which it offers as 7500 and 7501.
pub fn run() -> u8 {
  _ = tasks.race(() => Signal.wait_for_term(), () => relay(7500, 7400), () => relay(7501, 7401))
  0
}
