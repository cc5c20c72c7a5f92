// A radio channel for scenes. It carries one packet at a time, in either direction, in the order in
// which they were sent.
import net
import tasks

const header_size = 28  // IP's and UDP's

// The defaults make a fast link that loses nothing.
pub data Conditions {
  bits_per_second: Int? = none,
  max_packets: Int? = none,  // One that's sent while the channel holds this many is dropped.
  delay: Duration = 0s,
  jitter: Duration = 0s,  // Up to this much more delay, which reorders packets.
  express_size: Int = 0,  // A packet of up to this size skips the delay, and overtakes larger ones.
  percent_lost: Int = 0,  // after taking their time on the air
  percent_repeated: Int = 0,
  copies: Size = 2,  // of a packet that's repeated
}

pub const down = Conditions { percent_lost: 100 }
pub const slow = Conditions { bits_per_second: 1200 }

pub shared port Air = Channel { set, hold, book, longest_queue, forget_longest_queue, time_used }

pub type Channel {
  conditions: Conditions = down,
  ends: List<MonotonicTime> = [],  // when each packet that it holds will have been sent
  longest: Duration = 0s,
  used: Duration = 0s,
}

pub fn Channel.new() -> Channel { Channel {} }

pub fn Channel.set(edit self, conditions: Conditions) { @conditions = conditions }

// Other traffic joins the queue, and takes this long. Returns how long it will be until that ends.
pub fn Channel.hold(edit self, now: MonotonicTime, time: Duration) -> Duration {
  end = max(@ends.last() else now, now) + time
  @ends.push(end)
  end - now
}

// The longest that any packet has had to wait for its turn.
pub fn Channel.longest_queue(self) -> Duration { @longest }

pub fn Channel.forget_longest_queue(edit self) { @longest = 0s }

// How long all of the devices' packets have taken on the air.
pub fn Channel.time_used(self) -> Duration { @used }

// Returns how long it will be until the packet has been sent, or none if there's no room for it.
pub fn Channel.book(edit self, now: MonotonicTime, size: Int) -> (Duration, Conditions)? {
  @ends.retain(end => end > now)
  if @conditions.max_packets is some(most) and @ends.size >= most { return none }

  start = @ends.last() else now
  air_time = @conditions.bits_per_second.map(rate => 8s * (size + header_size) / rate) else 0s
  @ends.push(start + air_time)
  @used += air_time
  @longest = max(@longest, start - now)
  (start + air_time - now, @conditions)
}

fn happens(percent: Int) -> Bool { Random.below(100) < percent }

fn transmit(packet: [u8], deliver: concurrent fn()) {
  (until_sent, conditions) = Air.book(Clock.monotonic(), packet.size) else return
  if happens(conditions.percent_lost) { return }

  tasks.each_index(if happens(conditions.percent_repeated) { conditions.copies } else { 1 }, _ => {
    jitter = 1ms * Random.below(conditions.jitter.ms() + 1)
    delay = if packet.size <= conditions.express_size { 0s } else { conditions.delay + jitter }
    if tasks.sleep(until_sent + delay) is :woke { deliver() }
  })
}

data Datagram { sender: net.Peer, packet: List<u8> }

fn receive(socket: net.Socket) -> Datagram? {
  var packet = List<u8>()
  :ok(_, sender) = Udp.receive(socket, edit packet, 65_536) else return none
  Datagram { sender, packet }
}

fn carry(front: net.Socket, request: Datagram, to: Host) {
  transmit(request.packet, () => {
    :ok(back) = Udp.connect(to, 7400) else return
    _ = Udp.write(back, request.packet)
    reply = tasks.limit_waits(1m, () => receive(back)) else return
    transmit(reply.packet, () => { _ = Udp.reply(front, request.sender, reply.packet) })
  })
}

fn relay(offset: Int, to: Host) {
  port = net.Port.of(7500 + offset) else panic("there are too many devices")
  :ok(front) = Udp.listen("0.0.0.0", port) else panic("the channel's port is taken")
  tasks.workers<Datagram>(
    max_tasks: tasks.unlimited,
    () => if receive(front) is some(request) { :ok(request) } else { :done },
    request => carry(front, request, to),
  )
}

// Port 7500 leads to the first of these devices, 7501 to the second, and so on.
pub fn run(devices: [Host]) -> u8 {
  _ = tasks.race(
    () => Signal.wait_for_term(),
    () => tasks.each_index(devices.size, i => relay(i, devices[i])),
  )
  0
}
