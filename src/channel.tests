// A radio channel for scenes. It carries one packet at a time, in either direction, in the order in
// which they were sent.
import net
import tasks
import ./relay

const header_size = 28  // IP's and UDP's

// The defaults make a fast link that loses nothing.
pub data Conditions {
  bits_per_second: Int? = none,
  max_packets: Int? = none,  // One that's sent while the channel holds this many is dropped.
  delay: Duration = 0s,
  jitter: Duration = 0s,  // Up to this much more delay, which reorders packets.
  express_size: Int = 0,  // A packet of up to this size skips the delay, and overtakes larger ones.
  percent_lost: Int = 0,  // after taking their time on the air
  percent_repeated: Int = 0,
  copies: Size = 2,  // of a packet that's repeated
}

pub const down = Conditions { percent_lost: 100 }
pub const slow = Conditions { bits_per_second: 1200 }

pub shared port Air = Channel { set, hold, book, longest_queue, forget_longest_queue, time_used }

pub type Channel {
  conditions: Conditions = down,
  ends: List<MonotonicTime> = [],  // when each packet that it holds will have been sent
  longest: Duration = 0s,
  used: Duration = 0s,
}

pub fn Channel.new() -> Channel { Channel {} }

pub fn Channel.set(edit self, conditions: Conditions) { @conditions = conditions }

// Other traffic joins the queue, and takes this long. Returns how long it will be until that ends.
pub fn Channel.hold(edit self, now: MonotonicTime, time: Duration) -> Duration {
  end = max(@ends.last() else now, now) + time
  @ends.push(end)
  end - now
}

// The longest that any packet has had to wait for its turn.
pub fn Channel.longest_queue(self) -> Duration { @longest }

pub fn Channel.forget_longest_queue(edit self) { @longest = 0s }

// How long all of the devices' packets have taken on the air.
pub fn Channel.time_used(self) -> Duration { @used }

// Returns how long it will be until the packet has been sent, or none if there's no room for it.
pub fn Channel.book(edit self, now: MonotonicTime, size: Int) -> (Duration, Conditions)? {
  @ends.retain(end => end > now)
  if @conditions.max_packets is some(most) and @ends.size >= most { return none }

  start = @ends.last() else now
  air_time = @conditions.bits_per_second.map(rate => 8s * (size + header_size) / rate) else 0s
  @ends.push(start + air_time)
  @used += air_time
  @longest = max(@longest, start - now)
  (start + air_time - now, @conditions)
}

fn happens(percent: Int) -> Bool { Random.below(100) < percent }

// Puts the packet on the air.
fn transmit(packet: [u8]) -> List<Duration> {
  (until_sent, conditions) = Air.book(Clock.monotonic(), packet.size) else return []
  if happens(conditions.percent_lost) { return [] }

  List.filled_by(if happens(conditions.percent_repeated) { conditions.copies } else { 1 }, _ => {
    jitter = 1ms * Random.below(conditions.jitter.ms() + 1)
    delay = if packet.size <= conditions.express_size { 0s } else { conditions.delay + jitter }
    until_sent + delay
  })
}

// Port 7500 leads to the first of these devices, 7501 to the second, and so on.
pub fn run(devices: [Host]) -> u8 {
  _ = tasks.race(
    () => Signal.wait_for_term(),
    () => tasks.each_index(devices.size, i => {
      port = net.Port.of(7500 + i) else panic("there are too many devices")
      relay.run(port, devices[i], 7400, transmit)
    }),
  )
  0
}
