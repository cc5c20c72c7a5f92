// How long gossip waits for a neighbor's reply before it sends a probe. That's learned from the
// link, so nobody has to say how fast it is.

const min_wait = 200ms

// These limit how long it takes to notice that a link is back.
const max_wait_if_silent = 5s
const max_wait_if_slow = 20s

// A small packet takes about this long at 1,200 bits a second.
const small_packet_time = 600ms

pub type Pace {
  round_trip: Duration,   // the longest of late
  silence: Duration,      // spent waiting since the last reply, even in earlier exchanges
  silent_wait: Duration,  // the wait once the silence is long
}

// All of a peer's neighbors may be on one slow channel. Then its first requests queue behind each
// other, and its probes to those who are out of range mustn't take over a quarter of the time.
pub fn Pace.new(neighbor_count: Size) -> Pace {
  one_packet_each = small_packet_time * neighbor_count
  Pace {
    round_trip: one_packet_each,
    silence: 0s,
    silent_wait: max(max_wait_if_silent, one_packet_each * 4),
  }
}

// The wait grows only gently with the silence, since on a fast link that mostly means lost packets.
pub fn Pace.wait(self) -> Duration {
  if_slow = min(@round_trip * 5 / 4, max_wait_if_slow)
  if_silent = min(@silence / 4, @silent_wait)
  max(min_wait, max(if_slow, if_silent))
}

pub fn Pace.note_timeout(edit self) { @silence += @wait() }

pub fn Pace.note_reply(edit self, round_trip: Duration) {
  // On a slow link, a small packet's quick trip says little about the next large one. So the
  // estimate rises at once, but falls in steps.
  @round_trip = max(round_trip, @round_trip / 2)
  @silence = 0s
}
