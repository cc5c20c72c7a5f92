// How long gossip waits for a neighbor's reply before it sends a probe. That's learned from the
// link, so nobody has to say how fast it is.

const min_wait = 200ms

// These limit how long it takes to notice that a link is back.
const max_wait_if_silent = 5s
const max_wait_if_slow = 20s

pub type Pace {
  round_trip: Duration = 500ms,  // the longest of late
  silence: Duration = 0s,        // spent waiting since the last reply, even in earlier exchanges
}

pub fn Pace.new() -> Pace { Pace {} }

// The wait grows only gently with the silence, since on a fast link that mostly means lost packets.
pub fn Pace.wait(self) -> Duration {
  if_slow = min(@round_trip * 5 / 4, max_wait_if_slow)
  if_silent = min(@silence / 4, max_wait_if_silent)
  max(min_wait, max(if_slow, if_silent))
}

pub fn Pace.note_timeout(edit self) { @silence += @wait() }

pub fn Pace.note_reply(edit self, round_trip: Duration) {
  // On a slow link, a small packet's quick trip says little about the next large one. So the
  // estimate rises at once, but falls in steps.
  @round_trip = max(round_trip, @round_trip / 2)
  @silence = 0s
}
