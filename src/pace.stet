// How often gossip calls a neighbor. That's learned from the link, so nobody has to say how fast it
// is, or who shares it.

const min_wait = 200ms

// A slow reply is worth waiting this long for, even if the gap is shorter. It still leaves time
// to catch up within 30 seconds with a lone neighbor that's back.
const slow_reply_allowance = 20s

// A small packet takes about this long at 1,200 bits a second.
const small_packet_time = 600ms

// A call and its reply take at most this long on the air at that rate, if there's no news.
const call_time = 1250ms

// If calls are this far apart for each neighbor that a peer names, they take an eighth of the
// channel (10 s, see `is_fair`) or a twelfth (15 s, see `is_sparing`).
const fair_spacing = call_time * 8
const sparing_spacing = call_time * 12

// A gap adds up to this much for each neighbor at random, so that peers don't fall into step.
const gap_spread = 1s

// No round trip at 1,200 bits a second is as short as this.
const max_fast_trip = 800ms

// The pause between exchanges is random, so that peers don't fall into step and talk at once.
const min_pause = 1s
const max_pause = 3s

const max_percent_slack = 20

type Slack = Int where 0 <= it <= max_percent_slack

pub type Pace {
  neighbor_count: Size,
  round_trip: Duration,  // the longest of late
  last_trip: Duration? = none,
  quickest_trip: Duration? = none,  // of those before the last
  percent_slack: Slack = 0,         // how far from that a trip may be, and still count as clear
  silence: Duration = 0s,           // spent waiting since the last reply, even in earlier exchanges
}

// The neighbors may all have started together, and their first calls and replies may be in one
// queue.
pub fn Pace.new(neighbor_count: Size) -> Pace {
  Pace { neighbor_count, round_trip: small_packet_time * 2 * neighbor_count * neighbor_count }
}

fn random_below(limit: Duration) -> Duration { 1ms * Random.below(limit.ms()) }

// Whether a call to each neighbor this often takes at most an eighth of the channel. Eight peers'
// calls then fit, but may leave no room to work off a queue. That takes `is_sparing`.
spec fn Pace.is_fair(self, time: Duration) -> Bool {
  // The longest Duration is too short for a count that no command line could hold.
  8 * min(@neighbor_count, 1_000_000_000) * call_time.micros() <= time.micros()
}

// Whether it takes at most a twelfth. Eight peers then leave a third of the channel, whoever names
// whom, so the calls that pile up in a hold-up are worked off in twice the time that it took.
spec fn Pace.is_sparing(self, time: Duration) -> Bool {
  12 * min(@neighbor_count, 1_000_000_000) * call_time.micros() <= time.micros()
}

// Whether a call this often finds a neighbor that's back, within the time that README.md gives.
spec fn Pace.is_prompt(self, time: Duration) -> Bool {
  time.micros() <= 1_000_000 * max(22, 16 * @neighbor_count)
}

// The least time between calls to a neighbor that may share a slow channel. It's sparing, at 15 to
// 16 s for each neighbor. But a peer that names two is likely to be a link in a chain, where news
// waits for a gap at every link, so its gap is only fair, at 20 to 22 s for both.
fn Pace.gap(self) -> Duration {
  claim @is_fair(result) and @is_prompt(result)

  if @neighbor_count == 2 {
    (fair_spacing + gap_spread) * 2 - random_below(gap_spread * 2)
  } else {
    (sparing_spacing + gap_spread - random_below(gap_spread)) * @neighbor_count
  }
}

pub fn Pace.is_silent(self) -> Bool { @last_trip is none or @silence > 0s }

// Whether the link is slow, and other neighbors may be on it too.
pub fn Pace.may_be_crowded(self) -> Bool {
  // Even a probe and its reply take over a second at 1,200 bits a second.
  claim if @neighbor_count >= 2 and @last_trip is some(trip) and trip >= 1s { result }

  @neighbor_count > 1 and @last_trip is some(trip) and trip > max_fast_trip
}

// Whether the last round trip met no queue. One that's much quicker than ever before doesn't count,
// since that only shows that the earlier ones met a longer queue.
pub fn Pace.is_clear(self) -> Bool {
  last = @last_trip else return false
  if last <= max_fast_trip { return true }

  quickest = @quickest_trip else return false
  percent = 100 + @percent_slack
  quickest * 100 / percent <= last <= quickest * percent / 100
}

// How long to rest after an exchange. A silent neighbor has just been waited for.
pub fn Pace.pause(self) -> Duration {
  claim if @may_be_crowded() and not @is_silent() { @is_fair(result) } else { 1s <= result <= 3s }
  claim @is_prompt(result)

  if @may_be_crowded() and not @is_silent() { return @gap() }
  min_pause + random_below(max_pause - min_pause)
}

// How long to wait for a reply before sending a probe.
pub fn Pace.wait(self) -> Duration {
  claim if @may_be_crowded() or @silence.seconds() >= 10 * max(@neighbor_count, 8) {
    @is_fair(result)
  }

  claim if @silence.seconds() >= 15 * max(@neighbor_count, 8) { @is_sparing(result) }
  claim result >= 200ms and @is_prompt(result)

  gap = @gap()

  // Start from what the link suggests. Each limit that follows overrules those before it.
  var time = max(@time_for_reply(), @backoff())

  // The longest wait is a gap, or for two neighbors a sparing one, since probes pile up in a queue.
  time = min(time, max(gap, sparing_spacing * @neighbor_count))

  // A slow reply gets its allowance. Only a lone neighbor's gap is shorter than that.
  time = max(time, min(@time_for_reply(), slow_reply_allowance))

  // The shortest wait is a gap too, if others may need the channel.
  max(time, if @may_be_crowded() { gap } else { min_wait })
}

// A quarter more than recent replies have taken, so that an ordinary one isn't taken for late.
fn Pace.time_for_reply(self) -> Duration { @round_trip * 5 / 4 }

// On a fast link a silence mostly means lost packets, so the wait is only a share of the silence so
// far. The more neighbors there are to probe, the larger the share.
fn Pace.backoff(self) -> Duration {
  eighths = match @neighbor_count {
    0..=2 => 2
    3..=7 => @neighbor_count
    else => 8
  }

  @silence * eighths / 8
}

pub fn Pace.note_timeout(edit self, waited: Duration) {
  claim @silence == old @silence + waited

  @silence += waited
}

pub fn Pace.note_reply(edit self, trip: Duration) {
  claim @last_trip == trip and not @is_silent() and @neighbor_count == old @neighbor_count

  if @last_trip is some(last) {
    // On a slow link, a small packet's quick trip says little about the next large one. So the
    // estimate rises at once, but falls in steps.
    @round_trip = max(trip, @round_trip / 2)

    // The first few trips may all have met a queue, and be much alike by chance.
    @percent_slack = if @quickest_trip is none {
      2
    } else {
      min(@percent_slack + 4, max_percent_slack)
    }

    @quickest_trip = min(last, @quickest_trip else last)
  } else {
    @round_trip = trip
  }

  @last_trip = trip
  @silence = 0s
}
