// Keeps this peer in step with its neighbors. An exchange goes both ways, and covers all that the
// two know, so news reaches devices that its observer never met.
import semaphore
import settings
import tasks
import ./link { Failure, Link }
import ./pace { Pace }
import ./ridge_key { RidgeKey }
import ./spans { Span }
import ./state { database }
import ./tally { Report, TallyKey }

// On a slow channel, a peer has an exchange with one neighbor at a time. That keeps the queue
// short, and saves fetching the same news from all of them at once.
shared port Turn = semaphore.Semaphore

// Runs until it's canceled. Each neighbor has a task, so a silent one doesn't hold up the others.
pub fn run(neighbors: [settings.Peer], key: RidgeKey) {
  claim before Pace.new(count) { count == neighbors.size }

  if neighbors.is_empty() { _ = tasks.sleep(forever) }
  with Turn = semaphore.Semaphore.new(1) {
    _ = tasks.map(
      neighbors,
      max_tasks: tasks.unlimited,
      neighbor => keep_in_step(neighbor, key, neighbors.size),
    )
  }
}

fn keep_in_step(neighbor: settings.Peer, key: RidgeKey, neighbor_count: Size) {
  // **Pauses.** It rests between any two tries, for as long as `pace` says.
  claim before try_exchange(_, _, _, _) { try_exchange.calls.size == rest.calls.size }
  claim before rest(time) { last Pace.pause returned chosen and chosen == time }
  claim never uses Link.send except [Link.ask_once]

  var last_status = "", pace = Pace.new(neighbor_count), unreached: Span? = none
  loop {
    status = try_exchange(neighbor, key, edit pace, edit unreached)
    if tasks.is_canceled() { return }
    if status is some(text) and text != last_status {
      Log.line("neighbor {neighbor.host}:{neighbor.port}: {text}")
      last_status = text
    }

    if not rest(pace.pause()) { return }
  }
}

// Returns false if it's canceled.
fn rest(time: Duration) -> Bool { tasks.sleep(time) is :woke }

// Returns how it went, for the log, or none if it was put off. The link is opened anew, in case the
// address has changed.
fn try_exchange(
  neighbor: settings.Peer,
  key: RidgeKey,
  edit pace: Pace,
  edit unreached: Span?,
) -> Text? {
  is_done = {
    connected = link.open(neighbor.host, neighbor.port, key)
    exchange_if_room(connected, edit pace, edit unreached)
  } catch e {
    return "{e}"
  }

  if is_done { "in step" } else { none }
}

// Returns false if the exchange has to be put off, because the channel is busy.
fn exchange_if_room(neighbor: Link, edit pace: Pace, edit unreached: Span?) -> Bool {
  // A silent neighbor may be behind a long queue, which a large reply would only add to.
  was_silent = pace.is_silent()
  if was_silent { neighbor.try_out(edit pace) }

  if pace.may_be_crowded() {
    if exchange_in_turn(neighbor, edit pace, edit unreached) { return true }

    // The neighbor whose turn it is may be on another link.
    if not was_silent { neighbor.try_out(edit pace) }
    if not pace.is_clear() { return false }
  }

  exchange(neighbor, edit pace, edit unreached)
  true
}

// Returns false if it's another neighbor's turn.
fn exchange_in_turn(neighbor: Link, edit pace: Pace, edit unreached: Span?) -> Bool {
  semaphore.with_permit(
    Turn,
    0s,
    () => exchange(neighbor, edit pace, edit unreached),
  ) catch tasks.CancelReason(_) {
    return false
  }

  true
}

// Whether the key was in a span that the neighbor said was the same, or was in none of a span's
// differing parts, or was in a span whose tallies were swapped.
spec fn is_dealt_with(key: TallyKey) -> Bool {
  (any Link.ask_patiently(_, request, _) returned reply {
    request is :compare(span, _) and span.has(key) and reply is :compared(:same)
  })
    or (any spans.differing_parts(_, span, _) returned differing {
      span.has(key) and every part in differing { not part.has(key) }
    })
    or (any swap_reports(_, _, span, _) returned _ { span.has(key) })
}

spec fn was_just_told(span: Span, comparison: spans.Comparison) -> Bool {
  last spans.fingerprint(_, summed) returned ours
    and summed == span
    and last Link.ask_patiently(_, request, _) returned reply
    and request == :compare(span, ours)
    and reply == :compared(comparison)
}

// Only one request is in the air at a time, so a slow link isn't swamped. The last span is taken
// first, so the latest days get through first.
//
// A link that's only ever up briefly ends every exchange early, and so does a full disk. So the
// next one begins with the keys that were `unreached`, or the news there would never get across.
fn exchange(neighbor: Link, edit pace: Pace, edit unreached: Span?) {
  // **Searching.** An exchange that ends well has dealt with every key.
  claim if succeeds {
    every key: TallyKey { is_dealt_with(key) }
  }

  // It goes by what the neighbor has just said of that span.
  claim before spans.differing_parts(_, span, parts) { was_just_told(span, :parts(parts)) }
  claim before swap_reports(_, _, span, theirs) { was_just_told(span, :reports(theirs)) }

  var pending: List<Span> = [Span {}]
  if unreached is some(first) { pending.push(first) }
  while pending.pop() is some(span) {
    invariant every key: TallyKey {
      is_dealt_with(key) or any each in pending { each.has(key) }
    }

    unreached = if span == Span {} { none } else { span }
    ours = spans.fingerprint(database.state(), span)
    :compared(comparison) =
      neighbor.ask_patiently(:compare(span, ours), edit pace) else fail Failure.wrong_reply
    match comparison {
      :same => {}
      :parts(parts) => pending.append(spans.differing_parts(database.state(), span, parts))
      :reports(theirs) => swap_reports(neighbor, edit pace, span, theirs) catch e {
        // A span that can't be saved would only fail again, so go on with the keys before it.
        if e is not Failure(:no_answer) { unreached = span.after.map(key => Span { through: key }) }
        fail e
      }
    }
  }

  unreached = none
}

fn swap_reports(neighbor: Link, edit pace: Pace, span: Span, theirs: [Report]) {
  claim if succeeds {
    state.save_reports(theirs) returned _ and offer_the_rest(_, _, span, theirs) returned _
  }

  // This peer offers its news even if it can't save the neighbor's.
  claim offer_the_rest(_, _, span, theirs) called

  state.save_reports(theirs) catch e {
    offer_the_rest(neighbor, edit pace, span, theirs)
    fail e
  }

  offer_the_rest(neighbor, edit pace, span, theirs)
}

spec fn is_in_a_batch(key: TallyKey) -> Bool {
  any spans.first_reports(_, span, _) returned news {
    span.has(key) and (news.last() is not some(last) or key <= last.key)
  }
}

spec fn was_accepted(news: [Report]) -> Bool {
  any Link.ask_patiently(_, request, _) returned reply {
    request is :offer(offered) and offered == news and reply is :accepted
  }
}

// Sends the neighbor each tally in the span that it doesn't have.
fn offer_the_rest(neighbor: Link, edit pace: Pace, take span: Span, theirs: [Report]) {
  // **Offering.** Each key of the span is within some batch, and each batch is accepted.
  claim if succeeds {
    every key: TallyKey {
      if (old span).has(key) { is_in_a_batch(key) }
    }
  }

  claim if succeeds {
    after spans.first_reports(_, _, known) returned news {
      known == theirs and (news.is_empty() or was_accepted(news))
    }
  }

  loop {
    invariant every key: TallyKey {
      if (old span).has(key) { span.has(key) or is_in_a_batch(key) }
    }

    news = spans.first_reports(database.state(), span, known: theirs)
    span.after = (news.last() else return).key
    if neighbor.ask_patiently(:offer(news), edit pace) is not :accepted { fail Failure.wrong_reply }
  }
}
