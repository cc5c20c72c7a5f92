// Keeps this peer in step with its neighbors. An exchange goes both ways, and covers all that the
// two know, so news reaches devices that its observer never met.
import semaphore
import settings
import tasks
import ./link { Failure, Link }
import ./pace { Pace }
import ./ridge_key { RidgeKey }
import ./spans { Span }
import ./state { database }
import ./tally { Report }

// On a slow channel, a peer has an exchange with one neighbor at a time. That keeps the queue
// short, and saves fetching the same news from all of them at once.
shared port Turn = semaphore.Semaphore

// Runs until it's canceled. Each neighbor has a task, so a silent one doesn't hold up the others.
pub fn run(neighbors: [settings.Peer], key: RidgeKey) {
  if neighbors.is_empty() { _ = tasks.sleep(forever) }
  with Turn = semaphore.Semaphore.new(1) {
    _ = tasks.map(
      neighbors,
      max_tasks: tasks.unlimited,
      neighbor => keep_in_step(neighbor, key, neighbors.size),
    )
  }
}

fn keep_in_step(neighbor: settings.Peer, key: RidgeKey, neighbor_count: Size) {
  var last_status = "", pace = Pace.new(neighbor_count)
  loop {
    status = try_exchange(neighbor, key, edit pace)
    if tasks.is_canceled() { return }
    if status is some(text) and text != last_status {
      Log.line("neighbor {neighbor.host}:{neighbor.port}: {text}")
      last_status = text
    }

    if tasks.sleep(pace.pause()) is not :woke { return }
  }
}

// Returns how it went, for the log, or none if it was put off. The link is opened anew, in case the
// address has changed.
fn try_exchange(neighbor: settings.Peer, key: RidgeKey, edit pace: Pace) -> Text? {
  is_done = exchange_if_room(link.open(neighbor.host, neighbor.port, key), edit pace) catch e {
    return "{e}"
  }

  if is_done { "in step" } else { none }
}

// Returns false if the exchange has to be put off, because the channel is busy.
fn exchange_if_room(neighbor: Link, edit pace: Pace) -> Bool {
  // A silent neighbor may be behind a long queue, which a large reply would only add to.
  was_silent = pace.is_silent()
  if was_silent { neighbor.try_out(edit pace) }

  if pace.may_be_crowded() {
    if exchange_in_turn(neighbor, edit pace) { return true }

    // The neighbor whose turn it is may be on another link.
    if not was_silent { neighbor.try_out(edit pace) }
    if not pace.is_clear() { return false }
  }

  exchange(neighbor, edit pace)
  true
}

// Returns false if it's another neighbor's turn.
fn exchange_in_turn(neighbor: Link, edit pace: Pace) -> Bool {
  semaphore.with_permit(Turn, 0s, () => exchange(neighbor, edit pace)) catch tasks.CancelReason(_) {
    return false
  }

  true
}

// Only one request is in the air at a time, so a slow link isn't swamped. The last span is taken
// first, so the latest days get through first.
fn exchange(neighbor: Link, edit pace: Pace) {
  var pending: List<Span> = [Span {}]
  while pending.pop() is some(span) {
    ours = spans.fingerprint(database.state(), span)
    :compared(comparison) =
      neighbor.ask_patiently(:compare(span, ours), edit pace) else fail Failure.wrong_reply
    match comparison {
      :same => {}
      :parts(parts) => pending.append(spans.differing_parts(database.state(), span, parts))
      :reports(theirs) => {
        state.save_reports(theirs)
        offer_the_rest(neighbor, edit pace, span, theirs)
      }
    }
  }
}

// Sends the neighbor each tally in the span that it doesn't have.
fn offer_the_rest(neighbor: Link, edit pace: Pace, take span: Span, theirs: [Report]) {
  loop {
    news = spans.first_reports(database.state(), span, known: theirs)
    span.after = (news.last() else return).key
    if neighbor.ask_patiently(:offer(news), edit pace) is not :accepted { fail Failure.wrong_reply }
  }
}
