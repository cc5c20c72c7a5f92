// Keeps this peer in step with its neighbors. An exchange goes both ways, and covers all that the
// two know, so news reaches devices that its observer never met.
import settings
import tasks
import ./link { Failure, Link }
import ./pace { Pace }
import ./ridge_key { RidgeKey }
import ./spans { Span }
import ./state { database }
import ./tally { Report }

// The pause between exchanges is random, so that peers don't fall into step and talk at once.
const min_pause = 1s
const max_pause = 3s

// Runs until it's canceled. Each neighbor has a task, so a silent one doesn't hold up the others.
pub fn run(neighbors: [settings.Peer], key: RidgeKey) {
  if neighbors.is_empty() { _ = tasks.sleep(forever) }
  _ = tasks.map(
    neighbors,
    max_tasks: tasks.unlimited,
    neighbor => keep_in_step(neighbor, key, neighbors.size),
  )
}

fn keep_in_step(neighbor: settings.Peer, key: RidgeKey, neighbor_count: Size) {
  var last_status = "", pace = Pace.new(neighbor_count)
  loop {
    status = try_exchange(neighbor, key, edit pace)
    if tasks.is_canceled() { return }
    if status != last_status {
      Log.line("neighbor {neighbor.host}:{neighbor.port}: {status}")
    }

    last_status = status

    pause = min_pause + 1ms * Random.below((max_pause - min_pause).ms())
    if tasks.sleep(pause) is not :woke { return }
  }
}

// Returns how it went, for the log. The link is opened anew, in case the address has changed.
fn try_exchange(neighbor: settings.Peer, key: RidgeKey, edit pace: Pace) -> Text {
  exchange(link.open(neighbor.host, neighbor.port, key), edit pace) catch e { return "{e}" }
  "in step"
}

// Only one request is in the air at a time, so a slow link isn't swamped. The last span is taken
// first, so the latest days get through first.
fn exchange(neighbor: Link, edit pace: Pace) {
  var pending: List<Span> = [Span {}]
  while pending.pop() is some(span) {
    ours = spans.fingerprint(database.state(), span)
    :compared(comparison) =
      neighbor.ask_patiently(:compare(span, ours), edit pace) else fail Failure.wrong_reply
    match comparison {
      :same => {}
      :parts(parts) => pending.append(spans.differing_parts(database.state(), span, parts))
      :reports(theirs) => {
        state.save_reports(theirs)
        offer_the_rest(neighbor, edit pace, span, theirs)
      }
    }
  }
}

// Sends the neighbor each tally in the span that it doesn't have.
fn offer_the_rest(neighbor: Link, edit pace: Pace, take span: Span, theirs: [Report]) {
  loop {
    news = spans.first_reports(database.state(), span, known: theirs)
    span.after = (news.last() else return).key
    if neighbor.ask_patiently(:offer(news), edit pace) is not :accepted { fail Failure.wrong_reply }
  }
}
