// The commands that an observer types. Each returns its exit code.
import io
import time
import unicode
import ./advice
import ./link { Failure, Link }
import ./names { plain_observer, plain_subject }
import ./state { Answer, EntryId }
import ./status { Line, LineKey }
import ./submission { Submission }
import ./tally { Species }
import ./totals { Query, Total }

// ## Entries

pub fn submit(peer: Link, submission: Submission) -> u8 {
  // **Exit codes.** It's 0 just when the peer confirmed the entry, or the observer would repeat it.
  claim succeeds
    and (result == 0) == (last send_entry returned told and told.outcome is :counted(_))
  claim (result == 3) == (send_entry failed)

  // It's sent as it was typed, and so under any id that was given.
  claim send_entry(_, _, submission) called
  claim before send_entry(_, id, _) { submission.typed_id is none or submission.typed_id == id }

  id = submission.typed_id else link.new_id()
  answer = send_entry(peer, id, submission) catch e {
    advice.on_failure(submission, id, e)
    return 3
  }

  advice.on_answer(submission, answer)
  if answer.outcome is :counted(_) { 0 } else { 1 }
}

fn send_entry(peer: Link, id: EntryId, submission: Submission) -> Answer {
  claim before Link.ask_with_id(_, _, request) { request == submission.request() }
  claim if succeeds {
    last Link.ask_with_id(_, id, _) returned reply and reply.answer() == result
  }

  peer.ask_with_id(id, submission.request()).answer() else fail Failure.wrong_reply
}

// ## Totals

pub fn show_totals(peer: Link, query: Query) -> u8 {
  all = fetch_totals(peer, query) catch e { return io.report(3, "hawks: {e}") }
  Console.print(table_of(all.filter(total => total.birds > 0)).trim_end())
  0
}

fn fetch_totals(peer: Link, take query: Query) -> List<Total> {
  var all = List<Total>()
  loop {
    :totals(page) = peer.ask(:totals(query)) else fail Failure.wrong_reply
    all.extend(page.totals)
    if not page.has_more { return all }

    last = page.totals.last() else fail Failure.wrong_reply
    if query.after is some(previous) and last.subject <= previous { fail Failure.wrong_reply }
    query.after = last.subject
  }
}

// Has a line for each day and species, and then for each species if there are several days.
fn table_of(take all: List<Total>) -> Text {
  // An older peer sends a total for each spelling of a species.
  for edit total in all { total.subject = plain_subject(total.subject) }

  all.sort_with((a, b) => a.subject < b.subject)

  var rows = List<List<Text>>(), days = Set<Int>(), by_species = Map<Species, i128>()
  for spellings in all.chunks_by(total => total.subject) {
    subject = spellings[0].subject
    birds = spellings.sum(total => i128(total.birds))
    rows.push(["{time.Date.from_day_number(subject.day)}", subject.species, "{birds}"])
    days.add(subject.day)
    by_species.get_or_insert(subject.species, 0) += birds
  }

  if days.size > 1 {
    for sum in by_species.entry_list().sorted_by(sum => sum.key[..]) {
      rows.push(["all days", sum.key, "{sum.value}"])
    }
  }

  rows.push(["total", "", "{by_species.values().sum()}"])
  unicode.format_table(rows, [:left, :left, :right])
}

// ## The status

const lost_output: u8 = 101

// Each of the `expected` lines is shown, even if the peer has no such line.
pub fn show_status(peer: Link, day: time.DayNumber?, expected: [LineKey]) -> u8 {
  // **Exit codes.** It's 0 only if there's a line, all are closed, and nobody expected is missing.
  claim if result == 0 {
    last fetch_status returned lines
      and not lines.is_empty()
      and lines.all(line => line.is_closed)
      and every key in expected { lines.any(line => line.key == key) }
  }

  claim (result == 3) == (fetch_status failed)

  lines = fetch_status(peer, status.Query { day }) catch e { return io.report(3, "hawks: {e}") }
  unheard = Set.of(expected).keys().filter(key => not lines.any(line => line.key == key))
  closed = lines.count(line => line.is_closed)
  count = lines.size + unheard.size
  Console.print("{status_table(lines, unheard)}{closed} of {count} closed")

  // The runtime only turns a 0 into this code, so an open day would hide the loss.
  if Stdout.flush() is :failed(_) { return lost_output }
  if closed == count and count > 0 { 0 } else { 4 }
}

fn fetch_status(peer: Link, take query: status.Query) -> List<Line> {
  var all = List<Line>()
  loop {
    :status(page) = peer.ask(:status(query)) else fail Failure.wrong_reply

    // An older peer spells names by its own rules.
    for Line { key, birds, is_closed } in page.lines {
      plain_key = LineKey { ..key, observer: plain_observer(key.observer) }
      all.push(Line { key: plain_key, birds, is_closed })
    }

    if not page.has_more { return all }

    last = page.lines.last() else fail Failure.wrong_reply
    if query.after is some(previous) and last.key <= previous { fail Failure.wrong_reply }
    query.after = last.key
  }
}

data StatusRow { key: LineKey, birds: Int, word: Text }

fn status_table(lines: [Line], unheard: [LineKey]) -> Text {
  var rows = unheard.map(key => StatusRow { key, birds: 0, word: "no news" })
  for Line { key, birds, is_closed } in lines {
    rows.push(StatusRow { key, birds, word: if is_closed { "closed" } else { "open" } })
  }

  rows.sort_with((a, b) => a.key < b.key)
  cells = rows.map<List<Text>>(row => {
    ["{time.Date.from_day_number(row.key.day)}", row.key.observer, "{row.birds}", row.word]
  })

  unicode.format_table(cells, [:left, :left, :right])
}
