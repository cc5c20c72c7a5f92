// hawks: a peer that spreads tallies of migrating birds, and the commands that talk to it.
import cli
import error
import io
import net
import serving
import settings
import system
import tasks
import server/saved_state
import ./client
import ./days { Day }
import ./gossip
import ./link
import ./names { plain_name }
import ./peer
import ./ridge_key { RidgeKey }
import ./state { database, EntryId }
import ./status
import ./submission { Action, Submission }
import ./tally { Author, Birds, Observer, Species }
import ./totals { Query }
import ./wire

// No message has more reports, parts, totals or lines than a packet is meant to hold.
claim before wire.encode(envelope) { envelope.message.is_short() }

// Counts migrating birds, and shares the counts along a ridge.
data Options {
  local: net.Port = 7401,  // the peer's port for entries, which only this device can reach
  command: Command,
}

Options is cli.Cli { command as "COMMAND" }

type Command =
  | serve(ServeOptions)  // run this device's peer
  // add birds to your count for DAY (a date, today or yesterday)
  | add(day: Day, species: Text, birds: Birds, EntryOptions)
  // lower your count for DAY (a date, today or yesterday) to BIRDS
  | correct(day: Day, species: Text, birds: Birds, EntryOptions)
  // say that you've finished counting for DAY (a date, today or yesterday)
  | close(day: Day, EntryOptions)
  | totals(TotalsOptions)  // print the ridge's totals
  | status(StatusOptions)  // print whose days are closed

data ServeOptions {
  listen: net.Address,  // where neighbors, and anyone who wants the totals, reach this peer
  observer: Text,  // whose device this is
  neighbor: List<settings.Peer>,  // another peer's --listen address, once for each
  data: cli.File?,  // the folder for the tallies (data by default)
}

data EntryOptions {
  id: EntryId?,  // the id of an entry that got no answer, to send it again
}

data TotalsOptions {
  day: Day?,             // only this day (a date, today or yesterday)
  from: settings.Peer?,  // ask this peer, and not this device's
  observer: Text?,       // only this observer's counts
}

data StatusOptions {
  day: Day?,             // only this day (a date, today or yesterday)
  from: settings.Peer?,  // ask this peer, and not this device's
  expected: List<Text>,  // with --day, someone who was on watch, once for each
}

TotalsOptions is cli.Cli { day as "--day DAY" }
StatusOptions is cli.Cli { day as "--day DAY", expected as "--expect" }

fn observer_named(typed: Str) -> Observer {
  Observer.of(plain_name(typed))
    else fail cli.invalid("hawks", "an observer's name takes 1 to {tally.max_observer_size} bytes")
}

fn species_named(typed: Str) -> Species {
  Species.of(plain_name(typed))
    else fail cli.invalid("hawks", "a species' name takes 1 to {tally.max_species_size} bytes")
}

fn run_peer(options: ServeOptions, local_port: net.Port, author: Author, key: RidgeKey) -> u8 {
  _serving = serving.begin()
  local = net.listen_udp("127.0.0.1", local_port)
  radio = net.listen_udp(options.listen.host, options.listen.port)
  Console.line("ready")

  // Whichever of these ends first stops the others.
  (signal, _, _, _) = tasks.race(
    () => Signal.wait_for_term(),
    () => peer.serve(local, :local(author)),
    () => peer.serve(radio, :radio(key)),
    () => gossip.run(options.neighbor, key),
  )
  if signal is :canceled { io.report(1, "hawks: a socket failed") } else { 0 }
}

fn serve(options: ServeOptions, local: net.Port) -> u8 {
  system.private_file_modes()
  author = Author { observer: observer_named(options.observer), run: Random.below(Int.max_value()) }
  key = ridge_key.from_env()
    else fail cli.invalid("hawks", "set RIDGE_KEY to at least {ridge_key.min_size} bytes")
  data: Path = options.data?.path() else "data"
  with saved_state.Store = database.open_in(data) {
    database.upkeep().run(() => run_peer(options, local, author, key))
  }
}

fn submit(take action: Action, day: Day, options: EntryOptions, local: net.Port) -> u8 {
  // Any other way to print changes the exit code, or ends the program, if its output is lost.
  claim never uses Console except [io.write_stdout]
  claim never uses Stdout except [io.write_stdout]

  // Any id that was typed goes with it, which keeps a correction's repeat from being applied.
  claim before client.submit(_, submission) {
    submission.action == old action and submission.typed_id == options.id
  }

  submission = Submission { action, typed_day: day, date: day.date(), typed_id: options.id }
  client.submit(link.open("127.0.0.1", local), submission)
}

fn link_to(from: settings.Peer?, local: net.Port) -> link.Link {
  match from {
    some(other) => link.open(other.host, other.port)
    none => link.open("127.0.0.1", local)
  }
}

fn show_totals(options: TotalsOptions, local: net.Port) -> u8 {
  var query = Query { day: options.day?.date().day_number() }
  if options.observer is some(typed) { query.observer = observer_named(typed) }
  client.show_totals(link_to(options.from, local), query)
}

fn show_status(options: StatusOptions, local: net.Port) -> u8 {
  day = options.day?.date().day_number()
  var expected = List<status.LineKey>()
  for typed in options.expected {
    watch_day = day else fail cli.invalid("hawks", "--expect needs --day")
    expected.push(status.LineKey { day: watch_day, observer: observer_named(typed) })
  }

  client.show_status(link_to(options.from, local), day, expected)
}

fn run() -> u8 {
  // A command finds its date just once, and sends no entry without it or for another.
  claim Day.date.calls.size <= 1
  claim before client.submit(_, submission) {
    last Day.date returned date and submission.date == date
  }

  Options { local, command } = cli.read<Options>("hawks", reject_repeats: true)
  match command {
    :serve(options) => serve(options, local)
    :add(day, species, birds, options) =>
      submit(:add(species_named(species), birds), day, options, local)
    :correct(day, species, birds, options) =>
      submit(:correct(species_named(species), birds), day, options, local)
    :close(day, options) => submit(:close, day, options, local)
    :totals(options) => show_totals(options, local)
    :status(options) => show_status(options, local)
  }
}

fn main() -> u8 {
  run() catch e {
    match e {
      cli.Error(usage) => cli.report(usage)
      link.Failure(failure) => io.report(3, "hawks: {failure}")
      error.Error(failure) => fail failure
    }
  }
}
