// Runs three built peers in a chain, on real sockets and disks, with several seasons of tallies.
// It starts in an empty folder, with the program's path in PROGRAM and a free port in PORT.
import exec
import net
import settings
import tasks
import /src/link
import /src/state { Entry }
import /src/tally { Subject }

const days = 1000
const species = 50
const first_day = 20_000  // 2024-10-04

fn port(offset: Int) -> net.Port {
  first = settings.port("PORT") else panic("PORT isn't set")
  net.Port.of(first.number() + offset) else panic("PORT is too high")
}

// Peer n has two ports, and its radio side is the second.
fn hawks(n: Int, words: List<Text>) -> exec.Command {
  program = Env.get("PROGRAM") else panic("PROGRAM isn't set")
  exec.any_program(program, ["--local", "{port(2 * n).number()}"] + words)
}

fn radio(n: Int) -> Text { "127.0.0.1:{port(2 * n + 1).number()}" }

// Each peer names only the one before it.
fn start_peer(n: Int) -> exec.Child {
  var words: List<Text> = ["serve", "--observer", "o{n}", "--listen", radio(n), "--data", "data{n}"]
  if n > 0 { words.append(["--neighbor", radio(n - 1)]) }
  key = exec.EnvVar { name: "RIDGE_KEY", value: "sixteen-or-more-bytes" }
  options = exec.Start { output: :pipe, error: :inherit, settings: [key] }
  :started(peer) = exec.start(hawks(n, words), options) else panic("a peer didn't start")
  if Exec.stream(peer, :output)?.next() is none { panic("a peer wasn't ready") }
  peer
}

fn output_of(n: Int, words: List<Text>) -> Text { exec.output(hawks(n, words)).utf8_lossy() }

// Enters two birds of each species on each day, from many sockets at once.
fn fill_first_peer() {
  _ = tasks.map_index(species, kind => {
    peer = link.open("127.0.0.1", port(0))
    for day in first_day..first_day + days {
      subject = Subject { day, species: "broad-winged hawk {kind}" }
      reply = peer.ask(:enter(Entry { kind: :sighting, subject, birds: 2 }))
      if reply != :entered(:counted(2)) { panic("an entry wasn't counted once") }
    }
  })
}

fn wait_for_agreement(birds: Int) {
  began = Clock.monotonic()
  loop {
    tables = [0, 1, 2].map(n => output_of(n, ["totals"]))
    if tables.all(table => table == tables[0] and table.ends_with(" {birds}\n")) { break }
    if Clock.monotonic() - began > 5m { panic("the peers never agreed on {birds} birds") }
    _ = tasks.sleep(1s)
  }

  Log.line("agreed on {birds} birds after {Clock.monotonic() - began}")
}

fn close_first_peers_days() {
  peer = link.open("127.0.0.1", port(0))
  for day in first_day..first_day + days {
    if peer.ask(:close(day)) != :entered(:counted(2 * species)) { panic("a day wasn't closed") }
  }
}

fn wait_for_status(closed: Int) {
  began = Clock.monotonic()
  loop {
    tables = [0, 1, 2].map(n => exec.run(hawks(n, ["status"])).unchecked_output.utf8_lossy())
    if tables.all(
      table => table == tables[0] and table.ends_with("\n{closed} of {days + 1} closed\n")
    ) {
      break
    }

    if Clock.monotonic() - began > 5m { panic("the peers never agreed on {closed} closed days") }
    _ = tasks.sleep(1s)
  }
}

fn main() {
  first = start_peer(0)
  fill_first_peer()
  middle = start_peer(1)
  last = start_peer(2)
  _ = output_of(2, ["add", "2026-09-15", "Cooper's Hawk", "40"])
  wait_for_agreement(2 * days * species + 40)

  close_first_peers_days()
  _ = output_of(2, ["close", "2026-09-15"])
  wait_for_status(closed: days + 1)

  _ = exec.stop(last, :kill, 10s)
  restarted = start_peer(2)
  _ = output_of(2, ["add", "2026-09-15", "cooper's hawk", "1"])
  _ = output_of(2, ["correct", "2026-09-15", "cooper's hawk", "5"])
  _ = output_of(0, ["correct", "2024-10-04", "broad-winged hawk 0", "0"])
  wait_for_agreement(2 * days * species + 5 - 2)
  wait_for_status(closed: days - 1)

  for stopped in [
    exec.stop(first, :term, 10s),
    exec.stop(middle, :term, 10s),
    exec.stop(restarted, :term, 10s),
  ] {
    if stopped is not :exited(0) { panic("a peer didn't stop cleanly") }
  }
}
