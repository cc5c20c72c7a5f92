// Stands in for older builds in scenes, as one program with a role for each way in which they
// differ. slow/older_build.sh runs real ones.
import tasks
import unicode
import server/saved_state
import server/scenarios { host, HostProcess }
import ./main
import ./relay
import ./samples
import ./state { database, Entry }
import ./status
import ./tally { Author, Subject }
import ./wire { Envelope }

// Runs a scene whose devices have both the real main and the stand-in.
pub fn with_devices(scene: fn()) {
  scenarios.run(main.main, autostart: false, other_programs: play, scene)
}

type Role = save_as_given | answer_status | drop_new_requests

fn play(role: Str) -> u8 {
  match Role.from_name(role) else panic("the stand-in has no such role") {
    :save_as_given => save_as_given() catch e { panic("the old build couldn't save: {e}") }
    :answer_status => answer_status()
    :drop_new_requests => drop_new_requests()
  }

  0
}

// ## Saving names by other rules

// The first builds split a name into words only at ASCII's spaces, and later ones at any.
pub type WordBreaks = ascii_spaces | any_spaces

pub fn name_as_saved(typed: Str, breaks: WordBreaks) -> Text {
  key = unicode.name_key(typed)
  match breaks {
    :ascii_spaces => key.words().list().join(" ")
    :any_spaces => unicode.words(key).join(" ")
  }
}

// These two save an entry for 2026-09-15, with its names just as they're given.

pub fn add(device: Str, observer: Str, species: Str, birds: Int, id: Int) {
  save(device, "'{observer}' {id} '{species}' {birds}")
}

pub fn close(device: Str, observer: Str, id: Int) { save(device, "'{observer}' {id}") }

fn save(device: Str, arguments: Str) {
  expect host(device).run_command(arguments, program: Role.save_as_given.name).exit_code == 0
}

fn save_as_given() {
  arguments = Env.args()
  [observer, id, ..] = arguments else panic("an entry has an observer and an id")
  author = Author { observer: "{observer}", run: 1 }
  entry_id = id.to_int() else panic("an id is a number")
  with saved_state.Store = database.open_in("data") {
    if arguments is [_, _, species, birds] {
      subject = Subject { day: samples.first_day, species: "{species}" }
      count = birds.to_int() else panic("birds is a number")
      _ = state.save_entry(author, entry_id, Entry { kind: :sighting, subject, birds: count })
    } else {
      _ = state.save_closing(author, entry_id, samples.first_day)
    }
  }
}

// ## Answering by other rules

// Answers one request, with a status in which the observer has closed 2026-09-15 with 9 birds.
pub fn start_status_peer(device: Str, observer: Str) -> HostProcess {
  host(device).start_command("'{observer}'", program: Role.answer_status.name)
}

fn answer_status() {
  [observer] = Env.args() else panic("a status has an observer")
  :ok(socket) = Udp.listen("0.0.0.0", 7400) else panic("the port is taken")
  var request = List<u8>()
  :ok(_, sender) = Udp.receive(socket, edit request, wire.max_packet_size) else panic("no request")
  id = wire.decode(request)?.id else panic("the request can't be read")
  key = status.LineKey { day: samples.first_day, observer: "{observer}" }
  page = status.Page { lines: [status.Line { key, birds: 9, is_closed: true }], has_more: false }
  _ = Udp.reply(socket, sender, wire.encode(Envelope { id, message: :reply(:status(page)) }))
}

// ## Knowing nothing of closings

// Stands in front of a peer at port 7500, and drops the requests that one from before closings
// can't read.
pub fn start_filter(device: Str) -> HostProcess {
  host(device).start_command("", program: Role.drop_new_requests.name)
}

fn drop_new_requests() {
  _ = tasks.race(
    () => Signal.wait_for_term(),
    () => relay.run(7400, "127.0.0.1", 7500, packet => if is_known(packet) { [0s] } else { [] }),
  )
}

fn is_known(packet: [u8]) -> Bool {
  envelope = wire.decode(packet) else wire.decode(packet[..packet.size - 32])
  envelope is some(Envelope { message, .. })
    and message is :request(:enter(_) | :totals(_) | :compare(_, _) | :offer(_)) | :reply(_)
}
