// These tests start the real main on folders in which an older build saved names by its own rules.
import server/saved_state
import server/scenarios { CommandResult, host, wait }
import ./main
import ./ridge { enter, start_peer, totals_at }
import ./samples
import ./state { database, Entry }
import ./tally { Author, Subject }

with scenarios

// Stands in for an older build, by saving one sighting with its names just as they're given.
fn old_build() -> u8 {
  [observer, species, birds, id] = Env.args() else panic("a sighting has four parts")
  subject = Subject { day: samples.first_day, species: "{species}" }
  entry = Entry { kind: :sighting, subject, birds: birds.to_int() else panic("birds is a number") }
  author = Author { observer: "{observer}", run: 1 }
  {
    with saved_state.Store = database.open_in("data") {
      _ = state.save_entry(author, id.to_int() else panic("an id is a number"), entry)
    }
  } catch e {
    panic("the old build couldn't save: {e}")
  }

  0
}

fn with_devices(scene: fn()) {
  scenarios.run(main.main, autostart: false, other_programs: _ => old_build(), scene)
}

fn add_on_old_build(device: Str, observer: Str, species: Str, birds: Int, id: Int) {
  saved = host(device).run_command("'{observer}' '{species}' {birds} {id}", program: "old")
  expect saved.exit_code == 0
}

fn start_as(device: Str, observer: Str) {
  host(device).start_service(
    "RIDGE_KEY={samples.test_key} serve --observer '{observer}' --listen 0.0.0.0:7400"
  )
}

fn confirmed(species: Str, birds: Int) -> CommandResult {
  CommandResult { stdout: "your count of {species} on 2026-09-15 is {birds}\n" }
}

fn only(species: Str, birds: Int) -> List<Text> {
  ["2026-09-15 {species} {birds}", "total {birds}"]
}

test "a species that was saved with two kinds of space is one count" {
  with_devices(() => {
    add_on_old_build("ann", "ann", "bald\u{a0}eagle", 40, id: 7)
    add_on_old_build("ann", "ann", "bald eagle", 3, id: 8)
    start_peer("ann", [])
    ann = host("ann")
    expect totals_at("ann") == only("bald eagle", 43)

    expect ann.run_command("add 2026-09-15 'Bald\u{a0}Eagle' 40 --id 7")
      == confirmed("bald eagle", 40)
    expect totals_at("ann") == only("bald eagle", 43)

    expect ann.run_command("add 2026-09-15 'Bald Eagle' 1") == confirmed("bald eagle", 44)
    expect ann.run_command("correct 2026-09-15 'Bald Eagle' 4") == confirmed("bald eagle", 4)
    expect totals_at("ann") == only("bald eagle", 4)

    ann.send_sigterm()
    ann.start()
    expect totals_at("ann") == only("bald eagle", 4)
    expect ann.run_command("correct 2026-09-15 'Bald Eagle' 5").exit_code == 1
  })
}

test "an observer whose name was saved with a wide space keeps her count" {
  with_devices(() => {
    add_on_old_build("mei", "mei\u{3000}sato", "osprey", 120, id: 1)
    start_as("mei", "Mei\u{3000}Sato")
    for name in ["mei sato", "Mei\u{3000}Sato"] {
      expect totals_at("mei", "--observer '{name}'") == only("osprey", 120)
    }

    expect host("mei").run_command("add 2026-09-15 osprey 5") == confirmed("osprey", 125)
    expect host("mei").run_command("correct 2026-09-15 osprey 12") == confirmed("osprey", 12)
    expect totals_at("mei") == only("osprey", 12)
  })
}

test "names are the same whichever peer passed them on" {
  with_devices(() => {
    add_on_old_build("ann", "ann", "bald\u{a0}eagle", 40, id: 1)
    add_on_old_build("ann", "ann", "bald eagle", 3, id: 2)
    add_on_old_build("bo", "bo", "bald\u{a0}eagle", 2, id: 3)
    start_peer("bo", [])
    start_peer("ann", ["bo:7400"])
    wait(1m)
    for device in ["ann", "bo"] { expect totals_at(device) == only("bald eagle", 45) }

    enter("ann", "correct 2026-09-15 'bald eagle' 4")
    start_peer("cy", ["bo:7400"])
    wait(1m)
    for device in ["ann", "bo", "cy"] {
      expect totals_at(device) == only("bald eagle", 6)
      expect totals_at(device, "--observer bo") == only("bald eagle", 2)
    }
  })
}
