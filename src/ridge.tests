// Steps for scenes in which several devices run the real main.
import server/scenarios { host, wait }
import ./samples

pub const hawks: [Str] = [
  "Osprey",
  "Bald Eagle",
  "Northern Harrier",
  "Sharp-shinned Hawk",
  "Cooper's Hawk",
  "Red-shouldered Hawk",
  "Broad-winged Hawk",
  "Red-tailed Hawk",
  "Golden Eagle",
  "American Kestrel",
  "Merlin",
  "Peregrine Falcon",
  "Turkey Vulture",
  "Black Vulture",
  "Northern Goshawk",
]

// ## Peers

// Returns the command that starts a peer. An observer's name needs quotes if it has a space.
pub fn serve_line(
  observer: Str,
  neighbors: [Text] = [],
  listen: Str = "0.0.0.0:7400",
  key: Str = samples.test_key,
) -> Text {
  flags = neighbors.map(other => " --neighbor {other}").join("")
  "RIDGE_KEY={key} serve --observer {observer} --listen {listen}{flags}"
}

// The observer has their device's name.
pub fn start_peer(device: Str, neighbors: [Text] = []) { start_peer_as(device, device, neighbors) }

pub fn start_peer_as(device: Str, observer: Str, neighbors: [Text] = []) {
  host(device).start_service(serve_line("'{observer}'", neighbors))
}

pub type Files = Map<Text, List<u8>>

pub fn stop_and_copy_files(device: Str) -> Files {
  host(device).send_sigterm()
  host(device).edit_disk(disk => copy disk.files)
}

// Stops the peer for a backup, and starts it again.
pub fn back_up(device: Str) -> Files {
  files = stop_and_copy_files(device)
  host(device).start()
  files
}

// Starts the peer again with just these files.
pub fn restore(device: Str, backup: Files) {
  host(device).send_sigterm()
  host(device).edit_disk(disk => { disk.files = copy backup })
  host(device).start()
}

// ## Commands

pub fn enter(name: Str, command: Str) { expect host(name).run_command(command).exit_code == 0 }

// Returns the option that an unconfirmed entry is to be repeated with, such as "--id 7".
pub fn advised_id(stderr: Str) -> Text {
  (_, advice) = stderr.cut_text("--id ")
  (id, _) = (advice else panic("the advice gives an id")).cut(',')
  "--id {id}"
}

// Returns lines such as "2026-09-15 osprey 3" and "total 3".
pub fn totals_at(name: Str, options: Str = "") -> List<Text> {
  result = host(name).run_command("totals {options}")
  expect result.exit_code == 0
  result.stdout.lines().map(line => line.words().list().join(" "))
}

// Returns just the totals' lines for each day and species.
pub fn day_lines_at(name: Str) -> List<Text> {
  totals_at(name).filter(line => line.starts_with("20"))
}

// Returns lines such as "2026-09-15 ann 3 open" and "0 of 1 closed".
pub fn status_at(name: Str, options: Str = "") -> List<Text> {
  result = host(name).run_command("status {options}")
  lines = result.stdout.lines().map(line => line.words().list().join(" "))
  is_ready = lines.size > 1 and lines[..lines.size - 1].all(line => line.ends_with(" closed"))
  expect result.exit_code == if is_ready { 0 } else { 4 }
  lines
}

// ## Time

// Unlike one long wait, this skips none of the peers' turns.
pub fn pass(time: Duration) {
  var left = time
  while left > 0s {
    wait(min(left, 10m))
    left -= 10m
  }
}

// Looks twenty times, since `becomes_true` would spend a long wait on asking for totals.
pub fn is_true_within(time: Duration, condition: fn() -> Bool) -> Bool {
  deadline = scenarios.now() + time.ms()
  while not condition() {
    left = 1ms * (deadline - scenarios.now())
    if left <= 0s { return false }
    pass(min(left, time / 20))
  }

  true
}
