// Steps for scenes in which several devices run the real main.
import time
import server/scenarios { CommandResult, host, wait }
import ./main
import ./samples

// ## Peers

// Returns the command that starts a peer. An observer's name needs quotes if it has a space.
pub fn serve_line(
  observer: Str,
  neighbors: [Text] = [],
  listen: Str = "0.0.0.0:7400",
  key: Str = samples.test_key,
) -> Text {
  flags = neighbors.map(other => " --neighbor {other}").join("")
  "RIDGE_KEY={key} serve --observer {observer} --listen {listen}{flags}"
}

// The observer has their device's name.
pub fn start_peer(device: Str, neighbors: [Text] = []) { start_peer_as(device, device, neighbors) }

pub fn start_peer_as(device: Str, observer: Str, neighbors: [Text] = []) {
  host(device).start_service(serve_line("'{observer}'", neighbors))
}

// Runs a scene in which Ann's peer has started. Her zone is UTC, and it's 10:00 on 2026-09-15.
pub fn with_ann(scene: fn()) {
  scenarios.run(main.main, autostart: false, () => {
    start_peer_as("ann", "Ann")
    wait(1s)
    set_clock("ann", "2026-09-15T10:00:00Z")
    scene()
  })
}

pub type Files = Map<Text, List<u8>>

pub fn stop_and_copy_files(device: Str) -> Files {
  host(device).send_sigterm()
  host(device).edit_disk(disk => copy disk.files)
}

// Stops the peer for a backup, and starts it again.
pub fn back_up(device: Str) -> Files {
  files = stop_and_copy_files(device)
  host(device).start()
  files
}

// Starts the peer again with just these files.
pub fn restore(device: Str, backup: Files) {
  host(device).send_sigterm()
  host(device).edit_disk(disk => { disk.files = copy backup })
  host(device).start()
}

// ## Commands

// Types a command on Ann's device.
pub fn hawks(arguments: Str) -> CommandResult { host("ann").run_command(arguments) }

pub fn enter(name: Str, command: Str) { expect host(name).run_command(command).exit_code == 0 }

// Returns the option that an unconfirmed entry is to be repeated with, such as "--id 7".
pub fn advised_id(stderr: Str) -> Text {
  (_, advice) = stderr.cut_text("--id ")
  (id, _) = (advice else panic("the advice gives an id")).cut(',')
  "--id {id}"
}

// Returns lines such as "2026-09-15 osprey 3" and "total 3".
pub fn totals_at(name: Str, options: Str = "") -> List<Text> {
  result = host(name).run_command("totals {options}")
  expect result.exit_code == 0
  result.stdout.lines().map(line => line.words().list().join(" "))
}

// Returns just the totals' lines for each day and species.
pub fn day_lines_at(name: Str) -> List<Text> {
  totals_at(name).filter(line => line.starts_with("20"))
}

// Returns lines such as "2026-09-15 ann 3 open" and "0 of 1 closed".
pub fn status_at(name: Str, options: Str = "") -> List<Text> {
  result = host(name).run_command("status {options}")
  lines = result.stdout.lines().map(line => line.words().list().join(" "))
  is_ready = lines.size > 1 and lines[..lines.size - 1].all(line => line.ends_with(" closed"))
  expect result.exit_code == if is_ready { 0 } else { 4 }
  lines
}

// ## Answers

// What `add` or `correct` prints.
pub fn confirmed(species: Str, birds: Int, day: Str = "2026-09-15") -> CommandResult {
  CommandResult { stdout: "your count of {species} on {day} is {birds}\n" }
}

// The same, for an entry that opens a closed day.
pub fn reopened(species: Str, birds: Int) -> CommandResult {
  CommandResult { ..confirmed(species, birds), stderr: "2026-09-15 is open again\n" }
}

pub fn closed_with(birds: Int) -> CommandResult {
  CommandResult { stdout: "you closed 2026-09-15 with a count of {birds}\n" }
}

pub fn refused(lines: [Str]) -> CommandResult {
  CommandResult { exit_code: 1, stderr: lines.map(line => "hawks: {line}\n").join("") }
}

// What `status` prints if Ann has its only line, and `word` is "open" or "closed".
pub fn only_ann(birds: Int, word: Str) -> CommandResult {
  (closed, exit_code) = if word == "closed" { (1, 0) } else { (0, 4) }
  CommandResult { stdout: "2026-09-15  ann  {birds}  {word}\n{closed} of 1 closed\n", exit_code }
}

// What `totals_at` returns if there's just one species.
pub fn only(species: Str, birds: Int) -> List<Text> {
  ["2026-09-15 {species} {birds}", "total {birds}"]
}

// ## Time

pub fn set_clock(device: Str, to: Str) {
  moment = time.parse(to) else panic("a test gives a valid time")
  host(device).move_clock(moment - host(device).run_function(() => Clock.now()))
}

// Unlike one long wait, this skips none of the peers' turns.
pub fn pass(time: Duration) {
  var left = time
  while left > 0s {
    wait(min(left, 10m))
    left -= 10m
  }
}

// Looks twenty times, since `becomes_true` would spend a long wait on asking for totals.
pub fn is_true_within(time: Duration, condition: fn() -> Bool) -> Bool {
  deadline = scenarios.now() + time.ms()
  while not condition() {
    left = 1ms * (deadline - scenarios.now())
    if left <= 0s { return false }
    pass(min(left, time / 20))
  }

  true
}
