// These tests run the real main on devices that share a radio channel, which is down at first.
import server/scenarios { host, wait }
import ./channel { Air, Channel, Conditions }
import ./main
import ./samples

with scenarios, Air = Channel.new()

const ann_by_radio = "air:7500"
const bo_by_radio = "air:7501"

const hawks: [Str] = [
  "Osprey",
  "Bald Eagle",
  "Northern Harrier",
  "Sharp-shinned Hawk",
  "Cooper's Hawk",
  "Red-shouldered Hawk",
  "Broad-winged Hawk",
  "Red-tailed Hawk",
  "Golden Eagle",
  "American Kestrel",
  "Merlin",
  "Peregrine Falcon",
  "Turkey Vulture",
  "Black Vulture",
  "Northern Goshawk",
]

fn start_peer(name: Str, neighbors: [Str]) {
  flags = neighbors.map(other => " --neighbor {other}").join("")
  host(name).start_service(
    "RIDGE_KEY={samples.test_key} serve --observer {name} --listen 0.0.0.0:7400{flags}"
  )
}

fn with_radio(ann_names: [Str] = [bo_by_radio], bo_names: [Str] = [], scene: fn()) {
  scenarios.run(
    main.main,
    autostart: false,
    other_programs: _ => channel.run(["ann", "bo"]),
    () => {
      host("air").start_service("", program: "radio")
      start_peer("ann", ann_names)
      start_peer("bo", bo_names)
      wait(1s)
      scene()
    },
  )
}

fn enter(name: Str, command: Str) { expect host(name).run_command(command).exit_code == 0 }

// Returns lines such as "2026-09-15 osprey 3" and "total 3".
fn totals_at(name: Str) -> List<Text> {
  result = host(name).run_command("totals")
  expect result.exit_code == 0
  result.stdout.lines().map(line => line.words().list().join(" "))
}

// Looks twenty times, since `becomes_true` would spend a long wait on asking for totals.
fn is_true_within(time: Duration, condition: fn() -> Bool) -> Bool {
  deadline = scenarios.now() + time.ms()
  while not condition() {
    left = 1ms * (deadline - scenarios.now())
    if left <= 0s { return false }
    wait(min(left, time / 20))
  }

  true
}

fn enter_backlog() {
  for name in ["ann", "bo"] {
    for day in 15..=19 {
      for hawk in hawks { enter(name, "add 2026-09-{day} \"{hawk}\" 3") }
    }
  }
}

fn both_show_backlog() -> Bool {
  var expected = List<Text>()
  names = hawks.map(hawk => hawk.lower_ascii()).sorted()
  for day in 15..=19 { expected.append(names.map(hawk => "2026-09-{day} {hawk} 6")) }

  expected.append(names.map(hawk => "all days {hawk} 30"))
  expected.push("total 450")
  totals_at("ann") == expected and totals_at("bo") == expected
}

test "a backlog crosses a link of 1,200 bits a second" {
  with_radio(() => {
    enter_backlog()
    Air.set(channel.slow)
    expect is_true_within(5m, both_show_backlog)
  })
}

test "a backlog crosses a slow link that holds only four packets" {
  with_radio(() => {
    enter_backlog()
    Air.set(Conditions { ..channel.slow, max_packets: 4 })
    expect is_true_within(10m, both_show_backlog)
  })
}

test "a backlog and then a correction cross a slow, lossy link on which both peers ask" {
  with_radio(bo_names: [ann_by_radio], () => {
    enter_backlog()
    Air.set(Conditions { ..channel.slow, percent_lost: 20 })
    expect is_true_within(20m, both_show_backlog)

    enter("ann", "correct 2026-09-15 osprey 1")
    expect is_true_within(10m, () => ["ann", "bo"].all(name => {
      lines = totals_at(name)
      lines.has("2026-09-15 osprey 4") and lines.has("total 448")
    }))
  })
}

test "news crosses a link with a long delay" {
  (delay, limit) = each((7s, 3m), (30s, 10m))
  with_radio(() => {
    enter("ann", "add 2026-09-15 osprey 3")
    Air.set(Conditions { delay })
    expect is_true_within(limit, () => totals_at("bo") == ["2026-09-15 osprey 3", "total 3"])
  })
}

test "a slow neighbor doesn't hold up a fast one" {
  with_radio(ann_names: [bo_by_radio, "cy:7400"], () => {
    enter_backlog()
    start_peer("cy", [])
    Air.set(channel.slow)
    wait(1m)
    enter("ann", "add 2026-09-20 merlin 1")
    expect is_true_within(10s, () => totals_at("cy").has("2026-09-20 merlin 1"))
    expect is_true_within(
      10m - 70s,
      () => ["ann", "bo", "cy"].all(name => totals_at(name).has("total 451")),
    )
  })
}

test "a fast link that was down for an hour is quick when it comes back" {
  with_radio(() => {
    enter_backlog()
    for _ in 0..6 { wait(10m) }  // One long wait would skip most of the peers' turns.

    Air.set(Conditions {})
    expect is_true_within(30s, both_show_backlog)
  })
}

test "a fast link that loses packets is quick" {
  with_radio(() => {
    enter_backlog()
    Air.set(Conditions { delay: 50ms, jitter: 150ms, percent_lost: 30 })
    expect is_true_within(2m, both_show_backlog)
  })
}
