// These tests run the real main on several simulated devices.
import server/scenarios { becomes_true, consistently, heal_network, host, partition, wait }
import ./main
import ./samples

with scenarios

const names: [Str] = ["ann", "bo", "cy"]

fn start_peer(name: Str, neighbors: [Str], key: Str = samples.test_key) {
  flags = neighbors.map(other => " --neighbor {other}:7400").join("")
  host(name).start_service("RIDGE_KEY={key} serve --observer {name} --listen 0.0.0.0:7400{flags}")
}

// Ann and Cy can only reach each other through Bo, who names no neighbors of his own.
fn with_ridge(scene: fn()) {
  scenarios.run(main.main, autostart: false, () => {
    start_peer("bo", [])
    start_peer("ann", ["bo"])
    start_peer("cy", ["bo"])
    wait(1s)
    scene()
  })
}

fn enter(name: Str, command: Str) { expect host(name).run_command(command).exit_code == 0 }

// Returns the lines for each day and species, as in "2026-09-15 osprey 3".
fn totals_at(name: Str) -> List<Text> {
  result = host(name).run_command("totals")
  expect result.exit_code == 0
  lines = result.stdout.lines().filter(line => line.starts_with("20"))
  lines.map(line => line.words().list().join(" "))
}

fn all_show(expected: List<Text>) -> Bool { names.all(name => totals_at(name) == expected) }

fn all_settle_on(expected: List<Text>) {
  wait(25s)
  expect all_show(expected)
}

test "news reaches a device that its observer never met" {
  with_ridge(() => {
    enter("ann", "add 2026-09-15 osprey 3")
    enter("bo", "add 2026-09-15 osprey 10")
    enter("cy", "add 2026-09-16 merlin 1")
    all_settle_on(["2026-09-15 osprey 13", "2026-09-16 merlin 1"])
  })
}

test "a device that comes back with an old, higher count takes the correction, whatever the clocks say" {
  with_ridge(() => {
    enter("ann", "add 2026-09-15 osprey 50")
    all_settle_on(["2026-09-15 osprey 50"])

    partition([host("cy")])
    host("cy").move_clock(9000h)
    host("ann").move_clock(-9000h)
    enter("ann", "correct 2026-09-15 osprey 5")
    wait(25s)
    expect totals_at("cy") == ["2026-09-15 osprey 50"]

    // Bo has to pass the correction on without Ann.
    heal_network()
    partition([host("ann")])
    all_settle_on(["2026-09-15 osprey 5"])
  })
}

test "entries after a power failure count, as do those before it" {
  with_ridge(() => {
    enter("ann", "add 2026-09-15 osprey 50")
    all_settle_on(["2026-09-15 osprey 50"])

    partition([host("ann")])
    for name in names { host(name).power_loss() }
    for name in names { host(name).start() }

    enter("ann", "add 2026-09-15 osprey 1")
    expect totals_at("ann") == ["2026-09-15 osprey 51"]
      and totals_at("cy") == ["2026-09-15 osprey 50"]
    heal_network()
    all_settle_on(["2026-09-15 osprey 51"])
  })
}

test "a backlog of many packets crosses in both directions" {
  with_ridge(() => {
    partition([host("ann")])
    var expected = List<Text>()
    for n in 10..70 {
      species = "{"very-".repeat(10)}rare-hawk-{n}"
      enter(if n % 3 == 0 { "cy" } else { "ann" }, "add 2026-09-15 {species} {n}")
      expected.push("2026-09-15 {species} {n}")
    }

    heal_network()
    all_settle_on(expected)
  })
}

test "a neighbor that never answers, or has another key, holds nobody up and changes nothing" {
  with_ridge(() => {
    start_peer("rival", ["bo"], key: "the-key-of-another-ridge")
    start_peer("di", ["nowhere", "rival", "bo"])
    enter("rival", "add 2026-09-15 osprey 1000")
    enter("di", "add 2026-09-15 osprey 2")
    expect becomes_true(7s, () => all_show(["2026-09-15 osprey 2"]))
    all_settle_on(["2026-09-15 osprey 2"])
  })
}

test "whatever fails while observers enter counts together, the peers settle on the right totals" {
  with_ridge(() => {
    enter("ann", "add 2026-09-15 osprey 50")
    wait(7s)
    entries = [
      ("ann", "correct 2026-09-15 osprey 5 --id 1"),
      ("cy", "add 2026-09-15 osprey 2 --id 2"),
    ]
    simulate(() => {
      _ = tasks.map(entries, ((name, command)) => host(name).run_command(command))
      wait(4s)
    })

    for (name, command) in entries { enter(name, command) }

    all_settle_on(["2026-09-15 osprey 7"])
  })
}
