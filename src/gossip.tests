// These tests run the real main on several simulated devices.
import random
import server/scenarios { becomes_true, heal_network, host, partition, wait }
import ./bad_radio
import ./main
import ./ridge {
  advised_id, back_up, day_lines_at, enter, only, pass, restore, serve_line, start_peer,
  start_peer_as, status_at, totals_at,
}
import ./samples { long_species }

with scenarios

const names: [Str] = ["ann", "bo", "cy"]

// Ann and Cy can only reach each other through Bo, who names no neighbors of his own.
fn with_ridge(scene: fn()) {
  scenarios.run(main.main, autostart: false, () => {
    start_peer("bo")
    start_peer("ann", ["bo:7400"])
    start_peer("cy", ["bo:7400"])
    wait(1s)
    scene()
  })
}

fn all_show(expected: List<Text>) -> Bool { names.all(name => day_lines_at(name) == expected) }

fn all_settle_on(expected: List<Text>) {
  wait(25s)
  expect all_show(expected)
}

test "news reaches a device that its observer never met" {
  with_ridge(() => {
    enter("ann", "add 2026-09-15 osprey 3")
    enter("bo", "add 2026-09-15 osprey 10")
    enter("cy", "add 2026-09-16 merlin 1")
    all_settle_on(["2026-09-15 osprey 13", "2026-09-16 merlin 1"])
  })
}

test "a device that comes back with an old, higher count takes the correction, whatever the clocks say" {
  with_ridge(() => {
    enter("ann", "add 2026-09-15 osprey 50")
    all_settle_on(["2026-09-15 osprey 50"])

    partition([host("cy")])
    host("cy").move_clock(9000h)
    host("ann").move_clock(-9000h)
    enter("ann", "correct 2026-09-15 osprey 5")
    wait(25s)
    expect day_lines_at("cy") == ["2026-09-15 osprey 50"]

    // Bo has to pass the correction on without Ann.
    heal_network()
    partition([host("ann")])
    all_settle_on(["2026-09-15 osprey 5"])
  })
}

test "entries after a power failure count, as do those before it" {
  with_ridge(() => {
    enter("ann", "add 2026-09-15 osprey 50")
    all_settle_on(["2026-09-15 osprey 50"])

    partition([host("ann")])
    for name in names { host(name).power_loss() }
    for name in names { host(name).start() }

    enter("ann", "add 2026-09-15 osprey 1")
    expect day_lines_at("ann") == ["2026-09-15 osprey 51"]
      and day_lines_at("cy") == ["2026-09-15 osprey 50"]
    heal_network()
    all_settle_on(["2026-09-15 osprey 51"])
  })
}

// With its disk intact, a device would count correctly even if all of its runs had one id.
test "entries count on a device that has lost its disk, or gone back to a backup" {
  has_backup = each(true, false)
  with_ridge(() => {
    enter("ann", "add 2026-09-15 osprey 2")
    backup = back_up("ann")
    enter("ann", "add 2026-09-15 osprey 48")
    all_settle_on(["2026-09-15 osprey 50"])

    partition([host("ann")])
    restore("ann", if has_backup { backup } else { Map() })
    enter("ann", "add 2026-09-15 osprey 1")
    expect day_lines_at("ann") == ["2026-09-15 osprey {if has_backup { 3 } else { 1 }}"]

    heal_network()
    all_settle_on(["2026-09-15 osprey 51"])
  })
}

test "a correction withdraws only the birds that its device has heard of" {
  with_ridge(() => {
    enter("ann", "add 2026-09-15 osprey 20")
    backup = back_up("ann")
    enter("ann", "add 2026-09-15 osprey 30")
    all_settle_on(["2026-09-15 osprey 50"])

    partition([host("ann")])
    restore("ann", backup)
    enter("ann", "correct 2026-09-15 osprey 5")
    heal_network()
    all_settle_on(["2026-09-15 osprey 35"])

    enter("ann", "correct 2026-09-15 osprey 5")
    all_settle_on(["2026-09-15 osprey 5"])
  })
}

test "a backlog of many packets crosses in both directions" {
  with_ridge(() => {
    partition([host("ann")])
    var expected = List<Text>()
    for n in 10..70 {
      species = long_species(n)
      enter(if n % 3 == 0 { "cy" } else { "ann" }, "add 2026-09-15 {species} {n}")
      expected.push("2026-09-15 {species} {n}")
    }

    heal_network()
    all_settle_on(expected)
  })
}

test "a neighbor that never answers, or has another key, holds nobody up and changes nothing" {
  with_ridge(() => {
    host("rival").start_service(serve_line("rival", ["bo:7400"], key: "the-key-of-another-ridge"))
    start_peer("di", ["nowhere:7400", "rival:7400", "bo:7400"])
    enter("rival", "add 2026-09-15 osprey 1000")
    enter("di", "add 2026-09-15 osprey 2")
    expect becomes_true(7s, () => all_show(["2026-09-15 osprey 2"]))
    all_settle_on(["2026-09-15 osprey 2"])
  })
}

test "a neighbor that's back after an hour is heard from in 30 seconds, or in 45 if it's one of two" {
  set_time_limit(120s)
  (neighbors, limit) =
    each<(List<Text>, Duration)>((["bo:7400"], 30s), (["bo:7400", "cy:7400"], 45s))
  scenarios.run(main.main, autostart: false, () => {
    for name in ["bo", "cy"] { start_peer(name) }

    start_peer("ann", neighbors)
    wait(10s)
    partition([host("bo")])
    enter("bo", "add 2026-09-15 merlin 3")
    pass(1h + 7s * each(0..6))
    heal_network()
    expect becomes_true(limit, () => day_lines_at("ann") == ["2026-09-15 merlin 3"])
  })
}

test "whatever fails while observers enter counts together, the peers settle on the right totals" {
  set_time_limit(120s)
  with_ridge(() => {
    enter("ann", "add 2026-09-15 osprey 50")
    wait(7s)
    entries = [("ann", "correct 2026-09-15 osprey 5"), ("cy", "add 2026-09-15 osprey 2 --id 2")]
    simulate(() => {
      _ = tasks.map(entries, ((name, command)) => host(name).run_command(command))
      wait(4s)
    })

    for (name, command) in entries { enter(name, command) }

    all_settle_on(["2026-09-15 osprey 7"])
  })
}

type Holder = ann | bo | both
type Asker = ann | bo | both

// Each holder has a third of a packet of tallies, so spans differ in every way.
test "all that a peer has saved reaches a neighbor that can save it, whoever has what and asks" (
  holders: [Holder; 12],
  asker: Asker,
  is_anns_disk_full: Bool,
) {
  set_time_limit(120s)
  scenarios.run(main.main, autostart: false, () => {
    start_peer("ann", if asker is :bo { [] } else { ["bo:7400"] })
    start_peer("bo", if asker is :ann { [] } else { ["ann:7400"] })
    var expected = enter_share("ann", holders, :both)
    wait(10s)

    partition([host("ann")])
    expected += enter_share("ann", holders, :ann) + enter_share("bo", holders, :bo)
    if is_anns_disk_full { host("ann").set_disk_fault(:full) }
    heal_network()
    wait(1m)
    expect day_lines_at("bo") == expected.sorted()
  })
}

// Enters the tallies that this holder has, and returns their lines.
fn enter_share(name: Str, holders: [Holder], holder: Holder) -> List<Text> {
  var lines = List<Text>()
  for n in 0..4 * holders.size {
    if holders[n / 4] != holder { continue }
    line = "2026-09-15 {long_species(10 + n)} 1"
    enter(name, "add {line}")
    lines.push(line)
  }

  lines
}

// Does as a command advises until it's confirmed or refused, and returns whether it was confirmed.
fn enter_over_bad_radio(name: Str, command: Str) -> Bool {
  var option = ""
  for _ in 0..20 {
    result = host(name).run_command("--local 7501 {command} {option}")
    if result.exit_code == 3 {
      option = advised_id(result.stderr)
    } else if result.stderr.contains("wasn't saved") {
      option = ""
    } else {
      return result.exit_code == 0
    }
  }

  panic("the entry never got through")
}

test "random entries and power failures settle, though packets are lost, repeated and reordered" {
  set_time_limit(120s)
  var rng = random.new(each(0..8))
  scenarios.run(main.main, autostart: false, other_programs: _ => bad_radio.run(), () => {
    for i, name in names {
      next: List<Text> = if names.get(i + 1) is some(other) { ["{other}:7500"] } else { [] }
      host(name).start_service("", program: "radio")
      host(name).start_service(serve_line(name, next, listen: "127.0.0.1:7400"))
    }

    // Each observer's count of each species, as they would keep it on paper.
    var notebook = Map<(Text, Text), Int>()
    for _ in 0..80 {
      name = names[rng.below(names.size)]
      species = long_species(rng.below(8))
      birds = rng.below(10)
      edit count = notebook.get_or_insert((name, species), 0)
      if rng.below(3) == 0 {
        expect enter_over_bad_radio(name, "correct 2026-09-15 {species} {birds}")
          == (birds <= count)
        count = min(count, birds)
      } else {
        expect enter_over_bad_radio(name, "add 2026-09-15 {species} {birds}")
        count += birds
      }

      if rng.below(8) == 0 {
        host(name).power_loss()
        host(name).start()
      }
    }

    var sums = Map<Text, Int>()
    for (_, species), count in notebook {
      if count > 0 { sums.get_or_insert(species, 0) += count }
    }

    expected = sums.map((species, sum) => "2026-09-15 {species} {sum}").sorted()
    wait(3m)
    expect all_show(expected)
  })
}

// ## Closings

test "closings reach a device that their observer never met, whatever the clocks say" {
  with_ridge(() => {
    host("cy").move_clock(9000h)
    host("ann").move_clock(-9000h)
    for (name, command) in [
      ("ann", "add 2026-09-14 osprey 10"),
      ("ann", "add 2026-09-15 osprey 20"),
      ("ann", "close 2026-09-14"),
      ("ann", "close 2026-09-15"),
      ("bo", "add 2026-09-15 merlin 7"),
      ("bo", "correct 2026-09-15 merlin 0"),
      ("cy", "close 2026-09-15"),
    ] {
      enter(name, command)
    }

    wait(1m)
    earlier: List<Text> = ["2026-09-14 ann 10 closed"]
    later: List<Text> = [
      "2026-09-15 ann 20 closed",
      "2026-09-15 bo 0 open",
      "2026-09-15 cy 0 closed",
    ]
    for name in names {
      expect status_at(name) == earlier + later + ["3 of 4 closed"]
      expect status_at(name, "--day 2026-09-15 --expect DI --expect Ann --expect di")
        == later + ["2026-09-15 di 0 no news", "2 of 4 closed"]
      expect status_at(name, "--day 2026-09-14") == earlier + ["1 of 1 closed"]
      expect status_at(name, "--day 2026-09-16") == ["0 of 0 closed"]
    }
  })
}

fn all_settle_on_ann(birds: Int, word: Str) {
  wait(25s)
  closed = if word == "closed" { 1 } else { 0 }
  for name in names {
    expect status_at(name) == ["2026-09-15 ann {birds} {word}", "{closed} of 1 closed"]
  }
}

test "a late entry opens the day on every device, until it's closed again" {
  with_ridge(() => {
    partition([host("ann")])
    enter("ann", "add 2026-09-15 osprey 5")
    enter("ann", "add 2026-09-15 merlin 3")
    enter("ann", "close 2026-09-15")
    if each(true, false) {
      heal_network()
      all_settle_on_ann(8, "closed")
      partition([host("ann")])
    }

    enter("ann", "add 2026-09-15 osprey 3")
    heal_network()
    all_settle_on_ann(11, "open")
    enter("ann", "close 2026-09-15")
    all_settle_on_ann(11, "closed")
  })
}

test "two devices' closings don't add up to one" {
  with_ridge(() => {
    start_peer_as("spare", "Ann", ["ann:7400"])
    partition([host("spare")])
    for (name, birds) in [("ann", 5), ("spare", 2)] {
      enter(name, "add 2026-09-15 osprey {birds}")
      enter(name, "close 2026-09-15")
    }

    heal_network()
    all_settle_on_ann(7, "open")
    expect status_at("spare") == status_at("ann")
    enter(each("ann", "spare"), "close 2026-09-15")
    all_settle_on_ann(7, "closed")
    expect status_at("spare") == status_at("ann")
  })
}

test "a day that's closed after a backup was restored opens when the later entries turn up" {
  with_ridge(() => {
    enter("ann", "add 2026-09-15 osprey 20")
    backup = back_up("ann")
    enter("ann", "add 2026-09-15 osprey 30")
    all_settle_on_ann(50, "open")

    partition([host("ann")])
    restore("ann", backup)
    enter("ann", "close 2026-09-15")
    expect status_at("ann") == ["2026-09-15 ann 20 closed", "1 of 1 closed"]
    heal_network()
    all_settle_on_ann(50, "open")
  })
}

test "if two devices with one name both correct a tally, only the larger withdrawal's closing stands" {
  (closer, word) = each(("first", "open"), ("second", "closed"))
  scenarios.run(main.main, autostart: false, () => {
    start_peer_as("first", "Sıla")
    start_peer_as("second", "Sila", ["first:7400"])
    enter("first", "add 2026-09-15 osprey 10")
    wait(25s)
    partition([host("first")])
    enter("first", "correct 2026-09-15 osprey 7")
    enter("second", "correct 2026-09-15 osprey 4")
    enter(closer, "close 2026-09-15")
    heal_network()
    wait(25s)
    for device in ["first", "second"] {
      expect totals_at(device) == only("osprey", 4)
      expect status_at(device)[0] == "2026-09-15 sila 4 {word}"
    }
  })
}
