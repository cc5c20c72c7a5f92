// These tests repeat entries by `--id`, on a simulated device that runs the real peer.
import server/scenarios { CommandResult, host, wait }
import ./ridge {
  advised_id, closed_with, confirmed, enter, hawks, only, only_ann, refused, set_clock, status_at,
  totals_at, with_ann,
}

with scenarios

fn with_five_ospreys(scene: fn()) {
  with_ann(() => {
    enter("ann", "add 2026-09-15 osprey 5")
    scene()
  })
}

// Runs a command that isn't confirmed, and returns the repeat that it advises.
fn advised_repeat(command: Str) -> Text {
  lost = hawks(command)
  expect lost.exit_code == 3
  expect lost.stderr.contains("it will count just once") == command.starts_with("add")
  "{command} {advised_id(lost.stderr)}"
}

fn has_ospreys(birds: Int) -> Bool { totals_at("ann") == only("osprey", birds) }

const id_in_use = "that id belongs to a different entry"

fn abandoned(birds: Int) -> CommandResult {
  refused([
    "the correction wasn't saved, and your count is {birds}",
    "if that's too high, correct it again without --id",
  ])
}

test "an entry that gets no answer says how to repeat it" {
  (verb, rest, promise) = each(
    ("add", "osprey 3", "and it will count just once"),
    ("correct", "osprey 3", "to find out if it was saved"),
    ("close", "", "and it will count just once"),
  )
  (day, reminder) =
    each(("2026-09-15", ""), ("today", "hawks: when you repeat it, write its day as 2026-09-15\n"))
  with_ann(() => {
    host("ann").kill()
    expect hawks("{verb} {day} {rest} --id 7") == CommandResult {
      exit_code: 3,
      stderr: "hawks: the peer didn't answer, so this entry may or may not be saved\n{reminder}"
        + "hawks: repeat the command with --id 7, {promise}\n",
    }
  })
}

// ## Sightings and closings

test "an entry that isn't confirmed can be repeated by its id, and counts once" {
  with_ann(() => {
    is_down = each(true, false)
    if is_down { host("ann").kill() } else { host("ann").set_disk_fault(:full) }
    lost = hawks("add 2026-09-15 osprey 3")
    expect lost.exit_code == 3
    if is_down { host("ann").start() } else { host("ann").set_disk_fault(:ok) }

    for _ in 0..2 {
      expect hawks("add 2026-09-15 osprey 3 {advised_id(lost.stderr)}").stdout.ends_with(" is 3\n")
    }
  })
}

test "a closing that isn't confirmed can be repeated by its id" {
  with_ann(() => {
    is_down = each(true, false)
    if is_down { host("ann").kill() } else { host("ann").set_disk_fault(:full) }
    lost = hawks("close 2026-09-15 --id 7")
    expect lost.exit_code == 3 and lost.stderr.contains("--id 7,")
    if is_down { host("ann").start() } else { host("ann").set_disk_fault(:ok) }

    expect hawks("close 2026-09-15 --id 7") == closed_with(0)
  })
}

test "a repeated closing gets its first answer, and closes nothing anew" {
  with_ann(() => {
    expect hawks("add 2026-09-15 osprey 5 --id 6").exit_code == 0
    expect hawks("close 2026-09-15 --id 7") == closed_with(5)
    expect hawks("add 2026-09-15 osprey 2").exit_code == 0
    host("ann").kill()
    host("ann").start()
    expect hawks("close 2026-09-15 --id 7") == closed_with(5)
    for other in [
      "close 2026-09-16 --id 7",
      "add 2026-09-15 osprey 1 --id 7",
      "close 2026-09-15 --id 6",
    ] {
      expect hawks(other).exit_code == 1
    }

    expect hawks("status") == only_ann(7, "open")
    expect hawks("close 2026-09-15") == closed_with(7) and hawks("status") == only_ann(7, "closed")
  })
}

// ## Corrections

test "the repeat of a correction that wasn't saved changes nothing, and gives the present count" {
  with_five_ospreys(() => {
    host("ann").send_sigterm()
    repeat = advised_repeat("correct 2026-09-15 osprey 3")
    host("ann").start()
    enter("ann", "add 2026-09-15 osprey 40")
    enter("ann", "close 2026-09-15")
    for _ in 0..2 { expect hawks(repeat) == abandoned(45) }

    expect has_ospreys(45) and status_at("ann") == ["2026-09-15 ann 45 closed", "1 of 1 closed"]
    enter("ann", "correct 2026-09-15 osprey 43")
    expect has_ospreys(43) and hawks(repeat) == abandoned(43)
  })
}

test "the repeat of a correction that's saved late is confirmed, even while it's being saved" {
  with_five_ospreys(() => {
    slowness = each(15s, 40s)
    host("ann").set_disk_fault(:slow(slowness))
    repeat = advised_repeat("correct 2026-09-15 osprey 3")
    early = hawks(repeat)
    expect if slowness == 15s { early == confirmed("osprey", 3) } else { early.exit_code == 3 }
    host("ann").set_disk_fault(:ok)
    wait(1m)

    enter("ann", "add 2026-09-15 osprey 40")
    host("ann").send_sigterm()
    host("ann").start()
    expect hawks(repeat) == confirmed("osprey", 3) and has_ospreys(43)
  })
}

test "a repeat is refused if its id is another entry's, or if its first try was refused" {
  with_five_ospreys(() => {
    enter("ann", "add 2026-09-15 osprey 1 --id 7")
    expect hawks("correct 2026-09-15 osprey 1 --id 7") == refused([id_in_use])

    repeat = Trouble.disk_is_slow.during("correct 2026-09-15 osprey 9")
    enter("ann", "add 2026-09-15 osprey 40")
    expect hawks(repeat).exit_code == 1 and has_ospreys(46)
  })
}

test "a correction that wasn't saved is refused though the disk is still full, and uses up no id" {
  with_five_ospreys(() => {
    host("ann").set_disk_fault(:full)
    repeat = advised_repeat("correct 2026-09-15 osprey 3")
    expect hawks(repeat) == abandoned(5)
    host("ann").set_disk_fault(:ok)
    expect hawks("add 2026-09-15 osprey 2 {advised_id(repeat)}") == confirmed("osprey", 7)
  })
}

test "an id that no correction was saved under can close the day, and is then the closing's" {
  with_five_ospreys(() => {
    expect hawks("correct today osprey 3 --id 9") == refused([
      "this is for 2026-09-15, so to repeat an earlier day's, write its date",
      "the correction wasn't saved, and your count is 5",
      "if that's too high, correct it again without --id",
    ])
    expect hawks("close today --id 9") == closed_with(5)
    host("ann").send_sigterm()
    host("ann").start()
    expect hawks("correct 2026-09-15 osprey 3 --id 9") == refused([id_in_use])
    expect hawks("status") == only_ann(5, "closed")
  })
}

// ## Days that were typed as words

test "an unconfirmed entry names its date, with which it counts once after midnight" {
  with_ann(() => {
    set_clock("ann", "2026-09-15T23:59:55Z")

    // A slow disk saves the entry after the command has given up, and a full one doesn't save it.
    host("ann").set_disk_fault(each(:slow(15s), :full))
    lost = hawks("add today osprey 5 --id 7")
    expect lost.exit_code == 3 and lost.stderr.contains("--id 7,")
    expect lost.stderr.contains("write its day as 2026-09-15")
    host("ann").set_disk_fault(:ok)
    wait(1m)

    expect hawks("add 2026-09-15 osprey 5 --id 7") == confirmed("osprey", 5)
    expect totals_at("ann") == ["2026-09-15 osprey 5", "total 5"]
  })
}

test "a saved entry that's repeated with its word counts once, before midnight or after" {
  with_ann(() => {
    for day in ["today", "today", "2026-09-15"] {
      expect hawks("add {day} osprey 5 --id 7") == confirmed("osprey", 5)
    }

    set_clock("ann", "2026-09-16T00:00:00Z")
    late = hawks("add today osprey 5 --id 7")
    expect late.exit_code == 1 and late.stderr.contains("this is for 2026-09-16")
    expect hawks("add 2026-09-16 osprey 5 --id 7") == refused([id_in_use])
    expect hawks("add yesterday osprey 5 --id 7") == confirmed("osprey", 5)
    expect totals_at("ann") == ["2026-09-15 osprey 5", "total 5"]
  })
}

// ## Any entries, troubles and repeats

type Few = Int where 0 <= it < 9

// Only a slow disk saves the entry, once the command has given up.
type Trouble = peer_is_off | disk_is_full | disk_is_slow

fn Trouble.during(self, command: Str) -> Text {
  ann = host("ann")
  match self {
    :peer_is_off => ann.kill()
    :disk_is_full => ann.set_disk_fault(:full)
    :disk_is_slow => ann.set_disk_fault(:slow(15s))
  }

  repeat = advised_repeat(command)
  if self is :peer_is_off { ann.start() } else { ann.set_disk_fault(:ok) }
  wait(1m)
  repeat
}

type Step = add(Few) | lose_add(Few, Trouble) | lose_correction(Few, Trouble) | repeat(u8) | restart

data Advice { repeat: Text, exit_code: Int, birds_to_come: Int = 0 }

test "no repeat ever withdraws a bird, and each sighting counts once" (steps: [Step; 10]) {
  set_time_limit(120s)
  with_five_ospreys(() => {
    var count = 5, advised = List<Advice>()
    for step in steps {
      match step {
        :add(birds) => {
          enter("ann", "add 2026-09-15 osprey {birds}")
          count += birds
        }
        :lose_add(birds, trouble) => {
          repeat = trouble.during("add 2026-09-15 osprey {birds}")
          saved = if trouble is :disk_is_slow { birds } else { 0 }
          count += saved
          advised.push(Advice { repeat, exit_code: 0, birds_to_come: birds - saved })
        }
        :lose_correction(birds, trouble) => {
          repeat = trouble.during("correct 2026-09-15 osprey {birds}")
          has_counted = trouble is :disk_is_slow and birds <= count
          if has_counted { count = birds }
          advised.push(Advice { repeat, exit_code: if has_counted { 0 } else { 1 } })
        }
        :repeat(at) => {
          if advised.is_empty() { continue }
          edit advice = advised[at % advised.size]
          expect hawks(advice.repeat).exit_code == advice.exit_code
          count += replace(edit advice.birds_to_come, 0)
        }
        :restart => {
          host("ann").power_loss()
          host("ann").start()
        }
      }

      expect totals_at("ann").last() == "total {count}"
    }
  })
}
