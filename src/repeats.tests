// These tests repeat entries that weren't confirmed, on a simulated device that runs the real peer.
import server/scenarios { CommandResult, host, wait }
import ./main
import ./ridge { enter, start_peer, status_at, totals_at }

with scenarios

// Ann has 5 ospreys.
fn with_ann(scene: fn()) {
  scenarios.run(main.main, autostart: false, () => {
    start_peer("ann", [])
    enter("ann", "add 2026-09-15 osprey 5")
    scene()
  })
}

fn hawks(arguments: Str) -> CommandResult { host("ann").run_command(arguments) }

// Runs a command that isn't confirmed, and returns the repeat that it advises.
fn advised_repeat(command: Str) -> Text {
  lost = hawks(command)
  expect lost.exit_code == 3
  (_, advice) = lost.stderr.cut_text("--id ")
  (id, _) = (advice else panic("the advice gives an id")).cut(',')
  "{command} --id {id}"
}

fn has_ospreys(birds: Int) -> Bool {
  totals_at("ann") == ["2026-09-15 osprey {birds}", "total {birds}"]
}

fn confirmed(birds: Int) -> CommandResult {
  CommandResult { stdout: "your count of osprey on 2026-09-15 is {birds}\n" }
}

fn not_saved(birds: Int) -> CommandResult {
  CommandResult {
    exit_code: 1,
    stderr: """
      hawks: the correction wasn't saved, and your count is {birds}
      hawks: if that's too high, correct it again without --id

      """,
  }
}

test "the repeat of a correction that wasn't saved changes nothing, and gives the present count" {
  with_ann(() => {
    host("ann").send_sigterm()
    repeat = advised_repeat("correct 2026-09-15 osprey 3")
    host("ann").start()
    enter("ann", "add 2026-09-15 osprey 40")
    enter("ann", "close 2026-09-15")
    for _ in 0..2 { expect hawks(repeat) == not_saved(45) }

    expect has_ospreys(45) and status_at("ann") == ["2026-09-15 ann 45 closed", "1 of 1 closed"]
    enter("ann", "correct 2026-09-15 osprey 43")
    expect has_ospreys(43) and hawks(repeat) == not_saved(43)
  })
}

test "the repeat of a correction that's saved late is confirmed, even while it's being saved" {
  with_ann(() => {
    slowness = each(15s, 40s)
    host("ann").set_disk_fault(:slow(slowness))
    repeat = advised_repeat("correct 2026-09-15 osprey 3")
    early = hawks(repeat)
    expect if slowness == 15s { early == confirmed(3) } else { early.exit_code == 3 }
    host("ann").set_disk_fault(:ok)
    wait(1m)

    enter("ann", "add 2026-09-15 osprey 40")
    host("ann").send_sigterm()
    host("ann").start()
    expect hawks(repeat) == confirmed(3) and has_ospreys(43)
  })
}
