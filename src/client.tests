// These tests type commands on a simulated device that runs the real peer.
import server/scenarios { CommandResult, host }
import ./ridge {
  closed_with, confirmed, enter, hawks, only, only_ann, refused, reopened, serve_line, start_peer,
  status_at, totals_at, with_ann,
}
import ./samples
import ./tally

with scenarios

test "entries show in the totals, by day and by species" {
  with_ann(() => {
    expect hawks("totals").stdout == "total    0\n"
    expect hawks("add 2026-09-16 osprey 12") == confirmed("osprey", 12, day: "2026-09-16")
    for entry in ["add 2026-09-15 OSPREY 3", "add 2026-09-16 merlin 4", "add 2026-09-16 merlni 1"] {
      expect hawks(entry).exit_code == 0
    }

    expect hawks("correct 2026-09-16 merlni 0") == confirmed("merlni", 0, day: "2026-09-16")
    expect hawks("totals").stdout == """
      2026-09-15  osprey   3
      2026-09-16  merlin   4
      2026-09-16  osprey  12
      all days    merlin   4
      all days    osprey  15
      total               19

      """
    expect hawks("totals --day 2026-09-15 --observer ANN").stdout
      == "2026-09-15  osprey  3\ntotal               3\n"
    expect hawks("totals --observer bo").stdout == "total    0\n"
  })
}

test "totals that take several packets are all printed" {
  with_ann(() => {
    for n in 1..=30 { expect hawks("add 2026-09-15 hawk-{n} {n}").exit_code == 0 }

    lines = copy hawks("totals").stdout
    expect lines.lines().size == 31 and lines.ends_with(" 465\n")
  })
}

test "anyone can ask a peer for its totals, with no key and no peer of their own" {
  with_ann(() => {
    expect hawks("add 2026-09-15 osprey 3").exit_code == 0
    expect host("visitor").run_command("RIDGE_KEY= totals --from ann:7400").stdout
      == "2026-09-15  osprey  3\ntotal               3\n"
  })
}

test "every command reaches the peer at the port that --local gives" {
  with_ann(() => {
    host("ann").start_service("{serve_line("bo", listen: "0.0.0.0:7410")} --local 7411 --data bo")
    expect hawks("--local 7411 add 2026-09-15 osprey 3") == confirmed("osprey", 3)
    expect hawks("--local 7411 correct 2026-09-15 osprey 2") == confirmed("osprey", 2)
    expect hawks("--local 7411 close 2026-09-15") == closed_with(2)
    expect hawks("--local 7411 totals").stdout == "2026-09-15  osprey  2\ntotal               2\n"
    expect hawks("--local 7411 status").stdout == "2026-09-15  bo  2  closed\n1 of 1 closed\n"
    expect hawks("status").stdout == "0 of 0 closed\n"
  })
}

test "a peer doesn't start with a missing or short key" {
  with_ann(() => {
    key = each("", "fifteen-letters")
    result = host("bo").run_command(serve_line("bo", key: key))
    expect result.exit_code == 2 and result.stderr.contains("RIDGE_KEY")
  })
}

test "a bad entry is refused, and changes nothing" {
  with_ann(() => {
    expect hawks("add 2026-09-15 osprey 3").exit_code == 0
    for bad in ["2026-02-30 osprey 1", "2026-09-15 osprey -1", "2026-09-15 {"x".repeat(65)} 1"] {
      expect hawks("add {bad}").exit_code == 2
    }

    raised = hawks("correct 2026-09-15 osprey 4")
    expect raised.exit_code == 1 and raised.stderr.contains("your count is 3")
    expect hawks("totals").stdout == "2026-09-15  osprey  3\ntotal               3\n"
  })
}

test "a correction of a misspelled species changes nothing, and a misspelled observer has no birds" {
  with_ann(() => {
    enter("ann", "add 2026-09-15 osprey 5")
    enter("ann", "close 2026-09-15")
    expect hawks("correct 2026-09-15 ospery 0") == confirmed("ospery", 0)
    expect hawks("correct 2026-09-15 ospery 3")
      == refused(["your count is 0, and a correction can only lower it"])
    expect totals_at("ann") == only("osprey", 5) and hawks("status") == only_ann(5, "closed")
    expect totals_at("ann", "--observer anne") == ["total 0"]
  })
}

test "a day that's corrected to nothing leaves the totals, but stays in the status" {
  with_ann(() => {
    enter("ann", "add 2026-09-15 osprey 5")
    enter("ann", "add 2026-09-16 merlin 2")
    enter("ann", "correct 2026-09-16 merlin 0")
    expect totals_at("ann") == only("osprey", 5)
    expect status_at("ann") == ["2026-09-15 ann 5 open", "2026-09-16 ann 0 open", "0 of 2 closed"]
  })
}

test "a count can pass a billion only after a restart" {
  with_ann(() => {
    enter("ann", "add 2026-09-15 osprey 1000000000")
    expect hawks("add 2026-09-15 osprey 1") == refused(["that would make your count too large"])
    expect hawks("add 2026-09-15 osprey 1000000001").exit_code == 2
    host("ann").send_sigterm()
    host("ann").start()
    expect hawks("add 2026-09-15 osprey 1") == confirmed("osprey", 1_000_000_001)
    expect hawks("correct 2026-09-15 osprey 2") == confirmed("osprey", 2)
  })
}

test "a confirmed entry succeeds though its output is lost, and is confirmed on standard error" {
  with_ann(() => {
    for (verb, birds) in [("add", 5), ("correct", 3)] {
      command = host("ann").start_command("{verb} 2026-09-15 osprey {birds}")
      command.close_output()
      expect command.wait_for_exit(20s) == 0
      expect command.stderr() == "your count of osprey on 2026-09-15 is {birds}\n"
    }

    expect hawks("totals").stdout == "2026-09-15  osprey  3\ntotal               3\n"
  })
}

test "a command gives up after about 12 seconds" {
  with_ann(() => {
    host("ann").kill()
    began = scenarios.now()
    expect hawks(each("totals", "status", "close 2026-09-15", "add 2026-09-15 osprey 3")).exit_code
      == 3
    expect 12_000 <= scenarios.now() - began < 13_000
  })
}

// ## Options that are given twice

test "a doubled option is mistyped, and the command does nothing" {
  (command, option) = each(
    ("status --day 2026-09-15 --day 2026-09-16", "--day"),
    ("totals --day today --day today", "--day"),
    ("totals --observer ann --observer bo", "--observer"),
    ("add 2026-09-15 osprey 1 --id 1 --id 2", "--id"),
    ("close 2026-09-15 --id=1 --id=1", "--id"),
    ("correct 2026-09-15 osprey 0 --id 1 --id 1", "--id"),
    ("status --from ann:7400 --from ann:7400", "--from"),
    ("totals --from ann:7400 --from ann:7400", "--from"),
    ("--local 7401 --local 7401 add 2026-09-15 osprey 1", "--local"),
    ("--local 7401 add 2026-09-15 osprey 1 --local 7401", "--local"),
  )
  with_ann(() => {
    result = hawks(command)
    expect result.exit_code == 2 and result.stdout == "" and result.stderr.contains(option)
    expect hawks("status").stdout == "0 of 0 closed\n"
  })
}

test "a peer doesn't start with a doubled option" {
  (more, option) = each(
    ("--data one --data two", "--data"),
    ("--observer bo", "--observer"),
    ("--listen 0.0.0.0:7410", "--listen"),
  )
  with_ann(() => {
    peer = host("bo").start_command("{serve_line("bo")} {more}")
    expect peer.wait_for_exit(10s) == 2
    expect peer.stdout() == "" and peer.stderr().contains(option)
    expect host("bo").edit_disk(disk => disk.files.is_empty())
  })
}

test "--expect and --neighbor can be repeated" {
  with_ann(() => {
    expect hawks("status --day 2026-09-15 --expect bo --expect di").stdout
      == "2026-09-15  bo  0  no news\n2026-09-15  di  0  no news\n0 of 2 closed\n"
    start_peer("bo", ["ann:7400", "ann:7410"])
    expect host("bo").run_command("totals").exit_code == 0
  })
}

// ## Closing a day

test "a closing adds up all of the day's species, and changes no total" {
  with_ann(() => {
    expect hawks("close 2026-09-15") == closed_with(0)
    expect hawks("totals").stdout == "total    0\n"
    for entry in ["2026-09-15 osprey 3", "2026-09-15 closed 120", "2026-09-14 osprey 4"] {
      expect hawks("add {entry}").exit_code == 0
    }

    before = hawks("totals")
    expect hawks("close 2026-09-15") == closed_with(123)
    expect hawks("close 2026-09-16").exit_code == 0
    expect hawks("totals") == before
    expect hawks("close 2026-02-30").exit_code == 2
  })
}

test "a day stays closed until one of its counts changes, and is then open until it's closed again" {
  with_ann(() => {
    expect hawks("add 2026-09-15 'broad-winged hawk' 120").exit_code == 0
    expect hawks("add 2026-09-15 osprey 3") == confirmed("osprey", 3)
    expect hawks("status") == only_ann(123, "open")
    before = hawks("totals")
    expect hawks("close 2026-09-15") == closed_with(123)
    expect hawks("status") == only_ann(123, "closed")
    host("ann").kill()
    host("ann").start()
    expect hawks("status") == only_ann(123, "closed") and hawks("totals") == before

    for (entry, exit_code) in [
      ("add 2026-09-15 merlin 0", 0),
      ("correct 2026-09-15 osprey 3", 0),
      ("correct 2026-09-15 osprey 9", 1),
      ("add 2026-09-16 osprey 4", 0),
    ] {
      result = hawks(entry)
      expect result.exit_code == exit_code and not result.stderr.contains("open again")
      expect hawks("status --day 2026-09-15") == only_ann(123, "closed")
    }

    expect hawks("add 2026-09-15 osprey 1") == reopened("osprey", 4)
    expect hawks("status --day 2026-09-15") == only_ann(124, "open")
    expect hawks("correct 2026-09-15 osprey 3") == confirmed("osprey", 3)
    expect hawks("status --day 2026-09-15") == only_ann(123, "open")
    expect hawks("close 2026-09-15") == closed_with(123)
    expect hawks("status --day 2026-09-15") == only_ann(123, "closed")
    expect hawks("correct 2026-09-15 osprey 2") == reopened("osprey", 2)
  })
}

test "an entry says that the day is open again, though a slow disk makes it send copies" {
  with_ann(() => {
    expect hawks("close 2026-09-15") == closed_with(0)
    host("ann").set_disk_fault(:slow(each(310ms, 1s, 5s)))
    expect hawks("add 2026-09-15 osprey 1") == reopened("osprey", 1)
  })
}

test "a closing succeeds though its output is lost, and is confirmed on standard error" {
  with_ann(() => {
    enter("ann", "add 2026-09-15 osprey 7")
    command = host("ann").start_command("close 2026-09-15")
    command.close_output()
    expect command.wait_for_exit(20s) == 0
    expect command.stderr() == "you closed 2026-09-15 with a count of 7\n"
    expect hawks("status") == only_ann(7, "closed")
  })
}

test "an expected observer with no line has no news, in their place by name" {
  with_ann(() => {
    expect hawks("status") == CommandResult { stdout: "0 of 0 closed\n", exit_code: 4 }
    expect hawks("add 2026-09-15 osprey 123").exit_code == 0
    expect hawks("close 2026-09-15").exit_code == 0
    expect hawks("status --day 2026-09-15 --expect ' ANN\u{200b}'") == only_ann(123, "closed")
    expect hawks("status --day 2026-09-15 --expect DI --expect Al --expect di") == CommandResult {
      exit_code: 4,
      stdout: """
        2026-09-15  al     0  no news
        2026-09-15  ann  123  closed
        2026-09-15  di     0  no news
        1 of 3 closed

        """,
    }

    expect hawks("status --day 2026-09-16 --expect ann").stdout
      == "2026-09-16  ann  0  no news\n0 of 1 closed\n"
    expect hawks("status --expect di").exit_code == 2
    for name in ["\u{200b}", "x".repeat(33)] {
      expect hawks("status --day 2026-09-15 --expect '{name}'").exit_code == 2
    }
  })
}

test "anyone can ask for the status, and one that takes several packets is all printed" {
  with_ann(() => {
    var expected = ""
    for year in 2001..=2050 {
      expect hawks("close {year}-09-15").exit_code == 0
      expected.add("{year}-09-15  ann  0  closed\n")
    }

    expect host("visitor").run_command("RIDGE_KEY= status --from ann:7400")
      == CommandResult { stdout: "{expected}50 of 50 closed\n" }
  })
}

// ## Totals from other peers

fn total(species: Str, birds: Int) -> Total {
  Total { subject: tally.Subject { day: samples.first_day, species }, birds }
}

test "an older peer's totals for one species make one line" {
  sent = [total("bald eagle", 3), total("bald ibis", 1), total("bald\u{a0}eagle", 40)]
  expect table_of(sent) == """
    2026-09-15  bald eagle  43
    2026-09-15  bald ibis    1
    total                   44

    """
}

test "no totals that a peer sends are too large to add up" {
  sent = [total("osprey", Int.max_value()), total("osprey\u{200b}", Int.max_value())]
  expect table_of(sent).starts_with("2026-09-15  osprey  18446744073709551614\n")
}
