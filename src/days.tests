// These tests type today and yesterday on simulated devices, whose clocks and time zones they set.
import file_details
import io
import tzdata
import server/scenarios { becomes_true, host, wait }
import ./ridge {
  closed_with, confirmed, hawks, reopened, set_clock, start_peer, status_at, totals_at, with_ann,
}

with scenarios

fn zone_file(name: Str) -> List<u8> { tzdata.tzif(name) else panic("a test names a real zone") }

fn set_zone(device: Str, name: Str) { host(device).write_file("/etc/localtime", zone_file(name)) }

test "the words stand for dates in entries and totals" {
  with_ann(() => {
    expect hawks("add today osprey 5") == confirmed("osprey", 5)
    expect hawks("add 2026-09-15 osprey 2") == confirmed("osprey", 7)
    expect hawks("correct TODAY osprey 6") == confirmed("osprey", 6)
    expect hawks("add Yesterday merlin 1") == confirmed("merlin", 1, day: "2026-09-14")
    expect totals_at("ann", "--day today") == ["2026-09-15 osprey 6", "total 6"]
    expect totals_at("ann", "--day yesterday") == ["2026-09-14 merlin 1", "total 1"]
  })
}

test "a day that was opened again today can be closed as yesterday" {
  with_ann(() => {
    expect hawks("add today osprey 5").exit_code == 0
    expect hawks("close today") == closed_with(5)
    expect status_at("ann", "--day today --expect bo")
      == ["2026-09-15 ann 5 closed", "2026-09-15 bo 0 no news", "1 of 2 closed"]
    expect hawks("add today osprey 1") == reopened("osprey", 6)

    set_clock("ann", "2026-09-16T07:00:00Z")
    expect hawks("close yesterday") == closed_with(6)
    expect status_at("ann", "--day yesterday") == ["2026-09-15 ann 6 closed", "1 of 1 closed"]
  })
}

// Returns the date in the answer to an entry for that day.
fn date_of(day: Str, settings: Str = "") -> Text {
  answer = hawks("{settings} add {day} osprey 0")
  expect answer.exit_code == 0
  answer.stdout.trim_prefix("your count of osprey on ").trim_suffix(" is 0\n")
}

test "the words go by the device's time zone, unless TZ names another" {
  with_ann(() => {
    set_clock("ann", "2026-09-16T01:30:00Z")
    set_zone("ann", "America/New_York")
    expect date_of("today") == "2026-09-15" and date_of("yesterday") == "2026-09-14"

    host("ann").write_file("/usr/share/zoneinfo/Asia/Tokyo", zone_file("Asia/Tokyo"))
    tokyo = each("TZ=JST-9", "TZ=Asia/Tokyo")
    expect date_of("today", tokyo) == "2026-09-16" and date_of("yesterday", tokyo) == "2026-09-15"
  })
}

test "yesterday is the calendar day before, however long that or today is" {
  with_ann(() => {
    for (zone_name, now, yesterday) in [
      ("UTC", "2027-01-01T00:00:00Z", "2026-12-31"),
      ("UTC", "2028-03-01T12:00:00Z", "2028-02-29"),
      ("America/New_York", "2026-03-09T00:30:00-04:00", "2026-03-08"),
      ("America/New_York", "2026-11-01T23:30:00-05:00", "2026-10-31"),
    ] {
      set_zone("ann", zone_name)
      set_clock("ann", now)
      expect date_of("yesterday") == yesterday
    }
  })
}

test "every device shows birds under the date of their answer, whatever its own clock says" {
  with_ann(() => {
    start_peer("bo", ["ann:7400"])
    wait(1s)
    set_clock("bo", "2000-01-01T12:00:00Z")
    set_zone("bo", each("UTC", "America/New_York"))
    expect hawks("add today osprey 5") == confirmed("osprey", 5)
    expect host("bo").run_command("add today osprey 2") == confirmed("osprey", 2, day: "2000-01-01")
    expect host("bo").run_command("add 2026-09-15 osprey 3") == confirmed("osprey", 3)

    all: List<Text> = [
      "2000-01-01 osprey 2",
      "2026-09-15 osprey 8",
      "all days osprey 10",
      "total 10",
    ]
    expect becomes_true(1m, () => totals_at("ann") == all and totals_at("bo") == all)
    expect totals_at("ann", "--day today --from bo:7400") == ["2026-09-15 osprey 8", "total 8"]
    expect status_at("bo", "--day today --from ann:7400")
      == ["2000-01-01 bo 2 open", "0 of 1 closed"]
  })
}

fn commands_for(day: Str) -> List<Text> {
  [
    "add {day} osprey 1",
    "correct {day} osprey 0",
    "close {day}",
    "totals --day {day}",
    "status --day {day}",
  ]
}

fn names_both_words(text: Str) -> Bool { text.contains("today") and text.contains("yesterday") }

test "any other word is mistyped, and the message names the two that work" {
  with_ann(() => {
    for command in commands_for(each("tomorrow", "now", "todays", "toda", "' today'", "''")) {
      refused = hawks(command)
      expect refused.exit_code == 2 and names_both_words(refused.stderr)
    }

    expect status_at("ann") == ["0 of 0 closed"]
  })
}

test "the help names both words" {
  with_ann(() => {
    for command in ["", "add", "correct", "close", "totals", "status"] {
      help = hawks("{command} --help").stdout
      expect names_both_words(help) and help.contains("DAY")
    }
  })
}

test "a species may be called today" {
  with_ann(() => { expect hawks("add today today 4") == confirmed("today", 4) })
}

test "in an unknown time zone the words enter nothing, and a written date still works" {
  with_ann(() => {
    settings = each("TZ=Nowhere/Land", "")
    if settings == "" { host("ann").write_file("/etc/localtime", "not a zone") }
    for command in commands_for(each("today", "yesterday")) {
      refused = hawks("{settings} {command}")
      expect refused.exit_code == 2 and refused.stdout == ""
      expect refused.stderr.contains("the time zone is unknown")
    }

    expect status_at("ann") == ["0 of 0 closed"]
    expect hawks("{settings} add 2026-09-15 osprey 1") == confirmed("osprey", 1)
    for command in commands_for("2026-09-15") {
      expect hawks("{settings} {command}").exit_code == 0
    }
  })
}

const new_york: Path = "/usr/share/zoneinfo/America/New_York"

fn link_on_ann(at: Path, to: Path) {
  host("ann").run_function(() => {
    io.make_folders("/etc")
    file_details.make_symlink(to, at)
  })
}

test "the zone is unknown while the device's setting is a link to a missing file" {
  with_ann(() => {
    set_clock("ann", "2026-09-16T01:30:00Z")
    link_on_ann("/etc/localtime", to: new_york)
    for command in commands_for(each("today", "yesterday")) {
      refused = hawks(command)
      expect refused.exit_code == 2 and refused.stdout == ""
      expect refused.stderr.contains("the time zone is unknown")
    }

    expect status_at("ann") == ["0 of 0 closed"]
    expect hawks("add 2026-09-15 osprey 1") == confirmed("osprey", 1)
    expect date_of("today", "TZ=UTC") == "2026-09-16"

    host("ann").write_file("{new_york}", zone_file("America/New_York"))
    expect hawks("add today osprey 1") == confirmed("osprey", 2)

    host("ann").run_function(() => io.remove("/etc/localtime"))
    expect date_of("today") == "2026-09-16"
  })
}

// What's at the end of a device's zone setting.
type Target = zone | nothing | empty_file | folder | link_to_itself

fn Target.put_at(self, path: Path) {
  match self {
    :zone => host("ann").write_file("{path}", zone_file("America/New_York"))
    :nothing => {}
    :empty_file => host("ann").write_file("{path}", "")
    :folder => host("ann").run_function(() => io.make_folders(path))
    :link_to_itself => link_on_ann(path, to: path)
  }
}

test "a device with any zone setting goes by that or says that it's unknown, and never by UTC" {
  paths: List<Path> = ["/etc/localtime", "/etc/zone", "/etc/other-zone"]
  (links, target) = (each(0..3), each(Target.all))
  with_ann(() => {
    set_clock("ann", "2026-09-16T01:30:00Z")
    for at in 0..links { link_on_ann(paths[at], to: paths[at + 1]) }

    target.put_at(paths[links])
    if target is :zone {
      expect date_of("today") == "2026-09-15"
    } else if target is :nothing and links == 0 {
      expect date_of("today") == "2026-09-16"
    } else {
      for settings in ["", "TZ=:/etc/localtime"] {
        refused = hawks("{settings} add today osprey 1")
        expect refused.exit_code == 2 and refused.stderr.contains("the time zone is unknown")
      }
    }

    expect date_of("today", "TZ=JST-9") == "2026-09-16"
  })
}

test "an entry keeps its date if midnight passes before it's confirmed" {
  with_ann(() => {
    set_clock("ann", "2026-09-15T23:59:59Z")
    host("ann").set_disk_fault(:slow(3s))
    expect hawks("add today osprey 5") == confirmed("osprey", 5)
    expect totals_at("ann", "--day yesterday") == ["2026-09-15 osprey 5", "total 5"]
    expect totals_at("ann", "--day today") == ["total 0"]
  })
}

test "a written date is read as itself" (date: time.Date) {
  expect Day.read("{date}") == :written(date)
}
