// These tests run the real main on what older builds saved, and beside peers that still run them.
import server/scenarios { host, wait }
import ./names { plain_name }
import ./older_build { name_as_saved, with_devices, WordBreaks }
import ./ridge {
  closed_with, confirmed, enter, only, reopened, serve_line, start_peer, start_peer_as, status_at,
  totals_at,
}
import ./samples { reports_of, spell, Spelling }
import ./state { Entry, EntryKind, Outcome, State }
import ./tally { Author, Species, Subject }
import ./totals { Query }

with scenarios

test "a species that was saved with two kinds of space is one count" {
  with_devices(() => {
    older_build.add("ann", "ann", "bald\u{a0}eagle", 40, id: 7)
    older_build.add("ann", "ann", "bald eagle", 3, id: 8)
    start_peer("ann")
    ann = host("ann")
    expect totals_at("ann") == only("bald eagle", 43)

    expect ann.run_command("add 2026-09-15 'Bald\u{a0}Eagle' 40 --id 7")
      == confirmed("bald eagle", 40)
    expect totals_at("ann") == only("bald eagle", 43)

    expect ann.run_command("add 2026-09-15 'Bald Eagle' 1") == confirmed("bald eagle", 44)
    expect ann.run_command("correct 2026-09-15 'Bald Eagle' 4") == confirmed("bald eagle", 4)
    expect totals_at("ann") == only("bald eagle", 4)

    ann.send_sigterm()
    ann.start()
    expect totals_at("ann") == only("bald eagle", 4)
    expect ann.run_command("correct 2026-09-15 'Bald Eagle' 5").exit_code == 1
  })
}

test "an observer whose name was saved with a wide space keeps her count" {
  with_devices(() => {
    older_build.add("mei", "mei\u{3000}sato", "osprey", 120, id: 1)
    start_peer_as("mei", "Mei\u{3000}Sato")
    for name in ["mei sato", "Mei\u{3000}Sato"] {
      expect totals_at("mei", "--observer '{name}'") == only("osprey", 120)
    }

    expect host("mei").run_command("add 2026-09-15 osprey 5") == confirmed("osprey", 125)
    expect host("mei").run_command("correct 2026-09-15 osprey 12") == confirmed("osprey", 12)
    expect totals_at("mei") == only("osprey", 12)
  })
}

test "names are the same whichever peer passed them on" {
  with_devices(() => {
    older_build.add("ann", "ann", "bald\u{a0}eagle", 40, id: 1)
    older_build.add("ann", "ann", "bald eagle", 3, id: 2)
    older_build.add("bo", "bo", "bald\u{a0}eagle", 2, id: 3)
    start_peer("bo")
    start_peer("ann", ["bo:7400"])
    wait(1m)
    for device in ["ann", "bo"] { expect totals_at(device) == only("bald eagle", 45) }

    enter("ann", "correct 2026-09-15 'bald eagle' 4")
    start_peer("cy", ["bo:7400"])
    wait(1m)
    for device in ["ann", "bo", "cy"] {
      expect totals_at(device) == only("bald eagle", 6)
      expect totals_at(device, "--observer bo") == only("bald eagle", 2)
    }
  })
}

test "saved names lose what can't be seen, and are a question mark if that's all they had" {
  with_devices(() => {
    for id, (species, birds) in [
      ("osprey", 5),
      ("osprey\u{200b}", 7),
      ("\u{200b}", 2),
      ("\u{1}", 4),
    ] {
      older_build.add("ann", "ann", species, birds, id)
    }

    start_peer("ann")
    expect totals_at("ann") == ["2026-09-15 ? 6", "2026-09-15 osprey 12", "total 18"]
    enter("ann", "correct 2026-09-15 '?' 0")
    enter("ann", "correct 2026-09-15 osprey 6")
    expect totals_at("ann") == only("osprey", 6)
  })
}

test "an observer whose saved name can't be seen corrects her count as a question mark" {
  with_devices(() => {
    older_build.add("ann", "\u{200b}", "osprey", 5, id: 1)
    start_peer_as("ann", "?")
    expect totals_at("ann", "--observer '?'") == only("osprey", 5)
    expect host("ann").run_command("correct 2026-09-15 osprey 2") == confirmed("osprey", 2)
  })
}

test "a closing covers what an older build saved, however the observer's name was spelled" {
  with_devices(() => {
    older_build.add("mei", "mei\u{3000}sato", "bald\u{a0}eagle", 120, id: 1)
    start_peer_as("mei", "Mei Sato")
    enter("mei", "add 2026-09-15 osprey 3")
    expect status_at("mei") == ["2026-09-15 mei sato 123 open", "0 of 1 closed"]
    expect host("mei").run_command("close 2026-09-15 --id 1").exit_code == 1
    expect host("mei").run_command("close 2026-09-15") == closed_with(123)
    expect status_at("mei") == ["2026-09-15 mei sato 123 closed", "1 of 1 closed"]

    expect host("mei").run_command("correct 2026-09-15 'bald eagle' 100")
      == reopened("bald eagle", 100)
  })
}

// ## Turkish names

// How older builds saved İpek.
const dotted_ipek = "i\u{307}pek"

test "Turkish names that an older build kept apart are one, and their day stays closed" {
  with_devices(() => {
    for id, (species, birds) in [
      ("şahin", 5),
      ("şahi\u{307}n", 2),
      ("kızıl şahin", 1),
      ("kizil şahi\u{307}n", 1),
    ] {
      older_build.add("ipek", dotted_ipek, species, birds, id)
    }

    older_build.close("ipek", dotted_ipek, id: 4)
    start_peer_as("ipek", "İpek")
    start_peer("bo", ["ipek:7400"])
    wait(1m)
    for device in ["ipek", "bo"] {
      expect totals_at(device) == ["2026-09-15 kizil şahin 2", "2026-09-15 şahin 7", "total 9"]
      expect status_at(device) == ["2026-09-15 ipek 9 closed", "1 of 1 closed"]
    }

    expect host("ipek").run_command("add 2026-09-15 ŞAHİN 5 --id 0") == confirmed("şahin", 5)
    expect host("ipek").run_command("correct 2026-09-15 şahin 1") == reopened("şahin", 1)
    wait(1m)
    for device in ["ipek", "bo"] {
      expect totals_at(device) == ["2026-09-15 kizil şahin 2", "2026-09-15 şahin 1", "total 3"]
      expect status_at(device) == ["2026-09-15 ipek 3 open", "0 of 1 closed"]
    }
  })
}

test "a closed day opens only if another spelling of its observer's name has birds" {
  (birds, lines) = each<(Int, List<Text>)>(
    (0, ["2026-09-15 ipek 5 closed", "1 of 1 closed"]),
    (2, ["2026-09-15 ipek 7 open", "0 of 1 closed"]),
  )
  with_devices(() => {
    older_build.add("ipek", dotted_ipek, "osprey", 5, id: 1)
    older_build.close("ipek", dotted_ipek, id: 2)
    older_build.add("ipek", each("ipek", "ıpek"), "osprey", birds, id: 3)
    start_peer_as("ipek", "İpek")
    expect status_at("ipek") == lines
  })
}

test "an expected observer is found in an older peer's status" {
  with_devices(() => {
    old_peer = older_build.start_status_peer("bo", dotted_ipek)
    expect status_at("ann", "--day 2026-09-15 --from bo:7400 --expect {each("İpek", "ipek")}")
      == ["2026-09-15 ipek 9 closed", "1 of 1 closed"]
    expect old_peer.wait_for_exit(1s) == 0
  })
}

// ## A peer from before closings

test "an older peer swaps counts with those that close their days, and can close its own later" {
  with_devices(() => {
    radio = older_build.start_filter("bo")
    old_peer =
      host("bo").start_command(serve_line("bo", ["ann:7400", "cy:7400"], listen: "127.0.0.1:7500"))
    start_peer("ann", ["bo:7400", "cy:7400"])
    start_peer("cy", ["ann:7400", "bo:7400"])
    enter("ann", "add 2026-09-15 osprey 5")
    enter("ann", "close 2026-09-15")
    enter("bo", "add 2026-09-15 osprey 2")
    wait(1m)
    for device in ["ann", "bo", "cy"] { expect totals_at(device) == only("osprey", 7) }

    for device in ["ann", "cy"] {
      expect status_at(device)
        == ["2026-09-15 ann 5 closed", "2026-09-15 bo 2 open", "1 of 2 closed"]
      expect totals_at(device, "--from bo:7400") == only("osprey", 7)
      expect host(device).run_command("status --from bo:7400").exit_code == 3
    }

    radio.signal(:term)
    old_peer.signal(:term)
    expect radio.wait_for_exit(10s) == 0 and old_peer.wait_for_exit(10s) == 0
    start_peer("bo", ["ann:7400", "cy:7400"])
    expect host("bo").run_command("close 2026-09-15") == closed_with(2)
    wait(2m)
    for device in ["ann", "bo", "cy"] {
      expect status_at(device, "--from bo:7400").has("2 of 2 closed")
      expect status_at(device).has("2 of 2 closed")
    }
  })
}

// ## Any spellings, from any device

const observers: [Str] = ["mei sato", "mei satomi"]
const species_names: [Str] = ["bald eagle", "bald ibis"]

type OneOfTwo = Int where 0 <= it < 2

data Step {
  kind: EntryKind,
  observer: OneOfTwo,
  species: OneOfTwo,
  observer_spelling: Spelling,
  species_spelling: Spelling,
  device: OneOfTwo,
  run: OneOfTwo,
  birds: Int where 0 <= it < 9,
}

fn Step.enter_on(self, edit state: State, id: Int) -> Outcome {
  observer = spell(observers[@observer], @observer_spelling)
  species = spell(species_names[@species], @species_spelling)
  subject = Subject { day: samples.first_day, species }
  entry = Entry { kind: @kind, subject, birds: @birds }
  state.enter(Author { observer, run: 2 * @device + @run }, id, entry)
}

test "counts follow their observers' entries, however names were spelled and wherever they were saved" (
  steps: List<Step>,
) {
  // The two devices only hear of each other through an older peer, which goes by keys alone.
  var devices = [State.new(), State.new()], old_peer = State.new()
  var notebook = [[0, 0], [0, 0]]
  for id, step in steps {
    edit device = devices[step.device]
    device.merge(reports_of(old_peer))

    edit count = notebook[step.observer][step.species]
    outcome = step.enter_on(edit device, id)
    if step.kind is :correction and step.birds > count {
      expect outcome == :count_is_lower(count)
    } else {
      count = if step.kind is :sighting { count + step.birds } else { step.birds }
      expect outcome == :counted(count)
    }

    repeat = Step { ..step, observer_spelling: 0, species_spelling: 0 }
    expect repeat.enter_on(edit device, id) == outcome
    expect Step { ..step, species: 1 - step.species }.enter_on(edit device, id) == :id_in_use

    for at, name in observers {
      page = totals.page(device, Query { observer: spell(name, step.observer_spelling) })
      expect page.totals.all(total => species_names.has(total.subject.species))
      for kind, species in species_names {
        expect page.totals.sum(total => if total.subject.species == species {
          total.birds
        } else {
          0
        }) == notebook[at][kind]
      }
    }

    old_peer.merge(reports_of(device))
    expect reports_of(old_peer).sum(report => report.tally.count())
      == notebook.sum(counts => counts.sum())
  }
}

// ## Any name that an older build took

// Accents may join another letter once what's between them is dropped, or come apart from it.
const pieces: [Str] = [
  "E",
  "ǖ",
  "ᾳ",
  "ß",
  "İ",
  "ı",
  "\u{307}",
  "\u{301}",
  "\u{323}",
  " ",
  "\u{a0}",
  "\u{200b}",
  "\u{34f}",
  "\u{1}",
  "ǖ\u{1}\u{323}",
]

type Piece = Int where 0 <= it < pieces.size

fn check_old_sighting(typed: Str, breaks: WordBreaks) {
  species = Species.of(name_as_saved(typed, breaks)) else return
  var state = State.new()
  ann = Author { observer: "ann", run: 1 }
  saved = Entry { kind: :sighting, subject: Subject { day: samples.first_day, species }, birds: 5 }
  _ = state.enter(ann, 1, saved)

  if Species.of(plain_name(typed)) is some(retyped) {
    repeat = Entry { ..saved, subject: Subject { ..saved.subject, species: retyped } }
    expect state.enter(ann, 1, repeat) == :counted(5)
  }

  [line] = totals.page(state, Query {}).totals else panic("one sighting makes one line")
  expect line.birds == 5 and plain_name(line.subject.species) == line.subject.species
  expect state.enter(ann, 2, Entry { kind: :correction, subject: line.subject, birds: 2 })
    == :counted(2)
  expect reports_of(state).map(report => report.tally.count()) == [2]
}

test "any old sighting can be repeated as it was typed, and corrected as it's shown" (
  typed: List<Piece>,
  breaks: WordBreaks,
) {
  name = typed.first_items(6).map(at => pieces[at]).join("")
  check_old_sighting(name, breaks)
  check_old_sighting("x".repeat(max(64 - name.size, 0)) + name, breaks)
}

test "so can one whose name grows past the limit, or whose accents change places" {
  grows = "ǖ\u{1}\u{323}"
  check_old_sighting(
    each("x".repeat(59) + grows, grows + "x".repeat(57) + " x", "ᾳ\u{200b}\u{301}"),
    each(WordBreaks.all),
  )
}
