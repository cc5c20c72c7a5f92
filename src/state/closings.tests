import ../names { plain_name }
import ../samples { first_day, ospreys, reports_of, spell, Spelling }

const ann = Author { observer: "ann", run: 1 }

fn sighting(name: Str, birds: Birds) -> Entry {
  Entry { kind: :sighting, subject: Subject { day: first_day, species: name }, birds }
}

expect plain_name(closing_species) != closing_species

// If this changed, an upgrade would open every day that had been closed.
test "a digest is the same in every build" {
  expect digest([]) == 0
  expect digest([((ospreys, "ann", 1), Tally { seen: 5, withdrawn: 2 })])
    == 5_082_404_473_567_905_958
}

test "a closing's id isn't that of a sighting whose species looks like it, nor the other way round" {
  var state = State.new()
  lookalike = sighting(plain_name(closing_species), 0)
  expect state.close(ann, 1, first_day) == :counted(0)
  expect state.enter(ann, 1, lookalike) == :id_in_use
  expect state.enter(ann, 2, lookalike) == :counted(0)
  expect state.close(ann, 2, first_day) == :id_in_use
}

test "the first and last days can be closed" {
  day: time.DayNumber = each(-719_528, 2_932_896)
  var state = State.new()
  _ = state.enter(ann, 1, Entry { kind: :sighting, subject: Subject { ..ospreys, day }, birds: 3 })
  expect state.close(ann, 2, day) == :counted(3) and state.is_closed(day, "ann")
}

test "whichever parts of a day have arrived, it's closed only with the counts that it was closed with" {
  var anns = State.new()
  _ = anns.enter(ann, 1, sighting("osprey", 5))
  _ = anns.enter(ann, 2, sighting("merlin", 3))
  expect anns.close(ann, 3, first_day) == :counted(8)
  [closed, merlins, five_ospreys] = reports_of(anns) else panic("there are three reports")
  _ = anns.enter(ann, 4, sighting("osprey", 3))
  eight_ospreys = reports_of(anns)[2]

  var bos = State.new()
  for report in each(
    [closed, merlins, five_ospreys, eight_ospreys],
    [eight_ospreys, five_ospreys, merlins, closed],
  ) {
    if each(true, false) { bos.merge([report]) }
    expect bos.is_closed(first_day, "ann")
      == (bos.knows(closed) and bos.knows(merlins) and bos.count(ospreys, "ann") == 5)
  }

  bos.merge(reports_of(anns))
  expect not bos.is_closed(first_day, "ann")
  expect anns.close(ann, 5, first_day) == :counted(11)
  bos.merge(reports_of(anns) + [closed, merlins, five_ospreys, eight_ospreys])
  expect bos.is_closed(first_day, "ann") and bos.count(ospreys, "ann") == 8
}

// ## Any entries, and any order of packets

type OneOfTwo = Int where 0 <= it < 2
type Few = Int where 0 <= it < 4

type Action =
  | enter(kind: EntryKind, is_osprey: Bool, birds: Few)
  | close
  | hear(u8)  // one report that either device ever had
  | catch_up

data Step {
  device: OneOfTwo,
  run: OneOfTwo,
  spelling: Spelling,
  is_ann: Bool,
  is_first_day: Bool,
  action: Action,
}

// The model keeps a copy of all that each closing covered, where the program keeps a digest.
data Closing { day: time.DayNumber, observer: Text, covered: List<Report> }

data Device { state: State = State.new(), heard_of: List<Closing> = [] }

fn Device.closing_now(self, day: time.DayNumber, observer: Str) -> Closing {
  covered = reports_of(@state).filter(report => {
    day_of(report.key) == day
      and plain_name(observer_of(report.key)) == observer
      and report.tally != Tally {}
  })

  Closing { day, observer, covered }
}

fn Device.hear(edit self, report: Report, closings: Map<TallyKey, Closing>) {
  @state.merge([report])
  if closings.get(report.key) is some(closing) { @heard_of.push(closing) }
}

test "a day is closed just when a device has heard of a closing, and has just what that covered" (
  steps: List<Step>,
) {
  var devices = [Device {}, Device {}], sent = List<Report>(), closings = Map<TallyKey, Closing>()
  for id, step in steps {
    others = reports_of(devices[1 - step.device].state)
    edit device = devices[step.device]
    day: time.DayNumber = if step.is_first_day { first_day } else { first_day + 1 }
    observer = if step.is_ann { "ann lee" } else { "ann leeds" }
    author = Author { observer: spell(observer, step.spelling), run: 2 * step.device + step.run }
    before = reports_of(device.state)
    match step.action {
      :enter(kind, is_osprey, birds) => {
        name = spell(if is_osprey { "osprey" } else { "bald eagle" }, step.spelling)
        _ = device.state.enter(author, id, Entry {
          kind,
          subject: Subject { day, species: name },
          birds,
        })
      }
      :close => {
        closing = device.closing_now(day, observer)
        expect device.state.close(author, id, day)
          == :counted(closing.covered.sum(report => report.tally.count()))
        expect device.closing_now(day, observer) == closing
        for report in reports_of(device.state) {
          if not before.has(report) { closings[report.key] = closing }
        }

        device.heard_of.push(closing)
      }
      :hear(at) => {
        if not sent.is_empty() { device.hear(sent[at % sent.size], closings) }
      }
      :catch_up => {
        for report in others { device.hear(report, closings) }
      }
    }

    for report in reports_of(device.state) { sent.push_unique(report) }

    for any_day in [first_day, first_day + 1] {
      for name in ["ann lee", "ann leeds"] {
        expect device.state.is_closed(any_day, name)
          == device.heard_of.has(device.closing_now(any_day, name))
      }
    }
  }
}
