import ./samples { ospreys, reports_of }

const anns_key: TallyKey = (ospreys, "ann", 1)

// Returns whether the rules allow this edit, after Ann has seen 5 ospreys and withdrawn 2.
fn is_allowed(make_edit: fn(edit State)) -> Bool {
  var before = State.new()
  ann = Author { observer: "ann", run: 1 }
  _ = before.enter(ann, 1, Entry { kind: :sighting, subject: ospreys, birds: 5 })
  _ = before.enter(ann, 2, Entry { kind: :correction, subject: ospreys, birds: 3 })

  var after = copy before, tx = saved_state.fake_tx("", Moment.epoch())
  tx.skip_proof()
  make_edit(edit after)
  saved_state.run_rules(before, after, edit tx)
  tx.broken_rule is none
}

test "the store refuses to forget a sighting, a correction or a receipt" {
  expect is_allowed(state => state.tallies.put(anns_key, Tally { seen: 6, withdrawn: 4 }))
  expect not is_allowed(state => state.tallies.put(anns_key, Tally { seen: 4, withdrawn: 2 }))
  expect not is_allowed(state => state.tallies.put(anns_key, Tally { seen: 5, withdrawn: 1 }))
  expect not is_allowed(state => state.tallies.remove(anns_key))
  expect not is_allowed(state => state.receipts.remove(1))
}

data Step {
  is_ann: Bool,
  run: Int where 0 <= it < 3,
  kind: EntryKind,
  birds: Int where 0 <= it < 9,
}

test "each observer's count follows their own entries, over any runs" (steps: List<Step>) {
  var state = State.new(), counts = Map.of_pairs([(true, 0), (false, 0)])
  for id, Step { is_ann, run, kind, birds } in steps {
    author = Author { observer: if is_ann { "ann" } else { "anna" }, run }
    outcome = state.enter(author, id, Entry { kind, subject: ospreys, birds })
    edit count = counts.get_or_insert(is_ann, 0)
    if kind is :correction and birds > count {
      expect outcome == :count_is_lower(count)
    } else {
      count = if kind is :sighting { count + birds } else { birds }
      expect outcome == :counted(count)
    }

    expect state.count(ospreys, "ann") == counts.get(true)
    expect state.count(ospreys, "anna") == counts.get(false)
  }
}

test "a device that lost its disk, or went back to a backup, still counts and corrects" {
  first_run = Author { observer: "ann", run: 2 }
  second_run = Author { observer: "ann", run: each(1, 3) }
  var device = State.new(), ridge = State.new()
  _ = device.enter(first_run, 1, Entry { kind: :sighting, subject: ospreys, birds: 2 })
  backup = copy device
  _ = device.enter(first_run, 2, Entry { kind: :sighting, subject: ospreys, birds: 48 })
  ridge.merge(reports_of(device))

  device = if each(true, false) { backup } else { State.new() }
  _ = device.enter(second_run, 3, Entry { kind: :sighting, subject: ospreys, birds: 1 })
  ridge.merge(reports_of(device))
  expect ridge.count(ospreys, "ann") == 51

  device.merge(reports_of(ridge))
  stale = reports_of(device)
  _ = device.enter(second_run, 4, Entry { kind: :correction, subject: ospreys, birds: 7 })
  ridge.merge(reports_of(device))
  ridge.merge(stale)
  expect ridge.count(ospreys, "ann") == 7
}
