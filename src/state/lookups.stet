// Finds tallies by a plain name, however it was spelled when they were saved.
part of state

// ## By day and species

// The sum of every tally of one day and species, for one observer or else for all of them. The
// names are plain ones, and cover every spelling.
pub spec fn State.birds(self, subject: Subject, observer: Observer?) -> Int {
  @tallies.entries().sum(row => if is_about(row.0, subject, observer) { row.1.count() } else { 0 })
}

pub spec fn is_about(key: TallyKey, subject: Subject, observer: Observer?) -> Bool {
  subject_meant(key.0) == subject and (observer is none or observer == observer_meant(key.1))
}

pub fn State.count(self, subject: Subject, observer: Observer?) -> Int {
  claim result == @birds(subject, observer)

  @tallies_about(subject, observer).sum(row => row.1.count())
}

fn State.tallies_about(self, subject: Subject, observer: Observer?) -> List<(TallyKey, Tally)> {
  claim result == @tallies.entries().filter(row => is_about(row.0, subject, observer))

  rows =
    @spellings_of(subject).filter(row => observer is none or observer == plain_observer(row.0.1))
  spec wanted = @tallies.entries().filter(row => is_about(row.0, subject, observer))

  // Both lists are in the order of their keys, and have the same rows.
  prove every row in rows {
    is_about(row.0, subject, observer) and @tallies.row(row.0) == row.1
  }

  prove every row in rows { @tallies.entries().has(row) }
  prove every row in rows { wanted.has(row) }
  prove every row in wanted { rows.has(row) }
  proof same_members_sorted(rows, wanted, (a, b) => a.0 < b.0)
  rows
}

// Returns every observer's tallies of the subject, whether they're respelled or not.
fn State.spellings_of(self, subject: Subject) -> List<(TallyKey, Tally)> {
  claim every row in result {
    subject_meant(row.0.0) == subject and @tallies.row(row.0) == row.1
  }

  claim every row in @tallies.entries() {
    if subject_meant(row.0.0) == subject { result.has(row) }
  }

  claim result.strictly_sorted((a, b) => a.0 < b.0)

  var rows = @tallies.all_with_key(it => it.respelled, subject).to_list()
  prove every row in rows { subject_meant(row.0.0) == subject and row.0.0 != subject }
  prove every row in @tallies.entries() {
    if subject_meant(row.0.0) == subject and row.0.0 != subject { rows.has(row) }
  }

  prove rows.strictly_sorted((a, b) => a.0 < b.0)
  if plain_subject(subject) == subject {
    as_plain = @tallies.all().under(subject).to_list()
    prove every row in as_plain { row.0.0 == subject }
    prove every row in @tallies.entries() {
      if row.0.0 == subject { as_plain.has(row) }
    }

    prove as_plain.strictly_sorted((a, b) => a.0 < b.0)
    rows.append(as_plain)
  }

  prove every i in 0..rows.size {
    every j in 0..i { rows[i].0 != rows[j].0 }
  }

  rows.sort_with((a, b) => a.0 < b.0)
  rows
}

// ## By day and observer

pub spec fn is_on(key: TallyKey, day: time.DayNumber, observer: Observer) -> Bool {
  key.0.day == day and observer_meant(key.1) == observer
}

// The sum of an observer's counts of every species on one day.
pub spec fn State.birds_on(self, day: time.DayNumber, observer: Observer) -> Int {
  @tallies.entries().sum(row => if is_on(row.0, day, observer) { row.1.count() } else { 0 })
}

fn State.own_tallies_on(self, day: time.DayNumber, observer: Observer) -> List<(TallyKey, Tally)> {
  claim result == @tallies.entries().filter(row => is_on(row.0, day, observer))

  rows = @tallies_on(day).filter(row => plain_observer(row.0.1) == observer)
  spec wanted = @tallies.entries().filter(row => is_on(row.0, day, observer))
  prove every row in rows { wanted.has(row) }
  prove every row in wanted { rows.has(row) }
  proof same_members_sorted(rows, wanted, (a, b) => a.0 < b.0)
  rows
}

// Returns every observer's tallies and closings of the day.
pub fn State.tallies_on(self, day: time.DayNumber) -> List<(TallyKey, Tally)> {
  claim result == @tallies.entries().filter(row => row.0.0.day == day)

  proof key_order.around_subject(tally.first_subject_on(day))
  var walk = @tallies.all().from(tally.first_subject_on(day))
  if time.DayNumber.of(day + 1) is some(next) {
    proof key_order.around_subject(tally.first_subject_on(next))
    walk = walk.before(tally.first_subject_on(next))
  }

  rows = walk.to_list()
  spec wanted = @tallies.entries().filter(row => row.0.0.day == day)
  prove every row in rows { row.0.0.day == day and @tallies.row(row.0) == row.1 }
  prove every row in rows { @tallies.entries().has(row) }
  prove every row in rows { wanted.has(row) }
  prove every row in wanted { rows.has(row) }
  proof same_members_sorted(rows, wanted, (a, b) => a.0 < b.0)
  rows
}
