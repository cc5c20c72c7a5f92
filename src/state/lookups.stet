// Finds tallies by a plain name, however it was spelled when they were saved.
part of state

// ## By day and species

// The sum of every tally of one day and species, for one observer or else for all of them. The
// names are plain ones, and cover every spelling.
pub spec fn State.birds(self, subject: Subject, observer: Observer?) -> Int {
  @tallies.entries()
    .sum(((key, tally)) => if is_about(key, subject, observer) { tally.count() } else { 0 })
}

pub spec fn is_about(key: TallyKey, subject: Subject, observer: Observer?) -> Bool {
  subject_meant(subject_of(key)) == subject
    and (observer is none or observer == observer_meant(observer_of(key)))
}

pub fn State.count(self, subject: Subject, observer: Observer?) -> Int {
  claim result == @birds(subject, observer)

  @tallies_about(subject, observer).sum(((_, tally)) => tally.count())
}

fn State.tallies_about(self, subject: Subject, observer: Observer?) -> List<Row> {
  claim result == @tallies.entries().filter(((key, _)) => is_about(key, subject, observer))

  rows = @spellings_of(subject)
    .filter(((key, _)) => observer is none or observer == plain_observer(observer_of(key)))
  spec wanted = @tallies.entries().filter(((key, _)) => is_about(key, subject, observer))

  // Both lists are in the order of their keys, and have the same rows.
  prove every (key, tally) in rows {
    is_about(key, subject, observer) and @tallies.row(key) == tally
  }

  prove every row in rows { @tallies.entries().has(row) }
  prove every row in rows { wanted.has(row) }
  prove every row in wanted { rows.has(row) }
  proof same_members_sorted(rows, wanted, by_key)
  rows
}

// Returns every observer's tallies of the subject, whether they're respelled or not.
fn State.spellings_of(self, subject: Subject) -> List<Row> {
  claim every (key, tally) in result {
    subject_meant(subject_of(key)) == subject and @tallies.row(key) == tally
  }

  claim every row in @tallies.entries() {
    if subject_meant(subject_of(key_of(row))) == subject { result.has(row) }
  }

  claim result.strictly_sorted(by_key)

  var rows = @tallies.all_with_key(it => it.respelled, subject).to_list()
  prove every (key, _) in rows {
    subject_meant(subject_of(key)) == subject and subject_of(key) != subject
  }

  prove every row in @tallies.entries() {
    if subject_meant(subject_of(key_of(row))) == subject and subject_of(key_of(row)) != subject {
      rows.has(row)
    }
  }

  prove rows.strictly_sorted(by_key)
  if plain_subject(subject) == subject {
    as_plain = @tallies.all().under(subject).to_list()
    prove every (key, _) in as_plain { subject_of(key) == subject }
    prove every row in @tallies.entries() {
      if subject_of(key_of(row)) == subject { as_plain.has(row) }
    }

    prove as_plain.strictly_sorted(by_key)
    rows.append(as_plain)
  }

  prove every i in 0..rows.size {
    every j in 0..i { key_of(rows[i]) != key_of(rows[j]) }
  }

  rows.sort_with(by_key)
  rows
}

// ## By day and observer

pub spec fn is_on(key: TallyKey, day: time.DayNumber, observer: Observer) -> Bool {
  day_of(key) == day and observer_meant(observer_of(key)) == observer
}

// The sum of an observer's counts of every species on one day.
pub spec fn State.birds_on(self, day: time.DayNumber, observer: Observer) -> Int {
  @tallies.entries()
    .sum(((key, tally)) => if is_on(key, day, observer) { tally.count() } else { 0 })
}

fn State.own_tallies_on(self, day: time.DayNumber, observer: Observer) -> List<Row> {
  claim result == @tallies.entries().filter(((key, _)) => is_on(key, day, observer))

  rows = @tallies_on(day).filter(((key, _)) => plain_observer(observer_of(key)) == observer)
  spec wanted = @tallies.entries().filter(((key, _)) => is_on(key, day, observer))
  prove every row in rows { wanted.has(row) }
  prove every row in wanted { rows.has(row) }
  proof same_members_sorted(rows, wanted, by_key)
  rows
}

// Returns every observer's tallies and closings of the day.
pub fn State.tallies_on(self, day: time.DayNumber) -> List<Row> {
  claim result == @tallies.entries().filter(((key, _)) => day_of(key) == day)

  proof key_order.around_subject(tally.first_subject_on(day))
  var walk = @tallies.all().from(tally.first_subject_on(day))
  if time.DayNumber.of(day + 1) is some(next) {
    proof key_order.around_subject(tally.first_subject_on(next))
    walk = walk.before(tally.first_subject_on(next))
  }

  rows = walk.to_list()
  spec wanted = @tallies.entries().filter(((key, _)) => day_of(key) == day)
  prove every (key, tally) in rows { day_of(key) == day and @tallies.row(key) == tally }
  prove every row in rows { @tallies.entries().has(row) }
  prove every row in rows { wanted.has(row) }
  prove every row in wanted { rows.has(row) }
  proof same_members_sorted(rows, wanted, by_key)
  rows
}
