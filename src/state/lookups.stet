// Finds tallies by a plain name, however it was spelled when they were saved.
part of state

// ## By day and species

// The sum of every tally of one day and species, for one observer or else for all of them. The
// names are plain ones, and cover every spelling.
pub spec fn State.birds(self, subject: Subject, observer: Observer?) -> Int {
  @tallies.entries()
    .sum(((key, tally)) => if is_about(key, subject, observer) { tally.count() } else { 0 })
}

pub spec fn is_about(key: TallyKey, subject: Subject, observer: Observer?) -> Bool {
  subject_meant(subject_of(key)) == subject
    and (observer is none or observer == observer_meant(observer_of(key)))
}

pub fn State.count(self, subject: Subject, observer: Observer?) -> Int {
  claim result == @birds(subject, observer)

  @tallies_about(subject, observer).sum(((_, tally)) => tally.count())
}

fn State.tallies_about(self, subject: Subject, observer: Observer?) -> List<Row> {
  claim result == @tallies.entries().filter(((key, _)) => is_about(key, subject, observer))

  rows = @spellings_of(subject)
    .filter(((key, _)) => observer is none or observer == plain_observer(observer_of(key)))
  proof found_just(self, rows, key => is_about(key, subject, observer))
  rows
}

// Returns every observer's tallies of the subject, whether they're respelled or not.
fn State.spellings_of(self, subject: Subject) -> List<Row> {
  claim every (key, tally) in result {
    subject_meant(subject_of(key)) == subject and @tallies.row(key) == tally
  }

  claim every row in @tallies.entries() {
    if subject_meant(subject_of(key_of(row))) == subject { result.has(row) }
  }

  claim result.strictly_sorted(by_key)

  var rows = @tallies.all_with_key(it => it.respelled, subject).to_list()
  prove every (key, _) in rows {
    subject_meant(subject_of(key)) == subject and subject_of(key) != subject
  }

  prove every row in @tallies.entries() {
    if subject_meant(subject_of(key_of(row))) == subject and subject_of(key_of(row)) != subject {
      rows.has(row)
    }
  }

  prove rows.strictly_sorted(by_key)
  if plain_subject(subject) == subject {
    as_plain = @tallies.all().under(subject).to_list()
    prove every (key, _) in as_plain { subject_of(key) == subject }
    prove every row in @tallies.entries() {
      if subject_of(key_of(row)) == subject { as_plain.has(row) }
    }

    prove as_plain.strictly_sorted(by_key)
    rows.append(as_plain)
  }

  prove every i in 0..rows.size {
    every j in 0..i { key_of(rows[i]) != key_of(rows[j]) }
  }

  rows.sort_with(by_key)
  rows
}

// ## By day and observer

pub spec fn is_on(key: TallyKey, day: time.DayNumber, observer: Observer) -> Bool {
  day_of(key) == day and observer_meant(observer_of(key)) == observer
}

// The sum of an observer's counts of every species on one day.
pub spec fn State.birds_on(self, day: time.DayNumber, observer: Observer) -> Int {
  @tallies.entries()
    .sum(((key, tally)) => if is_on(key, day, observer) { tally.count() } else { 0 })
}

fn State.own_tallies_on(self, day: time.DayNumber, observer: Observer) -> List<Row> {
  claim result == @tallies.entries().filter(((key, _)) => is_on(key, day, observer))

  everyones = @tallies_on(day)
  prove everyones.strictly_sorted(by_key)
  rows = everyones.filter(((key, _)) => plain_observer(observer_of(key)) == observer)
  prove rows.strictly_sorted(by_key)
  proof found_just(self, rows, key => is_on(key, day, observer))
  rows
}

// Returns every observer's tallies and closings of the day.
pub fn State.tallies_on(self, day: time.DayNumber) -> List<Row> {
  claim result == @tallies.entries().filter(((key, _)) => day_of(key) == day)

  proof key_order.around_subject(tally.first_subject_on(day))
  var walk = @tallies.all().from(tally.first_subject_on(day))
  if time.DayNumber.of(day + 1) is some(next) {
    proof key_order.around_subject(tally.first_subject_on(next))
    walk = walk.before(tally.first_subject_on(next))
  }

  rows = walk.to_list()
  proof found_just(self, rows, key => day_of(key) == day)
  rows
}

// ## For the proofs

// A lookup that finds each wanted row and no other, in the order of their keys, gives the same list
// as a filter of the whole table.
pub proof fn found_just(state: State, found: [Row], is_wanted: fn(TallyKey) -> Bool) {
  require found.strictly_sorted(by_key)
  require every (key, tally) in found { is_wanted(key) and state.tallies.row(key) == tally }
  require every row in state.tallies.entries() {
    if is_wanted(key_of(row)) { found.has(row) }
  }

  claim found == state.tallies.entries().filter(((key, _)) => is_wanted(key))

  wanted = state.tallies.entries().filter(((key, _)) => is_wanted(key))
  prove state.tallies.entries().strictly_sorted(by_key)
  prove wanted.strictly_sorted(by_key)
  prove every row in found { state.tallies.entries().has(row) }
  prove every row in found { wanted.has(row) }
  prove every row in wanted { found.has(row) }
  same_members_sorted(found, wanted, by_key)
}
