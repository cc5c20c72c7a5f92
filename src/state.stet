// What a peer saves, and the only ways in which that changes.
import bytes { Bytes }
import time
import server/rules
import server/saved_state
import server/store
import ./closing { is_closing }
import ./key_order
import ./names { observer_meant, plain_observer, plain_subject, subject_meant }
import ./tally { Author, Birds, Observer, Report, Subject, Tally, TallyKey }

pub type State {
  pub readonly tallies: store.Table<TallyKey, Tally, store.InMemory, TallyIndexes> = store.Table(),

  // These are kept for good, since a copy of a packet can turn up at any time.
  receipts: store.Table<EntryId, Receipt> = store.Table(),

  // The ids of the corrections that `confirm_or_abandon` has abandoned, whose late copies are
  // refused. No copy outlives the peer's socket, so nor need these.
  abandoned: store.Table<EntryId, Bool, store.Unsaved> = store.Table(),
}

pub State is store.Tables

// A tally whose species wasn't saved by its plain name is respelled, and is found by that name
// here. The rest are found by their keys, and indexing them too would treble a peer's memory.
pub data TallyIndexes { respelled: store.Index<Subject> }

pub TallyIndexes is store.Indexes<TallyKey, Tally> {
  fn add_keys(edit self, key: TallyKey, _tally: Tally) {
    subject = plain_subject(key.0)
    if subject != key.0 { @respelled.add(subject) }
  }
}

pub const database = saved_state.Database<State>.new()

pub fn State.new() -> State { State {} }

pub State is saved_state.Stored {
  // This runs after every change, and nothing is saved if a rule is broken.
  fn rules(before: State, after: State, edit tx: saved_state.Tx) {
    tallies_advance = after.tallies.all_changes(
      before.tallies,
      (_, was, now) => now is some(tally) and tally.includes(was else Tally {}),
    )
    kept_tallies = tx.keeps_rule("a tally never loses a sighting or a correction", tallies_advance)
    proved require kept_tallies

    receipts_stay = after.receipts.all_old_rows(before.receipts, _ => false)
    kept_receipts = tx.keeps_rule("a receipt is never changed or removed", receipts_stay)
    proved require kept_receipts
  }
}

// A tally that nobody has reported is at zero.
pub fn State.tally(self, key: TallyKey) -> Tally { @tallies.get(key) else Tally {} }

// Whether this state has every sighting and correction that the other has.
pub spec fn State.includes(self, other: State) -> Bool {
  every key: TallyKey {
    if other.tallies.row(key) is some(theirs) {
      @tallies.row(key) is some(ours) and ours.includes(theirs)
    }
  }
}

// The sum of every tally of one day and species, for one observer or else for all of them. The
// names are plain ones, and cover every spelling.
pub spec fn State.birds(self, subject: Subject, observer: Observer?) -> Int {
  @tallies.entries().sum(row => if is_about(row.0, subject, observer) { row.1.count() } else { 0 })
}

pub spec fn is_about(key: TallyKey, subject: Subject, observer: Observer?) -> Bool {
  subject_meant(key.0) == subject and (observer is none or observer == observer_meant(key.1))
}

// How much all of the counts together have risen.
spec fn State.birds_gained_since(self, earlier: State) -> Int? {
  @tallies.sum_change(earlier.tallies, tally => tally.count())
}

// ## An observer's entries

pub type EntryId = Int

// A sighting adds its birds to the observer's count, and a correction lowers the count to them.
pub type EntryKind = sighting | correction
pub data Entry { kind: EntryKind, subject: Subject, birds: Birds }

pub type Outcome =
  | counted(Int)         // with the observer's count of that day and species, or of the day closed
  | count_is_lower(Int)  // than the correction, which would have raised it
  | too_many
  | id_in_use       // by a different entry
  | abandoned(Int)  // with the present count. No receipt has this, so older builds can read them.

// Packets keep the name that older builds know.
pub Outcome is Bytes { abandoned as "never_saved" }

fn Entry.is_same_as(self, other: Entry) -> Bool {
  // They may differ in how the species is spelled, and in nothing else. A closing is no spelling of
  // any species.
  claim result
    == (Entry { ..self, subject: other.subject } == other
      and subject_meant(@subject) == subject_meant(other.subject)
      and is_closing(@subject) == is_closing(other.subject))

  @kind == other.kind
    and @birds == other.birds
    and plain_subject(@subject) == plain_subject(other.subject)
    and is_closing(@subject) == is_closing(other.subject)
}

data Receipt { entry: Entry, outcome: Outcome }

fn Receipt.answer_to(self, repeat: Entry) -> Outcome {
  if @entry.is_same_as(repeat) { @outcome } else { :id_in_use }
}

// Applies an entry, unless its id has a receipt or it's a correction that was abandoned. A refusal
// gets a receipt too, or a late copy of a refused correction could wipe out newer sightings.
pub fn State.enter(edit self, author: Author, id: EntryId, entry: Entry) -> Outcome {
  spec is_abandoned = (old @receipts).row(id) is none
    and entry.kind is :correction
    and (old @abandoned).row(id) is not none
  spec is_new = (old @receipts).row(id) is none and not is_abandoned
  spec this_runs = (entry.subject, author.observer, author.run)
  spec subject = subject_meant(entry.subject)
  spec observer = observer_meant(author.observer)
  spec count_before = (old self).birds(subject, observer)

  // **Repeats.** An id is remembered with its answer. A repeat gets that, and changes nothing.
  claim is_abandoned or @receipts.row(id) is not none
  claim if is_new { @receipts.row(id) == Receipt { entry, outcome: result } }
  claim if (old @receipts).row(id) is some(first) {
    identical(self, old self)
      and result == if first.entry.is_same_as(entry) { first.outcome } else { Outcome.id_in_use }
  }

  // A late copy of an abandoned correction changes nothing.
  claim if is_abandoned {
    identical(self, old self) and result is :abandoned(count) and count == count_before
  }

  // **Amounts.** A new sighting adds just its birds, and a new correction removes just the excess.
  claim if is_new and entry.kind is :sighting {
    if (old self).tally(this_runs).seen + entry.birds <= 1_000_000_000 {
      result is :counted(count)
        and count == count_before + entry.birds
        and @birds_gained_since(old self) == entry.birds
    } else {
      result is :too_many and identical(@tallies, old @tallies)
    }
  }

  claim if is_new and entry.kind is :correction {
    if entry.birds <= count_before {
      result == :counted(entry.birds)
        and @birds_gained_since(old self) == entry.birds - count_before
    } else {
      result is :count_is_lower(count)
        and count == count_before
        and identical(@tallies, old @tallies)
    }
  }

  // **Answers.** The count that an observer is told is the one that all of their tallies now make.
  claim if is_new and result is :counted(count) { count == @birds(subject, observer) }

  // **Ownership.** An entry changes only its own observer's count, for its own day and species.
  claim every key: TallyKey {
    if not is_about(key, subject, observer) { @tallies.row(key) == (old @tallies).row(key) }
  }

  // **Runs.** A sighting goes in this run's tally, and a correction adds no sighting to any.
  claim every key: TallyKey {
    if entry.kind is :correction {
      @tally(key).seen == (old self).tally(key).seen
    } else {
      key == this_runs or @tallies.row(key) == (old @tallies).row(key)
    }
  }

  claim @includes(old self)

  if @receipts.get(id) is some(receipt) { return receipt.answer_to(entry) }
  if entry.kind is :correction and @abandoned.has(id) { return @abandoned_outcome(author, entry) }

  outcome = match entry.kind {
    :sighting => @add_sighting(author, entry.subject, entry.birds)
    :correction => {
      @correct(plain_observer(author.observer), plain_subject(entry.subject), entry.birds)
    }
  }

  @receipts.insert(id, Receipt { entry, outcome })
  outcome
}

// Answers an observer who repeats a correction by its id. If the first try was saved, they get its
// answer. Otherwise it's abandoned, and never applied: a correction says what the count should be,
// so to apply it any later would withdraw the birds that were added in between.
fn State.confirm_or_abandon(edit self, author: Author, id: EntryId, entry: Entry) -> Outcome {
  claim identical(@tallies, old @tallies) and identical(@receipts, old @receipts)
  claim if @receipts.row(id) is some(first) {
    result == if first.entry.is_same_as(entry) { first.outcome } else { Outcome.id_in_use }
  } else {
    result is :abandoned(count)
      and count == @birds(subject_meant(entry.subject), observer_meant(author.observer))
      and @abandoned.row(id) is not none
  }

  if @receipts.get(id) is some(receipt) { return receipt.answer_to(entry) }

  @abandoned.put(id, true)
  @abandoned_outcome(author, entry)
}

fn State.abandoned_outcome(self, author: Author, entry: Entry) -> Outcome {
  :abandoned(@count(plain_subject(entry.subject), plain_observer(author.observer)))
}

fn State.add_sighting(edit self, author: Author, subject: Subject, birds: Birds) -> Outcome {
  claim @birds_gained_since(old self) == if result is :counted(_) { birds } else { 0 }

  key: TallyKey = (subject, author.observer, author.run)
  @tallies.put(key, @tally(key).plus(birds) else return :too_many)
  :counted(@count(plain_subject(subject), plain_observer(author.observer)))
}

// The observer's birds may be spread over the tallies of several runs and spellings.
fn State.correct(edit self, observer: Observer, subject: Subject, birds: Birds) -> Outcome {
  spec count_before = (old self).birds(subject, observer)

  claim if birds <= count_before {
    result == :counted(birds) and @birds(subject, observer) == birds
  } else {
    result is :count_is_lower(count) and count == count_before and identical(self, old self)
  }

  claim every key: TallyKey { @tally(key).seen == (old self).tally(key).seen }
  claim @birds_gained_since(old self) == min(birds - count_before, 0)
  claim every key: TallyKey {
    if not is_about(key, subject, observer) { @tallies.row(key) == (old @tallies).row(key) }
  }

  claim @includes(old self)

  count = @count(subject, observer)
  if birds > count { return :count_is_lower(count) }

  own = @tallies_about(subject, observer)
  var excess = count - birds
  for done, (key, tally) in own {
    invariant 0 <= excess <= own[done..].sum(row => row.1.count())
    invariant @birds_gained_since(old self) == birds - count + excess
    invariant @birds(subject, observer) == birds + excess
    invariant every i in done..own.size { @tallies.row(own[i].0) == own[i].1 }

    withdrawn = min(excess, tally.count())
    if withdrawn > 0 { @tallies.put(key, tally.minus(withdrawn)) }
    excess -= withdrawn
  }

  :counted(birds)
}

fn State.tallies_about(self, subject: Subject, observer: Observer?) -> List<(TallyKey, Tally)> {
  claim result == @tallies.entries().filter(row => is_about(row.0, subject, observer))

  rows =
    @spellings_of(subject).filter(row => observer is none or observer == plain_observer(row.0.1))
  spec wanted = @tallies.entries().filter(row => is_about(row.0, subject, observer))

  // Both lists are in the order of their keys, and have the same rows.
  prove every row in rows {
    is_about(row.0, subject, observer) and @tallies.row(row.0) == row.1
  }

  prove every row in rows { @tallies.entries().has(row) }
  prove every row in rows { wanted.has(row) }
  prove every row in wanted { rows.has(row) }
  proof same_members_sorted(rows, wanted, (a, b) => a.0 < b.0)
  rows
}

// Returns every observer's tallies of the subject, whether they're respelled or not.
fn State.spellings_of(self, subject: Subject) -> List<(TallyKey, Tally)> {
  claim every row in result {
    subject_meant(row.0.0) == subject and @tallies.row(row.0) == row.1
  }

  claim every row in @tallies.entries() {
    if subject_meant(row.0.0) == subject { result.has(row) }
  }

  claim result.strictly_sorted((a, b) => a.0 < b.0)

  var rows = @tallies.all_with_key(it => it.respelled, subject).to_list()
  prove every row in rows { subject_meant(row.0.0) == subject and row.0.0 != subject }
  prove every row in @tallies.entries() {
    if subject_meant(row.0.0) == subject and row.0.0 != subject { rows.has(row) }
  }

  prove rows.strictly_sorted((a, b) => a.0 < b.0)
  if plain_subject(subject) == subject {
    as_plain = @tallies.all().under(subject).to_list()
    prove every row in as_plain { row.0.0 == subject }
    prove every row in @tallies.entries() {
      if row.0.0 == subject { as_plain.has(row) }
    }

    prove as_plain.strictly_sorted((a, b) => a.0 < b.0)
    rows.append(as_plain)
  }

  prove every i in 0..rows.size {
    every j in 0..i { rows[i].0 != rows[j].0 }
  }

  rows.sort_with((a, b) => a.0 < b.0)
  rows
}

pub fn State.count(self, subject: Subject, observer: Observer?) -> Int {
  claim result == @birds(subject, observer)

  @tallies_about(subject, observer).sum(row => row.1.count())
}

// ## Closing a day

pub spec fn is_on(key: TallyKey, day: time.DayNumber, observer: Observer) -> Bool {
  key.0.day == day and observer_meant(key.1) == observer
}

// The sum of an observer's counts of every species on one day.
pub spec fn State.birds_on(self, day: time.DayNumber, observer: Observer) -> Int {
  @tallies.entries().sum(row => if is_on(row.0, day, observer) { row.1.count() } else { 0 })
}

// The digest of every tally in which the observer added birds that day.
spec fn State.digest_on(self, day: time.DayNumber, observer: Observer) -> Int {
  @hashes_on(day, observer).floor_mod(1 << 63)
}

spec fn State.hashes_on(self, day: time.DayNumber, observer: Observer) -> Int {
  @tallies.entries()
    .sum(row => if is_on(row.0, day, observer) { closing.hash_of(row.0, row.1) } else { 0 })
}

// Whether one of the observer's closings of the day was made with just the tallies that are here.
pub spec fn State.has_closed(self, day: time.DayNumber, observer: Observer) -> Bool {
  any row in @tallies.entries() {
    is_on(row.0, day, observer) and is_closing(row.0.0) and row.0.2 == @digest_on(day, observer)
  }
}

// What a closing's receipt holds. It's in a form that older builds can read, so that they can still
// open the data.
fn closing_entry(day: time.DayNumber) -> Entry {
  Entry { kind: :sighting, subject: closing.subject_on(day), birds: 0 }
}

// Closes the author's day the first time that the id is seen, and gives every repeat the same
// answer.
pub fn State.close(edit self, author: Author, id: EntryId, day: time.DayNumber) -> Outcome {
  spec is_new = (old @receipts).row(id) is none
  spec observer = observer_meant(author.observer)

  // **Repeats.** An id is remembered with its answer. A repeat gets that, and changes nothing.
  claim if is_new {
    @receipts.row(id) == Receipt { entry: closing_entry(day), outcome: result }
  }

  claim if (old @receipts).row(id) is some(first) {
    identical(self, old self)
      and result
        == if first.entry == closing_entry(day) { first.outcome } else { Outcome.id_in_use }
  }

  // **Closing.** A new one closes the day, and answers with all of the observer's birds on it.
  claim if is_new { @has_closed(day, observer) }
  claim if is_new {
    result is :counted(count) and count == (old self).birds_on(day, observer)
  }

  // It changes no count, and adds no closing but its author's, of that day as it stands.
  claim every key: TallyKey { @tally(key) == (old self).tally(key) }
  claim every key: TallyKey {
    @tallies.row(key) == (old @tallies).row(key)
      or (is_on(key, day, observer)
        and is_closing(key.0)
        and key.2 == (old self).digest_on(day, observer))
  }

  entry = closing_entry(day)
  if @receipts.get(id) is some(receipt) {
    return if receipt.entry == entry { receipt.outcome } else { :id_in_use }
  }

  own = @own_tallies_on(day, plain_observer(author.observer))
  key: TallyKey = (entry.subject, author.observer, closing.digest(own))
  prove key.2 == @digest_on(day, observer)
  prove closing.hash_of(key, Tally {}) == 0
  if not @tallies.has(key) { @tallies.insert(key, Tally {}) }
  prove @hashes_on(day, observer) == (old self).hashes_on(day, observer)
  prove @tallies.entries().has((key, @tally(key)))
  prove @has_closed(day, observer)

  outcome: Outcome = :counted(own.sum(row => row.1.count()))
  @receipts.insert(id, Receipt { entry, outcome })
  outcome
}

pub data Answer { outcome: Outcome, has_reopened: Bool = false }

// Applies an entry, and says whether that opened a day which was closed.
fn State.enter_and_watch(edit self, author: Author, id: EntryId, entry: Entry) -> Answer {
  spec whose = observer_meant(author.observer)

  claim result.has_reopened
    == ((old self).has_closed(entry.subject.day, whose)
      and not @has_closed(entry.subject.day, whose))
  claim last State.enter(_, author, id, entry) returned outcome and outcome == result.outcome

  day = entry.subject.day
  observer = plain_observer(author.observer)
  was_closed = @is_closed(day, observer)
  outcome = @enter(author, id, entry)
  Answer { outcome, has_reopened: was_closed and not @is_closed(day, observer) }
}

pub fn State.is_closed(self, day: time.DayNumber, observer: Observer) -> Bool {
  claim result == @has_closed(day, observer)

  // Most entries come before any closing, and needn't read the whole day.
  closings = @tallies.all().under(closing.subject_on(day)).keys()
  closings.any(key => plain_observer(key.1) == observer)
    and closing.is_closed(@own_tallies_on(day, observer))
}

fn State.own_tallies_on(self, day: time.DayNumber, observer: Observer) -> List<(TallyKey, Tally)> {
  claim result == @tallies.entries().filter(row => is_on(row.0, day, observer))

  rows = @tallies_on(day).filter(row => plain_observer(row.0.1) == observer)
  spec wanted = @tallies.entries().filter(row => is_on(row.0, day, observer))
  prove every row in rows { wanted.has(row) }
  prove every row in wanted { rows.has(row) }
  proof same_members_sorted(rows, wanted, (a, b) => a.0 < b.0)
  rows
}

// Returns every observer's tallies and closings of the day.
pub fn State.tallies_on(self, day: time.DayNumber) -> List<(TallyKey, Tally)> {
  claim result == @tallies.entries().filter(row => row.0.0.day == day)

  proof key_order.around_subject(tally.first_subject_on(day))
  var walk = @tallies.all().from(tally.first_subject_on(day))
  if time.DayNumber.of(day + 1) is some(next) {
    proof key_order.around_subject(tally.first_subject_on(next))
    walk = walk.before(tally.first_subject_on(next))
  }

  rows = walk.to_list()
  spec wanted = @tallies.entries().filter(row => row.0.0.day == day)
  prove every row in rows { row.0.0.day == day and @tallies.row(row.0) == row.1 }
  prove every row in rows { @tallies.entries().has(row) }
  prove every row in rows { wanted.has(row) }
  prove every row in wanted { rows.has(row) }
  proof same_members_sorted(rows, wanted, (a, b) => a.0 < b.0)
  rows
}

// ## Reports from other peers

pub fn State.knows(self, report: Report) -> Bool {
  @tallies.get(report.key) is some(tally) and tally.includes(report.tally)
}

// Whether one of the reports is this state's tally for the key, if it has one.
pub spec fn State.is_reported(self, key: TallyKey, reports: [Report]) -> Bool {
  @tallies.row(key) is not some(tally) or reports.has(Report { key, tally })
}

pub fn State.merge(edit self, reports: [Report]) {
  // **Merging.** Every report is taken in, and nothing that was known is lost.
  claim every report in reports { @knows(report) }
  claim @includes(old self)

  // Every number is the one that was there, or one that was reported for that very tally.
  claim every key: TallyKey {
    @tally(key).seen == (old self).tally(key).seen
      or any report in reports { report.key == key and report.tally.seen == @tally(key).seen }
  }

  claim every key: TallyKey {
    @tally(key).withdrawn == (old self).tally(key).withdrawn or any report in reports {
      report.key == key and report.tally.withdrawn == @tally(key).withdrawn
    }
  }

  // Old news changes nothing.
  claim if reports.all(report => (old self).knows(report)) { identical(self, old self) }

  for report in reports {
    if not @knows(report) {
      @tallies.put(report.key, @tally(report.key).merged(report.tally))
    }
  }
}

// ## Saving
// Each of these returns once its change is on disk, and only then can a read see it.

pub fn save_entry(author: Author, id: EntryId, entry: Entry) -> Answer {
  claim if succeeds { State.enter_and_watch(_, author, id, entry) returned result }

  database.change(rules.no_caller(), (state, _) => state.enter_and_watch(author, id, entry))
}

pub fn save_closing(author: Author, id: EntryId, day: time.DayNumber) -> Outcome {
  claim if succeeds { State.close(_, author, id, day) returned result }

  database.change(rules.no_caller(), (state, _) => state.close(author, id, day))
}

// This saves nothing, but waits its turn like the others, since the entry may still be being saved.
pub fn confirm_or_abandon(author: Author, id: EntryId, entry: Entry) -> Outcome {
  claim if succeeds {
    State.confirm_or_abandon(_, author, id, entry) returned result
  }

  claim State.enter never called and State.close never called and State.merge never called

  database.change(rules.no_caller(), (state, _) => state.confirm_or_abandon(author, id, entry))
}

pub fn save_reports(reports: [Report]) {
  claim if succeeds { State.merge(_, reports) returned _ }

  database.change(rules.no_caller(), (state, _) => state.merge(reports))
}
