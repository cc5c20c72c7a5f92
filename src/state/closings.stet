// How an observer says that they've finished counting a day.
//
// A closing is a tally of no birds, under a species that nobody can enter. In place of a run, its
// key has a digest of the tallies that it covers. So it's saved and gossiped like any other tally,
// and an older peer passes it on, shows nothing of it, and still agrees with its neighbors.
part of state

// Every build has saved its entries' species in lower case.
const closing_species = "CLOSED"

fn closing_subject(day: time.DayNumber) -> Subject { Subject { day, species: closing_species } }

pub fn is_closing(subject: Subject) -> Bool { subject.species == closing_species }

// ## Digests

// What a tally adds to a digest. Neither of its numbers ever falls, so a change that's undone still
// changes this. Digests are saved, so every later build has to work them out the same way.
fn hash(key: TallyKey, tally: Tally) -> u64 {
  claim result == hash_of(key, tally)

  // Adding no birds makes an empty tally, but changes no count. Closings are empty too.
  if tally.seen == 0 { 0 } else { xxh.xxh64(bytes.encode(Report { key, tally })) }
}

spec fn hash_of(key: TallyKey, tally: Tally) -> Int {
  opaque

  claim if tally.seen == 0 { result == 0 }

  prove bytes.written(Report { key, tally }).size <= 160

  if tally.seen == 0 { 0 } else { xxh.xxh64(bytes.written(Report { key, tally })) }
}

// Takes all of one observer's tallies for one day.
fn digest(own: [Row]) -> Digest {
  claim result == own.sum(((key, tally)) => hash_of(key, tally)).floor_mod(1 << 63)

  var sum: u64 = 0
  for (key, tally) in own { sum +%= hash(key, tally) }

  Int(sum % (1 << 63))
}

// The digest of every tally in which the observer added birds that day.
spec fn State.digest_on(self, day: time.DayNumber, observer: Observer) -> Int {
  @hashes_on(day, observer).floor_mod(1 << 63)
}

spec fn State.hashes_on(self, day: time.DayNumber, observer: Observer) -> Int {
  @tallies.entries()
    .sum(((key, tally)) => if is_on(key, day, observer) { hash_of(key, tally) } else { 0 })
}

// ## Whether a day is closed

// The rule, for claims: one of the observer's closings of the day was made with just the tallies
// that are here. The two functions below work it out.
pub spec fn State.counts_as_closed(self, day: time.DayNumber, observer: Observer) -> Bool {
  any (key, _) in @tallies.entries() {
    is_on(key, day, observer)
      and is_closing(subject_of(key))
      and run_or_digest_of(key) == @digest_on(day, observer)
  }
}

pub fn State.is_closed(self, day: time.DayNumber, observer: Observer) -> Bool {
  claim result == @counts_as_closed(day, observer)

  // Most entries come before any closing, and needn't read the whole day.
  closings = @tallies.all().under(closing_subject(day)).keys()
  closings.any(key => plain_observer(observer_of(key)) == observer)
    and has_matching_closing(@own_tallies_on(day, observer))
}

// For a caller that already has all of one observer's tallies and closings of one day.
pub fn has_matching_closing(own: [Row]) -> Bool {
  current = digest(own)
  own.any(((key, _)) => is_closing(subject_of(key)) and run_or_digest_of(key) == current)
}

// ## Closing a day, and opening it again

// What a closing's receipt holds. It's in a form that older builds can read, so that they can still
// open the data.
fn closing_entry(day: time.DayNumber) -> Entry {
  Entry { kind: :sighting, subject: closing_subject(day), birds: 0 }
}

// Closes the author's day the first time that the id is seen, and gives every repeat the same
// answer.
pub fn State.close(edit self, author: Author, id: EntryId, day: time.DayNumber) -> Outcome {
  spec is_new = (old @receipts).row(id) is none
  spec observer = observer_meant(author.observer)

  // **Repeats.** An id is remembered with its answer. A repeat gets that, and changes nothing.
  claim if is_new {
    @receipts.row(id) == Receipt { entry: closing_entry(day), outcome: result }
  }

  claim if (old @receipts).row(id) is some(first) {
    identical(self, old self)
      and result
        == if first.entry == closing_entry(day) { first.outcome } else { Outcome.id_in_use }
  }

  // **Closing.** A new one closes the day, and answers with all of the observer's birds on it.
  claim if is_new { @counts_as_closed(day, observer) }
  claim if is_new {
    result is :counted(count) and count == (old self).birds_on(day, observer)
  }

  // It changes no count, and adds no closing but its author's, of that day as it stands.
  claim every key: TallyKey { @tally(key) == (old self).tally(key) }
  claim every key: TallyKey {
    @tallies.row(key) == (old @tallies).row(key)
      or (is_on(key, day, observer)
        and is_closing(subject_of(key))
        and run_or_digest_of(key) == (old self).digest_on(day, observer))
  }

  entry = closing_entry(day)
  if @receipts.get(id) is some(receipt) {
    return if receipt.entry == entry { receipt.outcome } else { :id_in_use }
  }

  own = @own_tallies_on(day, plain_observer(author.observer))
  key: TallyKey = (entry.subject, author.observer, digest(own))
  prove run_or_digest_of(key) == @digest_on(day, observer)
  prove hash_of(key, Tally {}) == 0
  if not @tallies.has(key) { @tallies.insert(key, Tally {}) }
  prove @hashes_on(day, observer) == (old self).hashes_on(day, observer)
  prove @tallies.entries().has((key, @tally(key)))
  prove @counts_as_closed(day, observer)

  outcome: Outcome = :counted(own.sum(((_, tally)) => tally.count()))
  @receipts.insert(id, Receipt { entry, outcome })
  outcome
}

pub data Answer { outcome: Outcome, has_reopened: Bool = false }

// Applies an entry, and says whether that opened a day which was closed.
fn State.enter_and_watch(edit self, author: Author, id: EntryId, entry: Entry) -> Answer {
  spec whose = observer_meant(author.observer)

  claim result.has_reopened
    == ((old self).counts_as_closed(entry.subject.day, whose)
      and not @counts_as_closed(entry.subject.day, whose))
  claim last State.enter(_, author, id, entry) returned outcome and outcome == result.outcome

  day = entry.subject.day
  observer = plain_observer(author.observer)
  was_closed = @is_closed(day, observer)
  outcome = @enter(author, id, entry)
  Answer { outcome, has_reopened: was_closed and not @is_closed(day, observer) }
}
