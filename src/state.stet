// What a peer saves, and the only ways in which that changes.
import server/rules
import server/saved_state
import server/store
import ./tally { Author, Birds, Observer, Report, Subject, Tally, TallyKey }

pub type State {
  pub readonly tallies: store.Table<TallyKey, Tally> = store.Table(),

  // These are kept for good, since a copy of a packet can turn up at any time.
  receipts: store.Table<EntryId, Receipt> = store.Table(),
}

pub State is store.Tables

pub const database = saved_state.Database<State>.new()

pub fn State.new() -> State { State {} }

pub State is saved_state.Stored {
  // This runs after every change, and nothing is saved if a rule is broken.
  fn rules(before: State, after: State, edit tx: saved_state.Tx) {
    tallies_advance = after.tallies.all_changes(
      before.tallies,
      (_, was, now) => now is some(tally) and tally.includes(was else Tally {}),
    )
    kept_tallies = tx.keeps_rule("a tally never loses a sighting or a correction", tallies_advance)
    proved require kept_tallies

    receipts_stay = after.receipts.all_old_rows(before.receipts, _ => false)
    kept_receipts = tx.keeps_rule("a receipt is never changed or removed", receipts_stay)
    proved require kept_receipts
  }
}

// A tally that nobody has reported is at zero.
pub fn State.tally(self, key: TallyKey) -> Tally { @tallies.get(key) else Tally {} }

// Whether this state has every sighting and correction that the other has.
pub spec fn State.includes(self, other: State) -> Bool {
  every key: TallyKey {
    if other.tallies.row(key) is some(theirs) {
      @tallies.row(key) is some(ours) and ours.includes(theirs)
    }
  }
}

// How much all of the counts together have risen.
spec fn State.birds_gained_since(self, earlier: State) -> Int? {
  @tallies.sum_change(earlier.tallies, tally => tally.count())
}

// ## An observer's entries

pub type EntryId = Int

// A sighting adds its birds to the observer's count, and a correction lowers the count to them.
pub type EntryKind = sighting | correction
pub data Entry { kind: EntryKind, subject: Subject, birds: Birds }

pub type Outcome =
  | counted(Int)         // with the observer's own count for that day and species, after the entry
  | count_is_lower(Int)  // than the correction, which would have raised it
  | too_many
  | id_in_use  // by a different entry

data Receipt { entry: Entry, outcome: Outcome }

// Applies an entry the first time that its id is seen, and gives every repeat the same answer. That
// includes a refusal, or a late copy of a refused correction could wipe out newer sightings.
pub fn State.enter(edit self, author: Author, id: EntryId, entry: Entry) -> Outcome {
  // **Repeats.** An id is remembered, and an entry whose id is remembered changes nothing.
  claim @receipts.row(id) is not none
  claim if (old @receipts).row(id) is not none { identical(self, old self) }

  // **Amounts.** A new sighting adds just its birds, and a new correction removes just the excess.
  spec is_new = (old @receipts).row(id) is none
  spec seen = (old self).tally((entry.subject, author.observer, author.run)).seen

  claim if is_new and entry.kind is :sighting and seen + entry.birds <= 1_000_000_000 {
    result is :counted(_) and @birds_gained_since(old self) == entry.birds
  }

  claim if is_new and entry.kind is :correction {
    @birds_gained_since(old self)
      == min(entry.birds - (old self).own_count(author.observer, entry.subject), 0)
  }

  // **Ownership.** An entry changes only its own observer's count, for its own day and species.
  claim every key: TallyKey {
    if key.0 != entry.subject or key.1 != author.observer {
      @tallies.row(key) == (old @tallies).row(key)
    }
  }

  claim @includes(old self)

  if @receipts.get(id) is some(receipt) {
    return if receipt.entry == entry { receipt.outcome } else { :id_in_use }
  }

  outcome = match entry.kind {
    :sighting => @add_sighting(author, entry.subject, entry.birds)
    :correction => @correct(author.observer, entry.subject, entry.birds)
  }

  @receipts.insert(id, Receipt { entry, outcome })
  outcome
}

fn State.add_sighting(edit self, author: Author, subject: Subject, birds: Birds) -> Outcome {
  claim @birds_gained_since(old self) == if result is :counted(_) { birds } else { 0 }

  key: TallyKey = (subject, author.observer, author.run)
  @tallies.put(key, @tally(key).plus(birds) else return :too_many)
  :counted(@own_count(author.observer, subject))
}

// The observer's birds may be spread over the tallies of several runs.
fn State.correct(edit self, observer: Observer, subject: Subject, birds: Birds) -> Outcome {
  spec count_before = (old self).own_count(observer, subject)

  claim (result is :counted(_)) == (birds <= count_before)
  claim @birds_gained_since(old self) == min(birds - count_before, 0)
  claim every key: TallyKey {
    if key.0 != subject or key.1 != observer { @tallies.row(key) == (old @tallies).row(key) }
  }

  claim @includes(old self)

  count = @own_count(observer, subject)
  if birds > count { return :count_is_lower(count) }

  own = @own_tallies(observer, subject)
  var excess = count - birds
  for done, (key, tally) in own {
    invariant 0 <= excess <= own[done..].sum(row => row.1.count())
    invariant @birds_gained_since(old self) == birds - count + excess
    invariant every i in done..own.size { @tallies.row(own[i].0) == own[i].1 }

    withdrawn = min(excess, tally.count())
    if withdrawn > 0 { @tallies.put(key, tally.minus(withdrawn)) }
    excess -= withdrawn
  }

  :counted(birds)
}

fn State.own_tallies(self, observer: Observer, subject: Subject) -> List<(TallyKey, Tally)> {
  claim every row in result { row.0.0 == subject and row.0.1 == observer }

  @tallies.all().under((subject, observer)).to_list()
}

fn State.own_count(self, observer: Observer, subject: Subject) -> Int {
  @own_tallies(observer, subject).sum(row => row.1.count())
}

// ## Reports from other peers

pub fn State.knows(self, report: Report) -> Bool {
  @tallies.get(report.key) is some(tally) and tally.includes(report.tally)
}

pub fn State.merge(edit self, reports: [Report]) {
  // **Merging.** Every report is taken in, and nothing that was known is lost.
  claim every report in reports { @knows(report) }
  claim @includes(old self)

  // Every number is the one that was there, or one that was reported for that very tally.
  claim every key: TallyKey {
    @tally(key).seen == (old self).tally(key).seen
      or any report in reports { report.key == key and report.tally.seen == @tally(key).seen }
  }

  claim every key: TallyKey {
    @tally(key).withdrawn == (old self).tally(key).withdrawn or any report in reports {
      report.key == key and report.tally.withdrawn == @tally(key).withdrawn
    }
  }

  // Old news changes nothing.
  claim if reports.all(report => (old self).knows(report)) { identical(self, old self) }

  for report in reports {
    if not @knows(report) {
      @tallies.put(report.key, @tally(report.key).merged(report.tally))
    }
  }
}

// ## Saving
// Each of these returns once its change is on disk, and only then can a read see it.

pub fn save_entry(author: Author, id: EntryId, entry: Entry) -> Outcome {
  database.change(rules.no_caller(), (state, _) => state.enter(author, id, entry))
}

pub fn save_reports(reports: [Report]) {
  database.change(rules.no_caller(), (state, _) => state.merge(reports))
}
