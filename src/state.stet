// What a peer saves, and the only ways in which that changes.
import server/saved_state
import server/store
import ./tally { Author, Birds, Observer, Subject, Tally, TallyKey }

pub type State {
  pub readonly tallies: store.Table<TallyKey, Tally> = store.Table(),

  // These are kept for good, since a copy of a packet can turn up at any time.
  receipts: store.Table<EntryId, Receipt> = store.Table(),
}

pub State is store.Tables

pub const database = saved_state.Database<State>.new()

pub fn State.new() -> State { State {} }

pub State is saved_state.Stored {
  // This runs after every change, and nothing is saved if a rule is broken.
  fn rules(before: State, after: State, edit tx: saved_state.Tx) {
    receipts_stay = after.receipts.all_old_rows(before.receipts, _ => false)
    kept_receipts = tx.keeps_rule("a receipt is never changed or removed", receipts_stay)
    proved require kept_receipts
  }
}

// A tally that nobody has reported is at zero.
pub fn State.tally(self, key: TallyKey) -> Tally { @tallies.get(key) else Tally {} }

// ## An observer's entries

pub type EntryId = Int
pub data Entry { subject: Subject, birds: Birds }

pub type Outcome =
  | counted(Int)  // with the observer's own count for that day and species, after the entry
  | too_many
  | id_in_use  // by a different entry

data Receipt { entry: Entry, outcome: Outcome }

// Applies an entry the first time that its id is seen, and gives every repeat the same answer.
pub fn State.enter(edit self, author: Author, id: EntryId, entry: Entry) -> Outcome {
  // **Repeats.** An id is remembered, and an entry whose id is remembered changes nothing.
  claim @receipts.row(id) is not none
  claim if (old @receipts).row(id) is not none { identical(self, old self) }

  if @receipts.get(id) is some(receipt) {
    return if receipt.entry == entry { receipt.outcome } else { :id_in_use }
  }

  outcome = @add_sighting(author, entry.subject, entry.birds)
  @receipts.insert(id, Receipt { entry, outcome })
  outcome
}

fn State.add_sighting(edit self, author: Author, subject: Subject, birds: Birds) -> Outcome {
  key: TallyKey = (subject, author.observer, author.run)
  seen = Birds.of(@tally(key).seen + birds) else return :too_many
  @tallies.put(key, Tally { seen })
  :counted(@own_count(author.observer, subject))
}

fn State.own_count(self, observer: Observer, subject: Subject) -> Int {
  @tallies.all().under((subject, observer)).values().sum(tally => tally.count())
}
