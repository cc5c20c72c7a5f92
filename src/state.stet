// What a peer saves, and the rules that every change has to keep. Only this module and its parts
// can change it.
import bytes { Bytes }
import time
import xxh
import server/rules
import server/saved_state
import server/store
import ./key_order
import ./names { observer_meant, plain_observer, plain_subject, subject_meant }
import ./tally {
  Author, Birds, by_key, day_of, Digest, key_of, Observer, observer_of, Report, Row,
  run_or_digest_of, Subject, subject_of, Tally, tally_of, TallyKey,
}

part state/lookups, state/entries, state/closings, state/merging, state/saving

pub type State {
  pub readonly tallies: store.Table<TallyKey, Tally, store.InMemory, TallyIndexes> = store.Table(),

  // These are kept for good, since a copy of a packet can turn up at any time.
  receipts: store.Table<EntryId, Receipt> = store.Table(),

  // The ids of the corrections that `confirm_or_abandon` has abandoned, whose late copies are
  // refused. No copy outlives the peer's socket, so nor need these.
  abandoned: store.Table<EntryId, Bool, store.Unsaved> = store.Table(),
}

pub State is store.Tables

// A tally whose species wasn't saved by its plain name is respelled, and is found by that name
// here. The rest are found by their keys, and indexing them too would treble a peer's memory.
pub data TallyIndexes { respelled: store.Index<Subject> }

pub TallyIndexes is store.Indexes<TallyKey, Tally> {
  fn add_keys(edit self, key: TallyKey, _tally: Tally) {
    subject = plain_subject(subject_of(key))
    if subject != subject_of(key) { @respelled.add(subject) }
  }
}

pub const database = saved_state.Database<State>.new()

pub fn State.new() -> State { State {} }

pub State is saved_state.Stored {
  // This runs after every change, and nothing is saved if a rule is broken.
  fn rules(before: State, after: State, edit tx: saved_state.Tx) {
    tallies_advance = after.tallies.all_changes(
      before.tallies,
      (_, was, now) => now is some(tally) and tally.includes(was else Tally {}),
    )
    kept_tallies = tx.keeps_rule("a tally never loses a sighting or a correction", tallies_advance)
    proved require kept_tallies

    receipts_stay = after.receipts.all_old_rows(before.receipts, _ => false)
    kept_receipts = tx.keeps_rule("a receipt is never changed or removed", receipts_stay)
    proved require kept_receipts
  }
}

// A tally that nobody has reported is at zero.
pub fn State.tally(self, key: TallyKey) -> Tally { @tallies.get(key) else Tally {} }

// Whether this state has every sighting and correction that the other has.
pub spec fn State.includes(self, other: State) -> Bool {
  every key: TallyKey {
    if other.tallies.row(key) is some(theirs) {
      @tallies.row(key) is some(ours) and ours.includes(theirs)
    }
  }
}
