// What a peer saves, and the only ways in which that changes.
import server/saved_state
import server/store
import ./tally { Author, Birds, Observer, Subject, Tally, TallyKey }

pub type State { pub readonly tallies: store.Table<TallyKey, Tally> = store.Table() }

pub State is store.Tables

pub const database = saved_state.Database<State>.new()

pub fn State.new() -> State { State {} }

pub State is saved_state.Stored {
  fn rules(_before: State, _after: State, edit _tx: saved_state.Tx) {}
}

// A tally that nobody has reported is at zero.
pub fn State.tally(self, key: TallyKey) -> Tally { @tallies.get(key) else Tally {} }

// ## An observer's entries

pub data Entry { subject: Subject, birds: Birds }

pub type Outcome =
  | counted(Int)  // with the observer's own count for that day and species, after the entry
  | too_many

pub fn State.enter(edit self, author: Author, entry: Entry) -> Outcome {
  Entry { subject, birds } = entry
  key: TallyKey = (subject, author.observer, author.run)
  seen = Birds.of(@tally(key).seen + birds) else return :too_many
  @tallies.put(key, Tally { seen })
  :counted(@own_count(author.observer, subject))
}

fn State.own_count(self, observer: Observer, subject: Subject) -> Int {
  @tallies.all().under((subject, observer)).values().sum(tally => tally.count())
}
