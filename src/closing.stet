// How an observer says that they've finished counting a day.
//
// A closing is a tally of no birds, under a species that nobody can enter. In place of a run, its
// key has a digest of the tallies that it covers. So it's saved and gossiped like any other tally,
// and an older peer passes it on, shows nothing of it, and still agrees with its neighbors.
import bytes
import time
import xxh
import ./tally { Report, Run, Subject, Tally, TallyKey }

// Every build has saved its entries' species in lower case.
const species = "CLOSED"

pub fn subject_on(day: time.DayNumber) -> Subject { Subject { day, species } }

pub fn is_closing(subject: Subject) -> Bool { subject.species == species }

// Each of these takes all of one observer's tallies for one day, in the order of their keys.

// Neither of a tally's numbers ever falls, so a change that's undone still changes the digest.
// Digests are saved, so every later build has to work them out the same way.
pub fn digest(rows: [(TallyKey, Tally)]) -> Run {
  // Adding no birds makes an empty tally, but changes no count. Closings are empty too.
  covered = rows.filter(row => row.1.seen > 0).map(row => Report { key: row.0, tally: row.1 })
  Int(xxh.xxh64(bytes.encode(covered)) / 2)
}

pub fn is_closed(rows: [(TallyKey, Tally)]) -> Bool {
  current = digest(rows)
  rows.any(row => is_closing(row.0.0) and row.0.2 == current)
}
