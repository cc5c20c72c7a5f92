// How an observer says that they've finished counting a day.
//
// A closing is a tally of no birds, under a species that nobody can enter. In place of a run, its
// key has a digest of the tallies that it covers. So it's saved and gossiped like any other tally,
// and an older peer passes it on, shows nothing of it, and still agrees with its neighbors.
import bytes
import time
import xxh
import ./tally { Report, Run, Subject, Tally, TallyKey }

// Every build has saved its entries' species in lower case.
const species = "CLOSED"

pub fn subject_on(day: time.DayNumber) -> Subject { Subject { day, species } }

pub fn is_closing(subject: Subject) -> Bool { subject.species == species }

// What a tally adds to a digest. Neither of its numbers ever falls, so a change that's undone still
// changes this. Digests are saved, so every later build has to work them out the same way.
fn hash(key: TallyKey, tally: Tally) -> u64 {
  claim result == hash_of(key, tally)

  // Adding no birds makes an empty tally, but changes no count. Closings are empty too.
  if tally.seen == 0 { 0 } else { xxh.xxh64(bytes.encode(Report { key, tally })) }
}

pub spec fn hash_of(key: TallyKey, tally: Tally) -> Int {
  opaque

  claim if tally.seen == 0 { result == 0 }

  prove bytes.written(Report { key, tally }).size <= 160

  if tally.seen == 0 { 0 } else { xxh.xxh64(bytes.written(Report { key, tally })) }
}

// Each of these takes all of one observer's tallies for one day.

pub fn digest(own: [(TallyKey, Tally)]) -> Run {
  claim result == own.sum(row => hash_of(row.0, row.1)).floor_mod(1 << 63)

  var sum: u64 = 0
  for (key, tally) in own { sum +%= hash(key, tally) }

  Int(sum % (1 << 63))
}

pub fn is_closed(own: [(TallyKey, Tally)]) -> Bool {
  current = digest(own)
  own.any(row => is_closing(row.0.0) and row.0.2 == current)
}
