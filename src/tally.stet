// What's counted, and by whom.
must not panic

import bytes { Bytes }
import time

pub const max_birds = 1_000_000_000

// Names are limited so that several reports fit in one packet.
pub const max_species_size = 64
pub const max_observer_size = 32

pub type Birds = Int where 0 <= it <= max_birds
pub type Species = Text where 1 <= it.size <= max_species_size
pub type Observer = Text where 1 <= it.size <= max_observer_size

// A run lasts from one start of a peer to the next, and has a random id. Its sightings go in
// tallies that begin at zero, so no report from before a restart can outrank them. That holds even
// if the device's disk was wiped or restored from a backup, as it wouldn't for a saved counter.
pub type Run = Int

// Who is making entries on this device.
pub data Author { observer: Observer, run: Run }

// What one total is about.
pub data Subject is Ordered { day: time.DayNumber, species: Species }

pub Subject is Bytes

// No species sorts before this one.
pub fn first_subject_on(day: time.DayNumber) -> Subject {
  claim every subject: Subject { (result <= subject) == (day <= subject.day) }

  Subject { day, species: "\0" }
}

// A checksum of the tallies that a closing covers (see state/closings.stet).
pub type Digest = Int

// A closing is saved as a tally too, and its key has a Digest where any other has a Run.
pub type RunOrDigest = Int

// The order of the parts keeps the tallies that add up to one total next to each other. It has to
// stay a tuple, since a record would have other bytes on disk, in packets and in digests.
pub type TallyKey = (Subject, Observer, RunOrDigest)

// These give a key's names as they were saved, which needn't be plain.
pub fn subject_of(key: TallyKey) -> read Subject { key.0 }
pub fn observer_of(key: TallyKey) -> read Observer { key.1 }
pub fn day_of(key: TallyKey) -> time.DayNumber { key.0.day }
pub fn run_or_digest_of(key: TallyKey) -> RunOrDigest { key.2 }

// A correction adds to `withdrawn`, so neither number ever falls. That's how a newer report is told
// from an older one, with no clock.
pub data Tally { seen: Birds = 0, withdrawn: Birds = 0 } where withdrawn <= seen

pub type Row = (TallyKey, Tally)

pub fn key_of(row: Row) -> read TallyKey { row.0 }
pub fn tally_of(row: Row) -> Tally { row.1 }
pub fn by_key(first: Row, second: Row) -> Bool { key_of(first) < key_of(second) }

pub fn Tally.count(self) -> Birds { @seen - @withdrawn }

// Whether this tally has every sighting and correction that the other has.
pub fn Tally.includes(self, other: Tally) -> Bool {
  @seen >= other.seen and @withdrawn >= other.withdrawn
}

// Returns none if the tally can't hold that many more.
pub fn Tally.plus(self, birds: Birds) -> Tally? {
  claim (result is none) == (@seen + birds > max_birds)
  claim if result is some(next) { next.count() == @count() + birds and next.includes(self) }

  Tally { seen: try Birds.of(@seen + birds), withdrawn: @withdrawn }
}

pub fn Tally.minus(self, birds: Birds) -> Tally {
  require birds <= @count()
  claim result.count() == @count() - birds and result.includes(self)

  Tally { seen: @seen, withdrawn: @withdrawn + birds }
}

// ## Reports from other peers

pub data Report { key: TallyKey, tally: Tally }

pub Tally is Bytes
pub Report is Bytes

pub fn Tally.merged(self, other: Tally) -> Tally {
  // Nothing is lost, and nothing is made up.
  claim result.includes(self) and result.includes(other)
  claim result.seen == @seen or result.seen == other.seen
  claim result.withdrawn == @withdrawn or result.withdrawn == other.withdrawn

  Tally { seen: max(@seen, other.seen), withdrawn: max(@withdrawn, other.withdrawn) }
}

// The order in which reports arrive doesn't matter, nor the route, nor how often they're repeated.
pub proof fn delivery_does_not_matter(a: Tally, b: Tally, c: Tally) {
  claim a.merged(b) == b.merged(a)
  claim a.merged(b).merged(c) == a.merged(b.merged(c))
  claim a.merged(b).merged(b) == a.merged(b)
}

// A report from any time before a correction leaves the corrected count, whichever arrives first.
pub proof fn corrections_stand(earlier: Tally, current: Tally, birds: Birds) {
  require current.includes(earlier) and birds <= current.count()
  claim current.minus(birds).merged(earlier).count() == current.count() - birds
  claim earlier.merged(current.minus(birds)).count() == current.count() - birds
}
