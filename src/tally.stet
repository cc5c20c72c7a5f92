// What's counted, and by whom.
must not panic

import bytes { Bytes }
import time

pub const max_birds = 1_000_000_000

// Names are limited so that several reports fit in one packet.
pub const max_species_size = 64
pub const max_observer_size = 32

pub type Birds = Int where 0 <= it <= max_birds
pub type Species = Text where 1 <= it.size <= max_species_size
pub type Observer = Text where 1 <= it.size <= max_observer_size

// A run lasts from one start of a peer to the next, and has a random id. Its sightings go in
// tallies that begin at zero, so no report from before a restart can outrank them. That holds even
// if the device's disk was wiped or restored from a backup, as it wouldn't for a saved counter.
pub type Run = Int

// Who is making entries on this device.
pub data Author { observer: Observer, run: Run }

// What one total is about.
pub data Subject is Ordered { day: time.Date, species: Species }

pub Subject is Bytes

// The order of the parts keeps the tallies that add up to one total next to each other.
pub type TallyKey = (Subject, Observer, Run)

pub data Tally { seen: Birds = 0 }

pub fn Tally.count(self) -> Birds { @seen }
