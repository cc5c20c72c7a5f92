// Values that several modules' tests use.
import time
import ./tally { Subject }

pub const first_day = time.Date { year: 2026, month: 9, day: 15 }.day_number()
pub const ospreys = Subject { day: first_day, species: "osprey" }

pub const test_key = "sixteen-or-more-bytes"

// Starts Ann's peer. A scene waits for port 8090, so that's the local one.
pub const anns_settings: [Str] = [
  "RIDGE_KEY={test_key}",
  "serve",
  "--observer",
  "Ann",
  "--local",
  "8090",
  "--listen",
  "0.0.0.0:7400",
]
