// Values that several modules' tests use.
import time
import ./tally { Subject }

pub const first_day = time.Date { year: 2026, month: 9, day: 15 }.day_number()
pub const ospreys = Subject { day: first_day, species: "osprey" }
