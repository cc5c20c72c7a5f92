// Values that several modules' tests use.
import time
import ./state { State }
import ./tally { Report, Subject }

pub const first_day = time.Date { year: 2026, month: 9, day: 15 }.day_number()
pub const ospreys = Subject { day: first_day, species: "osprey" }

pub const raptors: [Str] = [
  "Osprey",
  "Bald Eagle",
  "Northern Harrier",
  "Sharp-shinned Hawk",
  "Cooper's Hawk",
  "Red-shouldered Hawk",
  "Broad-winged Hawk",
  "Red-tailed Hawk",
  "Golden Eagle",
  "American Kestrel",
  "Merlin",
  "Peregrine Falcon",
  "Turkey Vulture",
  "Black Vulture",
  "Northern Goshawk",
]

// A packet holds only about a dozen tallies with such names.
pub fn long_species(number: Int) -> Text { "{"very-".repeat(10)}rare-hawk-{number}" }

// What comes before a name, between its words and after it.
const spellings: [(Str, Str, Str)] = [
  ("", " ", ""),
  ("", "\u{a0}", ""),
  ("", " \u{2009}", ""),
  ("\u{3000}", "\u{3000}", " "),
  (" ", "\t", ""),
  ("", " ", "\u{200b}"),
  ("\u{feff}", " \u{ad} ", "\u{1}"),
]

pub const ways_to_write_i: [Str] = ["i", "ı", "i\u{307}", "I", "İ", "I\u{307}", "ı\u{307}"]

pub type Spelling = Int where 0 <= it < spellings.size

// Returns a way in which some build might have saved the name. The first is how it's shown.
pub fn spell(name: Str, spelling: Spelling) -> Text {
  (before, between, after) = spellings[spelling]
  "{before}{name.replace(" ", between).replace("i", ways_to_write_i[spelling % 3])}{after}"
}

pub const test_key = "sixteen-or-more-bytes"

pub fn reports_of(state: State) -> List<Report> {
  state.tallies.all().to_list().map(((key, tally)) => Report { key, tally })
}
