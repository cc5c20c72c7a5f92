// Which names are the same. A tally keeps the spelling that it was saved with, since older peers
// know it by that, and would count a renamed one twice. So names are made plain as they're read.
import unicode
import ./tally { Observer, Species, Subject }

// Names that differ only in case or spacing have to land in the same total.
pub fn plain_name(name: Str) -> Text {
  if is_plain_ascii(name) { return name }
  unicode.words(unicode.name_key(name)).join(" ")
}

// Nearly every saved name is, and this is much quicker than Unicode's tables.
fn is_plain_ascii(name: Str) -> Bool {
  var previous: u8 = ' '
  for byte in name.bytes {
    if byte is not ' '..='~' or byte is 'A'..='Z' { return false }
    if byte == ' ' and previous == ' ' { return false }
    previous = byte
  }

  previous != ' '
}

pub fn plain_subject(saved: Subject) -> Subject {
  claim result.day == saved.day

  Subject { day: saved.day, species: Species.of(plain_name(saved.species)) else saved.species }
}

pub fn plain_observer(saved: Observer) -> Observer { Observer.of(plain_name(saved)) else saved }
