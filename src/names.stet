// Which names are the same. A tally keeps the spelling that it was saved with, since older peers
// know it by that, and would count a renamed one twice. So names are made plain as they're read.
import unicode
import ./tally { Observer, Subject }

// Names that differ only in case, spacing or what can't be seen have to land in the same total.
pub fn plain_name(name: Str) -> Text {
  if is_plain_ascii(name) { return name }

  // Older builds saved this key. Starting from it gives the same name for what they saved as for
  // what was typed.
  var key = unicode.name_key(name)
  if key.chars.any(is_invisible) {
    var visible = ""
    for char in key.chars {
      if not is_invisible(char) { visible.push_char(char) }
    }

    key = unicode.name_key(visible)  // An accent may now be next to its letter.
  }

  if key.chars.any(char => char == dotless_i or char == dot_above) { key = with_plain_i(key) }
  unicode.words(key).join(" ")
}

const dotless_i: Char = 'ı'
const dot_above: Char = '\u{307}'

// Turkish pairs I with ı and İ with i, and a name doesn't say which language it's in. So all four
// are one letter. A key has İ as an i and a dot, and the i's other accents may come between those.
fn with_plain_i(key: Str) -> Text {
  var plain = "", is_on_i = false
  for char in unicode.nfd(key).chars {
    if unicode.category(char) is not :nonspacing_mark { is_on_i = char == 'i' or char == dotless_i }
    if char == dot_above and is_on_i { continue }
    plain.push_char(if char == dotless_i { 'i' } else { char })
  }

  unicode.nfc(plain)
}

fn is_invisible(char: Char) -> Bool {
  unicode.is_default_ignorable(char) or (unicode.category(char) is :control and not char.is_space())
}

// Nearly every saved name is, and this is much quicker than Unicode's tables.
fn is_plain_ascii(name: Str) -> Bool {
  var previous: u8 = ' '
  for byte in name.bytes {
    if byte is not ' '..='~' or byte is 'A'..='Z' { return false }
    if byte == ' ' and previous == ' ' { return false }
    previous = byte
  }

  previous != ' '
}

// ## Saved names
// A saved name can't be refused, and its birds have to be under a name that can be typed.

const nameless = "?"

pub fn plain_subject(saved: Subject) -> Subject {
  claim result == subject_meant(saved)

  Subject {
    day: saved.day,
    species: plain_within(saved.species, tally.max_species_size) else nameless,
  }
}

pub fn plain_observer(saved: Observer) -> Observer {
  claim result == observer_meant(saved)

  plain_within(saved, tally.max_observer_size) else nameless
}

// Returns none if nothing is left. A name may also have grown, since a letter's accents can come
// apart when they're reordered.
fn plain_within(saved: Str, max_size: Size) -> Text? {
  claim if result is some(name) { 1 <= name.size <= max_size }

  var name = plain_name(saved)
  if name.size > max_size { name = name.first_bytes(max_size).trim_end() }
  if name.is_empty() { none } else { name }
}

// Claims use these two, since a sum in a claim can't call code that might run out of memory.
pub spec fn subject_meant(saved: Subject) -> Subject {
  opaque

  claim result.day == saved.day

  Subject {
    day: saved.day,
    species: plain_within(saved.species, tally.max_species_size) else nameless,
  }
}

pub spec fn observer_meant(saved: Observer) -> Observer {
  opaque

  plain_within(saved, tally.max_observer_size) else nameless
}
