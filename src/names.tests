expect plain_name("  Cooper's   HAWK ") == "cooper's hawk"
expect plain_name("E\u{301}pervier") == plain_name("épervier")

const keys: [Str] = [" ", "a", "z", "A", "Z", "-", "~", "\t", "\n"]

type Keystroke = Int where 0 <= it < keys.size

test "an ASCII name is its words in lower case" (typed: List<Keystroke>) {
  name = typed.map(at => keys[at]).join("")
  expect plain_name(name) == name.lower_ascii().words().list().join(" ")
}

// Unicode's Default_Ignorable_Code_Point, and then its controls that aren't White_Space.
fn is_dropped(code: Int) -> Bool {
  code is 0xad | 0x34f | 0x61c | 0x115f..=0x1160 | 0x17b4..=0x17b5 | 0x180b..=0x180f
    or code is 0x200b..=0x200f | 0x202a..=0x202e | 0x2060..=0x206f | 0x3164 | 0xfe00..=0xfe0f
    or code is 0xfeff | 0xffa0 | 0xfff0..=0xfff8 | 0x1bca0..=0x1bca3 | 0x1d173..=0x1d17a
    or code is 0xe0000..=0xe0fff
    or code is 0..=8 | 0xe..=0x1f | 0x7f..=0x84 | 0x86..=0x9f
}

test "every character is dropped, or is a space, or shows and can be typed as it's shown" {
  set_time_limit(120s)
  for code in 0..=0x10ffff {
    char = Char.of(u32(code)) else continue
    name = plain_name("e{char}\u{301}")
    expect (name == "é") == is_dropped(code)
    expect (name == "e \u{301}") == char.is_space()
    expect plain_name(name) == name

    // Stet also counts these private-use characters as unsafe, but they aren't controls.
    expect name.chars.any(each => each.is_unsafe_to_print()) == (code is 0x10fe80..=0x10feff)
  }
}
