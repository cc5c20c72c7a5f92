expect plain_name("  Cooper's   HAWK ") == "cooper's hawk"
expect plain_name("E\u{301}pervier") == plain_name("épervier")

const keys: [Str] = [" ", "a", "z", "A", "Z", "-", "~", "\t", "\n"]

type Keystroke = Int where 0 <= it < keys.size

test "an ASCII name is its words in lower case" (typed: List<Keystroke>) {
  name = typed.map(at => keys[at]).join("")
  expect plain_name(name) == name.lower_ascii().words().list().join(" ")
}
