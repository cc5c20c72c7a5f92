import server/scenarios { host }
import ./main
import ./ridge {
  confirmed, enter, hawks, only, serve_line, start_peer_as, status_at, totals_at, with_ann,
}
import ./samples

expect plain_name("  Cooper's   HAWK ") == "cooper's hawk"
expect plain_name("E\u{301}pervier") == plain_name("épervier")

const keys: [Str] = [" ", "a", "z", "A", "Z", "-", "~", "\t", "\n"]

type Keystroke = Int where 0 <= it < keys.size

test "an ASCII name is its words in lower case" (typed: List<Keystroke>) {
  name = typed.map(at => keys[at]).join("")
  expect plain_name(name) == name.lower_ascii().words().list().join(" ")
}

// Unicode's Default_Ignorable_Code_Point, and then its controls that aren't White_Space.
fn is_dropped(code: Int) -> Bool {
  code is 0xad | 0x34f | 0x61c | 0x115f..=0x1160 | 0x17b4..=0x17b5 | 0x180b..=0x180f
    or code is 0x200b..=0x200f | 0x202a..=0x202e | 0x2060..=0x206f | 0x3164 | 0xfe00..=0xfe0f
    or code is 0xfeff | 0xffa0 | 0xfff0..=0xfff8 | 0x1bca0..=0x1bca3 | 0x1d173..=0x1d17a
    or code is 0xe0000..=0xe0fff
    or code is 0..=8 | 0xe..=0x1f | 0x7f..=0x84 | 0x86..=0x9f
}

test "every character is dropped, or is a space, or shows and can be typed as it's shown" {
  set_time_limit(120s)
  for code in 0..=0x10ffff {
    char = Char.of(u32(code)) else continue
    name = plain_name("e{char}\u{301}")
    expect (name == "é") == is_dropped(code)
    expect (name == "e \u{301}") == char.is_space()
    expect plain_name(name) == name

    // Stet also counts these private-use characters as unsafe, but they aren't controls.
    expect name.chars.any(each => each.is_unsafe_to_print()) == (code is 0x10fe80..=0x10feff)
  }
}

test "every character is the same name in upper, lower and title case" {
  set_time_limit(120s)
  for code in 0..=0x1ffff {  // No later character has a case.
    char = Char.of(u32(code)) else continue
    name = plain_name("{char}")
    expect plain_name(unicode.upper("{char}")) == name
    expect plain_name(unicode.lower("{char}")) == name
    expect plain_name("{unicode.lower_char(char)}") == name
    expect plain_name("{unicode.title_char(char)}") == name
  }
}

// Accents above and below, what can't be seen, and other letters that take a dot.
const neighbors: [Str] = [
  "\u{301}",
  "\u{307}",
  "\u{323}",
  "\u{328}",
  "\u{200b}",
  " ",
  "Z",
  "ş",
  "ﬁ",
]

type Neighbor = Int where 0 <= it < neighbors.size

test "each way to write an i gives the same name, whatever is around it" (
  before: List<Neighbor>,
  after: List<Neighbor>,
) {
  start = before.map(at => neighbors[at]).join("")
  end = after.map(at => neighbors[at]).join("")
  name = plain_name("{start}i{end}")
  expect plain_name(name) == name
  for letter in samples.ways_to_write_i { expect plain_name("{start}{letter}{end}") == name }
}

test "other dots and accents still count" {
  for name in ["żuraw", "iż", "i \u{307}", "í", "ï", "ị", "į", "şahin", "j\u{307}"] {
    expect plain_name(name) == name
  }
}

// ## Names as they're typed in commands

test "names are shown with their case folded, and another apostrophe makes another species"
    with scenarios {
  with_ann(() => {
    for sighting in ["Weißstorch 1", "WEISSSTORCH 2", `"Cooper's Hawk" 4`, `"Cooper’s Hawk" 8`] {
      enter("ann", "add 2026-09-15 {sighting}")
    }

    expect totals_at("ann") == [
      "2026-09-15 cooper's hawk 4",
      "2026-09-15 cooper’s hawk 8",
      "2026-09-15 weissstorch 3",
      "total 15",
    ]
  })
}

test "a name is the same whichever kind of space is in it" with scenarios {
  space = each("\u{a0}", "\u{2009}", "\u{202f}", "\u{3000}", " \u{a0}")
  with_ann(() => {
    expect hawks("add 2026-09-15 \"bald{space}eagle\" 50").exit_code == 0
    expect hawks("correct 2026-09-15 \"bald eagle\" 5").exit_code == 0
    expect hawks("totals").stdout == "2026-09-15  bald eagle  5\ntotal                   5\n"
  })
}

test "characters that can't be seen are no part of a name" with scenarios {
  with_ann(() => {
    expect hawks("add 2026-09-15 osprey 5") == confirmed("osprey", 5)
    for (pasted, count) in [
      ("osprey\u{200b}", 12),
      ("\u{feff}osprey", 19),
      ("os\u{ad}prey", 26),
      ("osprey\u{1}", 33),
    ] {
      expect hawks("add 2026-09-15 '{pasted}' 7") == confirmed("osprey", count)
    }

    expect hawks("totals").stdout == "2026-09-15  osprey  33\ntotal               33\n"
    expect hawks("add 2026-09-15 'a\u{1b}[2Jb' 1") == confirmed("a[2jb", 1)
    expect hawks("add 2026-09-15 'bald\teagle' 1") == confirmed("bald eagle", 1)
  })
}

test "a name's size is that of what can be seen" with scenarios {
  with_ann(() => {
    for blank in ["\u{200b}", "\u{1} \u{ad}"] {
      expect hawks("add 2026-09-15 '{blank}' 1").exit_code == 2
    }

    expect hawks("totals").stdout == "total    0\n"
    result = host("bo").run_command(serve_line("'\u{200b}'"))
    expect result.exit_code == 2 and result.stderr.contains("an observer's name")

    longest = "x".repeat(64)
    expect hawks("add 2026-09-15 '{longest}\u{200b}' 1").exit_code == 0
    expect hawks("add 2026-09-15 {longest} 1") == confirmed(longest, 2)
  })
}

test "Turkish names are the same in either case" with scenarios {
  scenarios.run(main.main, autostart: false, () => {
    start_peer_as("ipek", "İpek")
    for sighting in ["şahin 5", "ŞAHİN 2", "'kızıl şahin' 1", "'KIZIL ŞAHİN' 1"] {
      enter("ipek", "add 2026-09-15 {sighting}")
    }

    for options in ["", "--observer ipek", "--observer IPEK"] {
      expect totals_at("ipek", options)
        == ["2026-09-15 kizil şahin 2", "2026-09-15 şahin 7", "total 9"]
    }

    expect host("ipek").run_command("correct 2026-09-15 ŞAHİN 0") == confirmed("şahin", 0)
    expect totals_at("ipek") == only("kizil şahin", 2)
    enter("ipek", "close 2026-09-15")
    expect status_at("ipek", "--day 2026-09-15 --expect ipek")
      == ["2026-09-15 ipek 2 closed", "1 of 1 closed"]
  })
}
