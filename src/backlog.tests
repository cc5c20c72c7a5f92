// A scene in which Ann and Bo have a backlog to swap over the radio channel.
import server/scenarios { host, wait }
import ./channel
import ./main
import ./ridge { enter, start_peer, totals_at }
import ./samples { raptors }

pub const ann_by_radio = "air:7500"
pub const bo_by_radio = "air:7501"

// Port 7502 leads to Cy, and each later one to Di. Most tests start neither of them.
const devices: List<Host> = List.filled_by(32, n => match n {
  0 => "ann"
  1 => "bo"
  2 => "cy"
  else => "di"
})

pub fn with_radio(ann_names: [Text] = [bo_by_radio], bo_names: [Text] = [], scene: fn()) {
  scenarios.run(main.main, autostart: false, other_programs: _ => channel.run(devices), () => {
    host("air").start_service("", program: "radio")
    start_peer("ann", ann_names)
    start_peer("bo", bo_names)
    wait(1s)
    scene()
  })
}

// Ann and Bo each enter 75 tallies, of 225 birds.
pub fn enter_backlog() {
  for name in ["ann", "bo"] {
    for day in 15..=19 {
      for hawk in raptors { enter(name, "add 2026-09-{day} \"{hawk}\" 3") }
    }
  }
}

pub fn both_show_backlog() -> Bool {
  var expected = List<Text>()
  names = raptors.map(hawk => hawk.lower_ascii()).sorted()
  for day in 15..=19 { expected.append(names.map(hawk => "2026-09-{day} {hawk} 6")) }

  expected.append(names.map(hawk => "all days {hawk} 30"))
  expected.push("total 450")
  totals_at("ann") == expected and totals_at("bo") == expected
}
