// These tests run the real main on two devices with a radio link, which is down at first.
import server/scenarios { host, wait }
import ./backlog { ann_by_radio, bo_by_radio, both_show_backlog, enter_backlog, with_radio }
import ./channel { Air, Channel, Conditions }
import ./ridge { enter, is_true_within, start_peer, status_at, totals_at }
import ./samples { long_species, raptors }

with scenarios, Air = Channel.new()

test "a backlog crosses a link of 1,200 bits a second" {
  with_radio(() => {
    enter_backlog()
    Air.set(channel.slow)
    expect is_true_within(5m, both_show_backlog)
  })
}

test "a backlog crosses a slow link that holds only four packets" {
  with_radio(() => {
    enter_backlog()
    Air.set(Conditions { ..channel.slow, max_packets: 4 })
    expect is_true_within(10m, both_show_backlog)
  })
}

test "a backlog and then a correction cross a slow, lossy link on which both peers ask" {
  with_radio(bo_names: [ann_by_radio], () => {
    enter_backlog()
    Air.set(Conditions { ..channel.slow, percent_lost: 20 })
    expect is_true_within(20m, both_show_backlog)

    enter("ann", "correct 2026-09-15 osprey 1")
    expect is_true_within(10m, () => ["ann", "bo"].all(name => {
      lines = totals_at(name)
      lines.has("2026-09-15 osprey 4") and lines.has("total 448")
    }))
  })
}

test "news crosses a link with a long delay" {
  (delay, limit) = each((7s, 3m), (30s, 10m))
  with_radio(() => {
    enter("ann", "add 2026-09-15 osprey 3")
    Air.set(Conditions { delay })
    expect is_true_within(limit, () => totals_at("bo") == ["2026-09-15 osprey 3", "total 3"])
  })
}

test "a backlog crosses a link on which small packets overtake large ones" {
  (delay, limit) = each((3s, 2m), (30s, 15m))
  with_radio(() => {
    enter_backlog()
    Air.set(Conditions { delay, express_size: 200 })
    expect is_true_within(limit, both_show_backlog)
  })
}

test "a slow neighbor doesn't hold up a fast one" {
  with_radio(ann_names: [bo_by_radio, "cy:7400"], () => {
    enter_backlog()
    start_peer("cy")
    Air.set(channel.slow)
    wait(1m)
    enter("ann", "add 2026-09-20 merlin 1")
    expect is_true_within(10s, () => totals_at("cy").has("2026-09-20 merlin 1"))
    expect is_true_within(
      10m - 70s,
      () => ["ann", "bo", "cy"].all(name => totals_at(name).has("total 451")),
    )
  })
}

test "a fast link that was down for an hour is quick when it comes back" {
  with_radio(() => {
    enter_backlog()
    for _ in 0..6 { wait(10m) }  // One long wait would skip most of the peers' turns.

    Air.set(Conditions {})
    expect is_true_within(30s, both_show_backlog)
  })
}

test "a fast link that loses packets is quick" {
  with_radio(() => {
    enter_backlog()
    Air.set(Conditions { delay: 50ms, jitter: 150ms, percent_lost: 30 })
    expect is_true_within(2m, both_show_backlog)
  })
}

test "a day of 100 species is closed only once they've all crossed, and then closes as fast as one entry" {
  (ann_names, bo_names) = each<(List<Text>, List<Text>)>(
    ([bo_by_radio], []),
    ([], [ann_by_radio]),
    ([bo_by_radio], [ann_by_radio]),
  )
  closed: List<Text> = ["2026-09-15 ann 100 closed", "1 of 1 closed"]
  with_radio(ann_names, bo_names, () => {
    for n in 0..100 {
      enter("ann", "add 2026-09-15 \"{raptors[n % raptors.size]} {n}\" 1")
    }

    enter("ann", "close 2026-09-15")
    wait(10s * each(0..3))
    Air.set(channel.slow)
    deadline = scenarios.now() + 3m.ms()
    loop {
      lines = status_at("bo")
      if lines == closed { break }
      expect lines.last()?.starts_with("0 of ") == true and scenarios.now() < deadline
      wait(1s)
    }

    enter("ann", "add 2026-09-15 merlin 1")
    expect is_true_within(1m, () => status_at("bo").has("2026-09-15 ann 101 open"))
    enter("ann", "close 2026-09-15")
    expect is_true_within(1m, () => status_at("bo").has("2026-09-15 ann 101 closed"))
  })
}

// ## Any link

type Percent = Int where 0 <= it <= 30
type OneWaySeconds = Int where 0 <= it <= 30
type Rate = Int where 1200 <= it <= 20_000
type Room = Int where 2 <= it <= 16

// The rate and the delay may both be at their worst.
data AnyLink {
  bits_per_second: Rate?,
  max_packets: Room?,
  one_way: OneWaySeconds,
  percent_of_delay_that_varies: Percent,
  percent_lost: Percent,
  percent_repeated: Percent,
}

fn AnyLink.conditions(self) -> Conditions {
  jitter = 1s * @one_way * @percent_of_delay_that_varies / 100
  Conditions {
    bits_per_second: @bits_per_second,
    max_packets: @max_packets,
    delay: 1s * @one_way - jitter,
    jitter,
    percent_lost: @percent_lost,
    percent_repeated: @percent_repeated,
  }
}

// Each observer enters several full packets of news, and then the peers have an hour to agree.
fn swap_news(day: Int, conditions: Conditions) {
  Air.set(conditions)
  var expected = List<Text>()
  for n in 10..50 {
    line = "2026-09-{day} {long_species(n)} {n}"
    enter(if n % 2 == 0 { "ann" } else { "bo" }, "add {line}")
    expected.push(line)
  }

  expect is_true_within(1h, () => ["ann", "bo"].all(name => {
    totals_at(name).filter(line => line.starts_with("2026-09-{day}")) == expected
  }))

  // A full packet takes 8 seconds at the lowest rate, so this is a queue of just a few.
  expect Air.longest_queue() < 1m
}

test "on any link, even one that changes, the peers agree and never jam it" (
  first: AnyLink,
  second: AnyLink,
  do_both_ask: Bool,
) {
  set_time_limit(120s)
  with_radio(bo_names: if do_both_ask { [ann_by_radio] } else { [] }, () => {
    swap_news(15, first.conditions())
    swap_news(16, second.conditions())
  })
}

// From just over a probe's size to just under a full packet's.
type PacketSize = Int where 64 <= it <= 1000

test "on any link, the peers agree whichever sizes of packet overtake the rest" (
  link: AnyLink,
  express_size: PacketSize,
  do_both_ask: Bool,
) {
  set_time_limit(120s)
  with_radio(bo_names: if do_both_ask { [ann_by_radio] } else { [] }, () => {
    swap_news(15, Conditions { ..link.conditions(), express_size })
  })
}

test "the peers agree when a fast link turns into the worst that's allowed" {
  worst = Conditions {
    ..channel.slow,
    max_packets: each<Int?>(none, 4),
    delay: 20s,
    jitter: 10s,
    percent_lost: each(0, 30),
    percent_repeated: 30,
  }

  with_radio(bo_names: [ann_by_radio], () => {
    swap_news(15, Conditions {})
    swap_news(16, worst)
  })
}

test "whatever a link was like before a long silence, it's quick if it comes back fast" (
  before: AnyLink,
  seconds_up: u8,
  more_seconds_down: u8,
) {
  set_time_limit(120s)
  with_radio(() => {
    enter_backlog()
    Air.set(before.conditions())
    wait(1s * seconds_up)
    Air.set(channel.down)
    wait(5m + 1s * more_seconds_down)
    Air.set(Conditions {})
    expect is_true_within(30s, both_show_backlog)
  })
}

test "a neighbor's slow disk isn't taken for lost packets" {
  with_radio(() => {
    since = scenarios.checkpoint()
    Air.set(Conditions {})
    wait(10s)
    host("bo").set_disk_fault(:slow(8s))
    enter("ann", "add 2026-09-15 osprey 3")
    wait(1m)
    expect totals_at("bo") == ["2026-09-15 osprey 3", "total 3"]
    expect not since.was_logged("didn't answer")
  })
}

test "a peer whose disk is full still passes on its entries, whichever of the two asks" {
  (full, other) = each(("ann", "bo"), ("bo", "ann"))
  with_radio(() => {
    enter_backlog()
    host(full).set_disk_fault(:full)
    since = scenarios.checkpoint()
    Air.set(Conditions {})
    wait(1m)
    expect totals_at(other).has("total 450") and totals_at(full).has("total 225")
    expect not since.was_logged("in step")

    host(full).set_disk_fault(:ok)
    expect is_true_within(10s, both_show_backlog)
  })
}

test "the log says when a neighbor has gone silent, and when it's back" {
  with_radio(() => {
    since = scenarios.checkpoint()
    expect is_true_within(200s, () => since.was_logged("the peer didn't answer"))
    Air.set(Conditions {})
    expect is_true_within(10s, () => since.was_logged("in step"))
  })
}
