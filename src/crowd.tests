// These tests run the real main on many devices, which share one radio channel.
import random
import time
import server/scenarios { heal_network, host, partition, wait }
import ./backlog { both_show_backlog, enter_backlog, with_radio }
import ./channel { Air, Channel, Conditions }
import ./main
import ./ridge {
  enter, Files, is_true_within, pass, start_peer, start_peer_as, stop_and_copy_files, status_at,
  totals_at,
}
import ./samples { raptors }
import ./tally

with scenarios, Air = Channel.new()

const names: [Str] = ["ann", "bo", "cy", "di", "ed", "flo", "gus", "hal"]
const devices: List<Host> = ["ann", "bo", "cy", "di", "ed", "flo", "gus", "hal"]

fn with_channel(conditions: Conditions, scene: fn()) {
  scenarios.run(main.main, autostart: false, other_programs: _ => channel.run(devices), () => {
    for name in names { _ = host(name) }

    host("air").start_service("", program: "radio")
    Air.set(conditions)
    scene()
  })
}

// Which of the others each device names.
type Naming = all | both_sides | ring | the_next | the_first

fn Naming.links(self, device: Size, other: Size, count: Size) -> Bool {
  match self {
    :all => other != device
    :both_sides => (other - device).abs() == 1
    :ring => (other - device).abs() == 1 or (other - device).abs() == count - 1
    :the_next => other == device + 1
    :the_first => other == 0 and device != 0
  }
}

const ordinary_name = 9
const longest_name = tally.max_observer_size

// An observer has their device's name, filled out to at least this size.
fn observer_at(device: Str, name_size: Size) -> Text { device.pad_end(name_size, 'x') }

// The defaults are the easiest: observers such as "ann", whose devices start at once and list their
// neighbors in one order. They then all call Ann first, and she passes everything on.
data Lineup { name_size: Size = 0, shuffle_seed: Int? = none, between_starts: Duration = 0s }

fn switch_on(device: Size, count: Size, naming: Naming = :all, lineup: Lineup = Lineup {}) {
  var others = List.filled_by(count, n => n).filter(n => naming.links(device, n, count))
  if lineup.shuffle_seed is some(seed) {
    var rng = random.new(seed * names.size + device)
    rng.shuffle(edit others)
  }

  if lineup.between_starts > 0s { wait(lineup.between_starts) }
  observer = observer_at(names[device], lineup.name_size)
  start_peer_as(names[device], observer, others.map(n => "air:{7500 + n}"))
}

fn switch_all_on(count: Size, off: Size = 0, naming: Naming = :all, lineup: Lineup = Lineup {}) {
  for device in 0..count - off { switch_on(device, count, naming, lineup) }
}

// Returns the files of a peer whose observer added `birds` of each species on each of these days.
fn saved_counts(observer: Str, first_day: Int, days: Int, birds: Int) -> Files {
  machine = "{observer}-alone"
  start_peer_as(machine, observer)
  for day in first_day..first_day + days {
    for hawk in raptors {
      enter(machine, "add {time.Date.from_day_number(day)} \"{hawk}\" {birds}")
    }
  }

  stop_and_copy_files(machine)
}

fn install(name: Str, files: Files) {
  for path, contents in files { host(name).write_file(path, contents) }
}

// Every device gets another observer's 1350 birds, spread over the days before 2026-09-15.
fn hand_out_season(days: Int = 30, name_size: Size = 0, to: [Str] = names) {
  zoe = observer_at("zoe", name_size)
  files = saved_counts(zoe, samples.first_day - days, days, birds: 90 / days)
  for name in to { install(name, files) }
}

// Each of the first `count` devices gets its own observer's counts, from 2026-09-15 on.
fn count_apart(count: Size, days: Int, birds: Int, name_size: Size = 0) {
  for name in names[..count] {
    install(name, saved_counts(observer_at(name, name_size), samples.first_day, days, birds))
  }
}

// Every device gets all eight observers' counts of 2026-09-15.
fn hand_out_everyones_day(name_size: Size) {
  var files = Files()
  for name in names {
    observer = observer_at(name, name_size)
    install("{observer}-alone", files)
    files = saved_counts(observer, samples.first_day, days: 1, birds: 1)
  }

  for name in names { install(name, files) }
}

// Returns when the other traffic ends. The channel goes by its own machine's clock.
fn hold_channel(time: Duration) {
  pass(host("air").run_function(() => Air.hold(Clock.monotonic(), time)))
}

// Whether each of the first `count` devices has all of these lines in its totals.
fn all_have(count: Size, lines: [Text]) -> Bool {
  names[..count].all(name => {
    totals = totals_at(name)
    lines.all(line => totals.has(line))
  })
}

fn osprey_reaches(count: Size, limit: Duration) -> Bool {
  enter("ann", "add 2026-09-15 osprey 1")
  is_true_within(limit, () => all_have(count, ["2026-09-15 osprey 1", "total 1351"]))
}

fn easy_or_hard() -> Lineup {
  each(Lineup {}, Lineup { name_size: longest_name, shuffle_seed: 0 })
}

test "news crosses a slow channel that five or eight devices share" {
  set_time_limit(120s)
  (count, for_one, for_all) = each((5, 10m, 20m), (8, 20m, 45m))
  lineup = easy_or_hard()
  with_channel(channel.slow, () => {
    hand_out_season(name_size: lineup.name_size)
    switch_all_on(count, lineup: lineup)
    wait(5m)
    expect osprey_reaches(count, for_one)

    for name in names[..count] {
      for hawk in raptors[..3] { enter(name, "add 2026-09-15 \"{hawk}\" 1") }
    }

    expect is_true_within(for_all, () => all_have(count, [
      "2026-09-15 osprey {count + 1}",
      "2026-09-15 bald eagle {count}",
      "2026-09-15 northern harrier {count}",
      "total {1351 + 3 * count}",
    ]))
  })
}

test "eight devices that agree leave the channel free, and recover when it has been held up" {
  set_time_limit(120s)
  lineup = easy_or_hard()
  with_channel(channel.slow, () => {
    hand_out_season(name_size: lineup.name_size)
    switch_all_on(8, lineup: lineup)
    pass(15m)
    Air.forget_longest_queue()
    pass(45m)
    expect Air.longest_queue() <= 1m

    hold_channel(10m)
    expect osprey_reaches(8, 30m)
  })
}

fn expect_six_to_agree(limit: Duration, lineup: Lineup) {
  with_channel(channel.slow, () => {
    count_apart(6, days: 1, birds: 3, name_size: lineup.name_size)
    switch_all_on(6, lineup: lineup)
    lines = raptors.map(hawk => "2026-09-15 {hawk.lower_ascii()} 18")
    expect is_true_within(limit, () => all_have(6, lines + ["total 270"]))

    enter("ann", "correct 2026-09-15 osprey 1")
    expect is_true_within(15m, () => all_have(6, ["2026-09-15 osprey 16", "total 268"]))
  })
}

test "six devices' counts of a day, and then a correction, cross one slow channel" {
  set_time_limit(120s)
  expect_six_to_agree(20m, Lineup {})
}

test "six devices' counts of a day cross with longer names too, whoever calls whom first" {
  set_time_limit(120s)
  (name_size, limit) = each((ordinary_name, 20m), (longest_name, 30m))
  lineup = Lineup { name_size, shuffle_seed: each(0..6), between_starts: each(0s, 10s) }
  expect_six_to_agree(limit, lineup)
}

test "news crosses a slow channel while five of eight are off, and reaches one that's switched on" {
  set_time_limit(120s)
  lineup = easy_or_hard()
  with_channel(channel.slow, () => {
    hand_out_season(name_size: lineup.name_size)
    switch_all_on(8, off: 5, lineup: lineup)
    wait(5m)
    expect osprey_reaches(3, 15m)

    switch_on(3, 8, lineup: lineup)
    expect is_true_within(15m, () => all_have(4, ["total 1351"]))
  })
}

test "news crosses a slow channel that drops and loses packets, while two of eight are off" {
  set_time_limit(120s)
  lineup = easy_or_hard()
  with_channel(Conditions { ..channel.slow, max_packets: 16, percent_lost: 10 }, () => {
    hand_out_season(name_size: lineup.name_size)
    switch_all_on(8, off: 2, lineup: lineup)
    wait(5m)
    expect osprey_reaches(6, 15m)
  })
}

test "eight devices on fast links are quick, also when one comes back after an hour" {
  set_time_limit(120s)
  with_channel(Conditions {}, () => {
    hand_out_season(days: 2)  // These peers compare thousands of times, which is slow to simulate.
    for name in names {
      start_peer(name, names.filter(other => other != name).map(other => "{other}:7400"))
    }

    wait(5m)
    expect osprey_reaches(8, 15s)

    partition([host("hal")])
    enter("hal", "add 2026-09-15 merlin 2")
    wait(1h)
    heal_network()
    expect is_true_within(2m, () => all_have(8, ["total 1353"]))
  })
}

test "seven neighbors on links with a long delay don't have to wait for each other" {
  with_channel(Conditions { delay: 30s }, () => {
    for name in names[1..] { start_peer(name) }

    switch_on(0, 8)
    wait(1m * each(0..4))
    enter("ann", "add 2026-09-15 osprey 3")
    expect is_true_within(7m, () => all_have(8, ["total 3"]))
  })
}

test "a peer with no news takes at most an eighth of the channel, whether or not it's answered" {
  count = each(3..=8)
  answering = each(0, 1, count - 1)
  with_channel(channel.slow, () => {
    for name in names[1..1 + answering] { start_peer(name) }

    switch_on(0, count)
    wait(5m)
    before = Air.time_used()
    pass(2h)
    expect Air.time_used() - before <= 15m
  })
}

test "eight devices that all close a day at once have all heard in 14 minutes" {
  set_time_limit(120s)
  (name_size, limit) = each((ordinary_name, 14m), (longest_name, 28m))
  lineup = Lineup { name_size, shuffle_seed: each<Int?>(none, 0, 1) }
  with_channel(channel.slow, () => {
    hand_out_everyones_day(lineup.name_size)
    switch_all_on(8, lineup: lineup)
    wait(each(1s, 5m))
    expect all_have(8, ["total 120"])

    for name in names { enter(name, "close 2026-09-15") }

    expect is_true_within(limit, () => names.all(name => status_at(name).has("8 of 8 closed")))

    // They agree again, so their calls take about three fifths of the channel, as they did before.
    wait(5m)
    Air.forget_longest_queue()
    before = Air.time_used()
    pass(20m)
    expect Air.time_used() - before <= 20m * 3 / 4 and Air.longest_queue() <= 1m
  })
}

// ## A backlog among many neighbors

type Absent = Int where 0 <= it <= 30

test "a peer doesn't jam the channel by calling neighbors that are out of range" (
  absent: Absent,
  has_run_a_while: Bool,
) {
  set_time_limit(120s)
  with_radio(ann_names: List.filled_by(1 + absent, n => "air:{7501 + n}"), () => {
    enter_backlog()
    Air.set(Conditions { ..channel.slow, percent_lost: 100 })
    if has_run_a_while { wait(10m) }

    Air.set(channel.slow)
    expect is_true_within(10m, both_show_backlog)
    expect Air.longest_queue() < 2m
  })
}

test "a peer with ten neighbors catches up with one that comes back in 16 seconds for each" {
  with_radio(ann_names: List.filled_by(10, n => "air:{7501 + n}"), () => {
    enter_backlog()
    wait(5m + 11s * each(0..15))
    Air.set(Conditions {})
    expect is_true_within(16s * 10 + 5s, both_show_backlog)
  })
}

type Neighbors = Int where 1 <= it <= 7
type MinutesDown = Int where 2 <= it <= 10

// Only Bo comes back, so the calls to the others go unanswered.
test "however many neighbors a peer had on a slow channel, it's soon in step with one that's back" (
  count: Neighbors,
  seconds_up: u8,
  seconds_down: u8,
  minutes_down: MinutesDown,
) {
  set_time_limit(120s)
  with_radio(ann_names: List.filled_by(count, n => "air:{7501 + n}"), () => {
    enter_backlog()
    for name in ["cy", "di"] { start_peer(name) }

    Air.set(channel.slow)
    wait(1s * seconds_up)
    for name in ["bo", "cy", "di"] { host(name).kill() }

    pass(1m * minutes_down + 1s * seconds_down)
    enter("ann", "add 2026-09-20 merlin 1")
    Air.set(Conditions {})
    host("bo").start()
    expect is_true_within(
      match count {
        1 => 30s
        2 => 45s
        else => 2m
      },
      () => ["ann", "bo"].all(name => totals_at(name).has("total 451")),
    )
  })
}

fn all_of_four_but(device: Int) -> List<Text> {
  [0, 1, 2, 3].filter(n => n != device).map(n => "air:{7500 + n}")
}

test "four peers that all name each other agree over one slow channel" {
  with_radio(ann_names: all_of_four_but(0), bo_names: all_of_four_but(1), () => {
    enter_backlog()
    start_peer("cy", all_of_four_but(2))
    start_peer("di", all_of_four_but(3))
    Air.set(Conditions { ..channel.slow, percent_lost: each(0, 20) })
    expect is_true_within(
      1h,
      () => ["ann", "bo", "cy", "di"].all(name => totals_at(name).has("total 450")),
    )
  })
}

// ## Any crowd

data Crowd {
  count: Size,
  off: Size = 0,
  naming: Naming = :all,
  lineup: Lineup = Lineup {},
  conditions: Conditions = channel.slow,
  held: Duration = 10m,  // by other traffic
}

// Each device starts with a packet of news, and then other traffic builds up a queue.
fn expect_no_jam(crowd: Crowd) {
  on = crowd.count - crowd.off
  with_channel(crowd.conditions, () => {
    count_apart(on, days: 1, birds: 1, name_size: crowd.lineup.name_size)
    switch_all_on(crowd.count, crowd.off, crowd.naming, crowd.lineup)
    wait(2m)
    hold_channel(crowd.held)
    enter("ann", "correct 2026-09-15 osprey 0")
    lines = ["2026-09-15 osprey {on - 1}", "2026-09-15 merlin {on}", "total {15 * on - 1}"]

    // The longest names make a tally over half as large again, so they get up to an hour more.
    limit = 2h + 2m * max(crowd.lineup.name_size - 3, 0)
    expect is_true_within(limit, () => {
      // The devices never make the queue much longer than the other traffic did.
      expect Air.longest_queue() < crowd.held + 5m
      all_have(on, lines)
    })

    // The queue has to go, and stay away.
    wait(5m)
    Air.forget_longest_queue()
    wait(5m)
    expect Air.longest_queue() <= 1m
  })
}

type Count = Int where 2 <= it <= 8
type Rate = Int where 1200 <= it <= 9600
type Room = Int where 16 <= it <= 64
type Percent = Int where 0 <= it <= 20
type NameSize = Int where 3 <= it <= longest_name
type Minutes = Int where 0 <= it <= 10

test "any crowd on one channel gets out of a queue, agrees, and then leaves the channel free" (
  count: Count,
  most_on: Count,
  naming: Naming,
  name_size: NameSize,
  shuffle_seed: u8?,
  bits_per_second: Rate,
  max_packets: Room?,
  percent_lost: Percent,
  minutes_held: Minutes,
) {
  set_time_limit(120s)
  expect_no_jam(Crowd {
    count,
    off: max(count - most_on, 0),
    naming,
    lineup: Lineup { name_size, shuffle_seed: shuffle_seed.map(seed => Int(seed)) },
    conditions: Conditions { bits_per_second, max_packets, percent_lost },
    held: 1m * minutes_held,
  })
}

type Copies = Int where 1 <= it <= 5

// Behind a long queue, every neighbor seems silent. If the calls and all of their replies took more
// than each peer's share, the queue would never shrink.
test "calls that were held up take a peer's share of the channel, however often they're repeated" (
  count: Count,
  copies: Copies,
) {
  set_time_limit(120s)
  with_channel(Conditions { ..channel.slow, percent_repeated: 100, copies }, () => {
    for name in names[1..count] { start_peer(name) }

    switch_on(0, count)
    wait(1m)
    before = Air.time_used()
    hold_channel(30m)
    host("ann").kill()
    wait(10m)
    expect Air.time_used() - before <= 30m / 12
  })
}

test "a crowd gets out of a long queue on the slowest channel, whoever names whom" {
  set_time_limit(120s)
  (count, naming) = each((3, Naming.all), (4, :all), (8, :all), (8, :both_sides), (8, :the_first))
  expect_no_jam(Crowd { count, naming, lineup: easy_or_hard() })
}

// Eight devices that agree are held up, and then one entry has to reach them all.
fn expect_recovery(
  naming: Naming,
  lineup: Lineup,
  held: Duration,
  limit: Duration,
  conditions: Conditions = channel.slow,
) {
  with_channel(conditions, () => {
    hand_out_season(name_size: lineup.name_size)
    switch_all_on(8, naming: naming, lineup: lineup)
    wait(5m)
    hold_channel(held)
    expect osprey_reaches(8, limit)
  })
}

test "eight devices get out of a long queue on a channel that repeats packets" {
  set_time_limit(120s)
  (naming, percent_repeated, copies) =
    each((Naming.both_sides, 30, 2), (:both_sides, 100, 2), (:all, 100, 3))
  conditions = Conditions { ..channel.slow, percent_repeated, copies }
  expect_recovery(naming, Lineup {}, held: 10m, limit: 2h, conditions: conditions)
}

test "eight devices get out of a queue that has built up for an hour" {
  set_time_limit(120s)
  expect_recovery(:all, easy_or_hard(), held: 1h, limit: 2h)
}

test "eight devices recover from a hold-up as soon as README.md says, whoever names whom" {
  set_time_limit(120s)
  naming = each<Naming>(:all, :both_sides, :ring, :the_next, :the_first)
  (held, time) = each((10m, 20m), (1h, 90m))
  limit = if naming is :all { time } else { time * 2 }
  expect_recovery(naming, Lineup { name_size: ordinary_name }, held, limit)
}

test "eight devices' backlogs cross one slow channel, even with the longest delay and losses" {
  set_time_limit(120s)
  bad = Conditions {
    ..channel.slow,
    delay: 20s,
    jitter: 10s,
    percent_lost: 20,
    percent_repeated: 20,
  }

  (conditions, days, limit) = each((channel.slow, 5, 4h), (bad, 1, 2h))
  with_channel(conditions, () => {
    count_apart(8, days, birds: 1)
    switch_all_on(8)
    expect is_true_within(limit, () => all_have(8, ["total {8 * 15 * days}"]))
  })
}

test "eight devices agree when their fast links turn into one slow channel" {
  set_time_limit(120s)
  with_channel(Conditions {}, () => {
    hand_out_season()
    switch_all_on(8)
    wait(10s)
    Air.set(channel.slow)
    expect osprey_reaches(8, 1h)
  })
}

// ## Short contacts

// The channel is up for `contact` and then down for `apart`, at most this many times over.
fn is_true_within_contacts(
  contacts: Int,
  conditions: Conditions,
  contact: Duration,
  apart: Duration,
  condition: fn() -> Bool,
) -> Bool {
  for _ in 0..contacts {
    Air.set(channel.down)
    pass(apart)
    Air.set(conditions)
    wait(contact)
    if condition() { return true }
  }

  false
}

test "news crosses a slow channel that's only ever up for a short while" {
  set_time_limit(120s)

  // Four devices usually take 30 contacts, and took up to 63 in 80 runs.
  (count, delay, contact, contacts) = each((2, 30s, 3m, 40), (4, 0s, 30s, 80))
  with_channel(channel.down, () => {
    hand_out_season()
    switch_all_on(count, lineup: Lineup { name_size: ordinary_name, shuffle_seed: 1 })
    enter("ann", "add 2026-09-15 osprey 1")
    conditions = Conditions { ..channel.slow, delay }
    expect is_true_within_contacts(contacts, conditions, contact, apart: 5m, () => {
      all_have(count, ["total 1351"])
    })
  })
}

type OneWaySeconds = Int where 0 <= it <= 30
type DaysAgo = Int where 0 <= it <= 30

data Sighting { is_anns: Bool, days_ago: DaysAgo }

// A contact has time for a probe, one comparison and one offer, but not for a whole search.
test "short contacts add up, on any link, whoever asks and wherever the news is" (
  sightings: [Sighting; 3],
  do_both_ask: Bool,
  bits_per_second: Rate?,
  one_way: OneWaySeconds,
  minutes_apart: Minutes,
) {
  set_time_limit(120s)
  with_channel(channel.down, () => {
    hand_out_season()
    switch_all_on(2, naming: if do_both_ask { :all } else { :the_first })
    for Sighting { is_anns, days_ago } in sightings {
      day = time.Date.from_day_number(samples.first_day - days_ago)
      enter(if is_anns { "ann" } else { "bo" }, "add {day} osprey 1")
    }

    delay = 1s * one_way
    expect is_true_within_contacts(
      4 * sightings.size,
      Conditions { bits_per_second, delay },
      contact: 45s + delay * 5,
      apart: 1m * minutes_apart,
      () => all_have(2, ["total 1353"]),
    )
  })
}

// ## The times in README.md

type News = one_entry | three_entries_each | days_each(Int) | season_for_one

// Starts the devices with this news, and returns the total that they should all reach.
fn News.begin(self, count: Size, lineup: Lineup) -> Int {
  match self {
    :one_entry | :three_entries_each => {
      hand_out_season(name_size: lineup.name_size)
      switch_all_on(count, lineup: lineup)
      wait(5m)
      (observers, entries) = if self is :one_entry { (1, 1) } else { (count, 3) }
      for name in names[..observers] {
        for hawk in raptors[..entries] { enter(name, "add 2026-09-15 \"{hawk}\" 1") }
      }

      1350 + observers * entries
    }
    :days_each(days) => {
      count_apart(count, days, birds: 1, name_size: lineup.name_size)
      switch_all_on(count, lineup: lineup)
      15 * days * count
    }
    :season_for_one => {
      hand_out_season(name_size: lineup.name_size, to: names[..count - 1])
      switch_all_on(count, lineup: lineup)
      1350
    }
  }
}

test "news takes no longer than README.md says, with ordinary names and with the longest" {
  set_time_limit(120s)
  (news, count, time) = each(
    (News.one_entry, 3, 2m),
    (News.one_entry, 5, 3m),
    (News.one_entry, 8, 7m),
    (News.three_entries_each, 3, 2m),
    (News.three_entries_each, 5, 6m),
    (News.three_entries_each, 8, 14m),
    (News.days_each(1), 3, 3m),
    (News.days_each(1), 5, 12m),
    (News.days_each(1), 8, 45m),
    (News.days_each(5), 8, 3h),
    (News.season_for_one, 8, 20m),
  )
  (name_size, limit) = each((ordinary_name, time), (longest_name, time * 2))
  with_channel(channel.slow, () => {
    total = news.begin(count, Lineup { name_size, shuffle_seed: 1 })
    expect is_true_within(limit, () => all_have(count, ["total {total}"]))
  })
}

test "eight devices in a chain or a ring swap a day's tallies as soon as README.md says" {
  set_time_limit(120s)
  naming = each(Naming.both_sides, :ring)
  (name_size, limit) = each((ordinary_name, 70m), (longest_name, 90m))
  lineup = Lineup { name_size, shuffle_seed: each<Int?>(none, 1) }
  with_channel(channel.slow, () => {
    count_apart(8, days: 1, birds: 1, name_size: name_size)
    switch_all_on(8, naming: naming, lineup: lineup)
    expect is_true_within(limit, () => all_have(8, ["total 120"]))
  })
}
