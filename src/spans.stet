// Finds where two peers' tallies differ, without sending the ones that match.
//
// One peer sends its fingerprint of a span of keys, starting with all of them. If the other's is
// different, that one replies with its tallies in the span, or if they don't fit in a packet, with
// the fingerprints of smaller spans. Each question stands alone, so the peer that answers keeps no
// session, and an exchange that's cut off loses nothing that it had already passed on.
import bytes
import xxh
import server/store
import ./key_order
import ./state { State }
import ./tally { Report, Tally, TallyKey }

// These keep a reply within one packet, even with the longest names.
const max_report_bytes = 1100
pub const max_parts = 8

// A bound of none leaves that end open.
pub data Span { after: TallyKey? = none, through: TallyKey? = none }

pub spec fn Span.has(self, key: TallyKey) -> Bool {
  (@after is not some(after) or after < key) and (@through is not some(through) or key <= through)
}

// The sum of the hashes of a span's tallies.
pub type Fingerprint = u64

// A part begins where the one before it ends.
pub data Part { through: TallyKey?, fingerprint: Fingerprint }

pub spec fn Span.part(self, parts: [Part], at: Int) -> Span {
  require 0 <= at < parts.size

  Span { after: if at == 0 { @after } else { parts[at - 1].through }, through: parts[at].through }
}

// Whether each key of the span is in one of the parts, even a key that only the other peer has.
pub spec fn Span.is_covered_by(self, parts: [Part]) -> Bool {
  every key: TallyKey {
    if @has(key) {
      any at in 0..parts.size { @part(parts, at).has(key) }
    }
  }
}

pub type Comparison =
  | same
  | reports(List<Report>)  // all of the span's tallies
  | parts(List<Part>)      // which cover the span between them

fn rows_in(state: State, span: Span) -> store.Iter<TallyKey, Tally> {
  claim every key: TallyKey {
    result.plan.rows.get(key) == if span.has(key) { state.tallies.row(key) } else { none }
  }

  var rows = state.tallies.all()
  if span.after is some(key) {
    proof key_order.around_key(key)
    rows = rows.after(key)
  }

  if span.through is some(key) {
    proof key_order.around_key(key)
    rows = rows.through(key)
  }

  rows
}

fn hash(report: Report) -> Fingerprint { xxh.xxh64(bytes.encode(report)) }

spec fn hash_of(key: TallyKey, tally: Tally) -> Int {
  proof report_size(Report { key, tally })

  xxh.xxh64(bytes.written(Report { key, tally }))
}

pub fn fingerprint(state: State, span: Span) -> Fingerprint {
  // It takes in the key and both numbers of every tally in the span, and nothing else.
  claim result
    == state.tallies.entries()
      .sum(((key, tally)) => if span.has(key) { hash_of(key, tally) } else { 0 })
      .floor_mod(1 << 64)

  var sum: Fingerprint = 0
  spec var left = rows_in(state, span).plan.rows
  for row in rows_in(state, span) {
    invariant every key: TallyKey { left.has(key) == _rest.rows_left().has(key) }
    invariant sum == hashes_read(state, span, left).floor_mod(1 << 64)

    proof read_one_more(state, span, left, row.key())
    spec left = left.without(row.key())
    sum +%= hash(Report { key: row.key(), tally: row.value() })
  }

  sum
}

pub spec fn fit_in_a_packet(reports: [Report]) -> Bool {
  reports.sum(report => bytes.written(report).size) <= max_report_bytes
}

// Returns the span's first tallies that aren't among `known`, as many as fit in a packet.
pub fn first_reports(state: State, span: Span, known: [Report]) -> List<Report> {
  // **Reports.** Each is a tally as this peer has it, and none before the last is skipped.
  claim every report in result {
    span.has(report.key) and state.tallies.row(report.key) == report.tally
  }

  claim every key: TallyKey {
    if span.has(key) and (result.last() is not some(last) or key <= last.key) {
      state.is_reported(key, known) or state.is_reported(key, result)
    }
  }

  claim result.strictly_sorted((a, b) => a.key < b.key)
  claim fit_in_a_packet(result)

  var reports = List<Report>(), size = 0
  for row in rows_in(state, span) {
    invariant size == reports.sum(each => bytes.written(each).size) and size <= max_report_bytes
    invariant reports.strictly_sorted((a, b) => a.key < b.key)

    invariant every key: TallyKey {
      if _rest.rows_left().has(key) {
        reports.last() is not some(last) or last.key < key
      } else {
        not span.has(key) or state.is_reported(key, known) or state.is_reported(key, reports)
      }
    }

    report = Report { key: row.key(), tally: row.value() }
    if known.has(report) { continue }
    proof report_size(report)
    size += bytes.encode(report).size
    if size > max_report_bytes { break }
    reports.push(report)
  }

  reports
}

spec fn are_all_in(state: State, span: Span, reports: [Report]) -> Bool {
  (every report in reports {
    span.has(report.key) and state.tallies.row(report.key) == report.tally
  })
    and every key: TallyKey {
      if span.has(key) { state.is_reported(key, reports) }
    }
}

pub fn compare(state: State, span: Span, theirs: Fingerprint) -> Comparison {
  claim (result is :same) == (fingerprint(state, span) == theirs)

  // **Answers.** A span that differs gets all of its tallies and no others, or is split.
  claim if result is :reports(reports) {
    are_all_in(state, span, reports) and fit_in_a_packet(reports)
  }

  claim if result is :parts(parts) { span.is_covered_by(parts) and 2 <= parts.size <= max_parts }

  if fingerprint(state, span) == theirs { return :same }

  count = rows_in(state, span).count()
  reports = first_reports(state, span, known: [])
  proof pigeonhole(reports, report => report.key, rows_in(state, span).plan.rows.keys())
  if reports.size == count { return :reports(reports) }

  // One tally would have fitted.
  spec keys = rows_in(state, span).plan.rows.keys()
  prove span.has(keys[0]) and state.tallies.row(keys[0]) is not none

  // There's no use in a part that's much smaller than a packet. But the other tallies may have
  // longer names than these, and a part that just fails to fit has to be split again.
  :parts(split(state, span, max(count.ceil_div(max_parts), reports.size * 7 / 8)))
}

fn split(state: State, span: Span, part_size: Int) -> List<Part> {
  spec count = rows_in(state, span).count()

  proved require part_size < count <= part_size * max_parts
  claim span.is_covered_by(result) and 2 <= result.size <= max_parts

  var parts = List<Part>(), sum: Fingerprint = 0, left = rows_in(state, span).count(), size = 0
  for row in rows_in(state, span) {
    invariant left <= _rest.rows_left().size()
    invariant parts.size * part_size + size + left == count and parts.size * part_size < count
    invariant 0 <= size and (parts.size > 0 or size < part_size)

    sum +%= hash(Report { key: row.key(), tally: row.value() })
    size += 1
    left -= 1
    if size == part_size and left > 0 {
      parts.push(Part { through: row.key(), fingerprint: sum })
      sum = 0
      size = 0
    }
  }

  // The last part runs to the span's end, since the other peer may have keys after this one's last.
  parts.push(Part { through: span.through, fingerprint: sum })
  prove every key: TallyKey {
    if span.has(key) {
      any at in 0..parts.size { span.part(parts, at).has(key) }
    }
  } by {
    in_some_part(span, parts, key, parts.size - 1)
  }

  parts
}

// Returns the parts of a span in which this peer's tallies differ from the other's.
pub fn differing_parts(state: State, span: Span, parts: [Part]) -> List<Span> {
  // **Searching.** A part is passed over only if the two fingerprints of it are the same.
  claim every at, part in parts {
    result.has(span.part(parts, at)) or fingerprint(state, span.part(parts, at)) == part.fingerprint
  }

  var spans = List<Span>(), after = span.after
  for done, part in parts {
    invariant after == if done == 0 { span.after } else { parts[done - 1].through }

    inner = Span { after, through: part.through }
    if fingerprint(state, inner) != part.fingerprint { spans.push(inner) }
    after = part.through
  }

  spans
}

// ## For the proofs

// The sum of the hashes that a walk has passed, if these rows are left.
spec fn hashes_read(state: State, span: Span, left: SpecMap<TallyKey, Tally>) -> Int {
  state.tallies.entries().sum(((key, tally)) => if span.has(key) and not left.has(key) {
    hash_of(key, tally)
  } else {
    0
  })
}

proof fn read_one_more(state: State, span: Span, left: SpecMap<TallyKey, Tally>, key: TallyKey) {
  require left.has(key), span.has(key), state.tallies.row(key) is not none
  claim hashes_read(state, span, left.without(key))
    == hashes_read(state, span, left) + hash_of(key, state.tally(key))
}

// So a packet always has room for a first report.
proof fn report_size(report: Report) { claim bytes.written(report).size <= 160 }

// Each part begins where the last one ended, so there's no gap, whatever their bounds are.
proof fn in_some_part(span: Span, parts: [Part], key: TallyKey, last: Int) {
  require 0 <= last < parts.size, Span { after: span.after, through: parts[last].through }.has(key)
  claim any at in 0..parts.size { span.part(parts, at).has(key) }
  decreases last

  if not span.part(parts, last).has(key) { in_some_part(span, parts, key, last - 1) }
}
