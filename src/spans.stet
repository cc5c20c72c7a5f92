// Finds where two peers' tallies differ, without sending the ones that match.
//
// One peer sends its fingerprint of a span of keys, starting with all of them. If the other's is
// different, that one replies with its tallies in the span, or if they don't fit in a packet, with
// the fingerprints of smaller spans. Each question stands alone, so the peer that answers keeps no
// session, and an exchange that's cut off loses nothing that it had already passed on.
import bytes
import xxh
import server/store
import ./state { State }
import ./tally { Report, Tally, TallyKey }

// These keep a reply within one packet, even with the longest names.
const max_report_bytes = 1100
pub const max_parts = 8

// A bound of none leaves that end open.
pub data Span { after: TallyKey? = none, through: TallyKey? = none }

// The sum of the hashes of a span's tallies.
pub type Fingerprint = u64

// A part begins where the one before it ends.
pub data Part { through: TallyKey?, fingerprint: Fingerprint }

pub type Comparison =
  | same
  | reports(List<Report>)  // all of the span's tallies
  | parts(List<Part>)      // which cover the span between them

fn rows_in(state: State, span: Span) -> store.Iter<TallyKey, Tally> {
  var rows = state.tallies.all()
  if span.after is some(key) { rows = rows.after(key) }
  if span.through is some(key) { rows = rows.through(key) }
  rows
}

fn hash(report: Report) -> Fingerprint { xxh.xxh64(bytes.encode(report)) }

pub fn fingerprint(state: State, span: Span) -> Fingerprint {
  var sum: Fingerprint = 0
  for row in rows_in(state, span) { sum +%= hash(Report { key: row.key(), tally: row.value() }) }

  sum
}

// Returns the span's first tallies that aren't among `known`, as many as fit in a packet.
pub fn first_reports(state: State, span: Span, known: [Report]) -> List<Report> {
  var reports = List<Report>(), size = 0
  for row in rows_in(state, span) {
    report = Report { key: row.key(), tally: row.value() }
    if known.has(report) { continue }
    size += bytes.encode(report).size
    if size > max_report_bytes { break }
    reports.push(report)
  }

  reports
}

pub fn compare(state: State, span: Span, theirs: Fingerprint) -> Comparison {
  if fingerprint(state, span) == theirs { return :same }

  count = rows_in(state, span).count()
  reports = first_reports(state, span, known: [])
  if reports.size == count { return :reports(reports) }

  // There's no use in a part that's much smaller than a packet. But the other tallies may have
  // longer names than these, and a part that just fails to fit has to be split again.
  :parts(split(state, span, max(count.ceil_div(max_parts), reports.size * 7 / 8)))
}

fn split(state: State, span: Span, part_size: Int) -> List<Part> {
  var parts = List<Part>(), sum: Fingerprint = 0, left = rows_in(state, span).count(), size = 0
  for row in rows_in(state, span) {
    sum +%= hash(Report { key: row.key(), tally: row.value() })
    size += 1
    left -= 1
    if size == part_size and left > 0 {
      parts.push(Part { through: row.key(), fingerprint: sum })
      sum = 0
      size = 0
    }
  }

  // The last part runs to the span's end, since the other peer may have keys after this one's last.
  parts.push(Part { through: span.through, fingerprint: sum })
  parts
}

// Returns the parts of a span in which this peer's tallies differ from the other's.
pub fn differing_parts(state: State, span: Span, parts: [Part]) -> List<Span> {
  var spans = List<Span>(), after = span.after
  for part in parts {
    inner = Span { after, through: part.through }
    if fingerprint(state, inner) != part.fingerprint { spans.push(inner) }
    after = part.through
  }

  spans
}
