// Takes in the reports of other peers.
part of state

pub fn State.knows(self, report: Report) -> Bool {
  @tallies.get(report.key) is some(tally) and tally.includes(report.tally)
}

// Whether one of the reports is this state's tally for the key, if it has one.
pub spec fn State.is_reported(self, key: TallyKey, reports: [Report]) -> Bool {
  @tallies.row(key) is not some(tally) or reports.has(Report { key, tally })
}

pub fn State.merge(edit self, reports: [Report]) {
  // **Merging.** Every report is taken in, and nothing that was known is lost.
  claim every report in reports { @knows(report) }
  claim @includes(old self)

  // Every number is the one that was there, or one that was reported for that very tally.
  claim every key: TallyKey {
    @tally(key).seen == (old self).tally(key).seen
      or any report in reports { report.key == key and report.tally.seen == @tally(key).seen }
  }

  claim every key: TallyKey {
    @tally(key).withdrawn == (old self).tally(key).withdrawn or any report in reports {
      report.key == key and report.tally.withdrawn == @tally(key).withdrawn
    }
  }

  // Old news changes nothing.
  claim if reports.all(report => (old self).knows(report)) { identical(self, old self) }

  for report in reports {
    if not @knows(report) {
      @tallies.put(report.key, @tally(report.key).merged(report.tally))
    }
  }
}
