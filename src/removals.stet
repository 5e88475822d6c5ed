// Notices a log that was created and deleted between two looks, since the kernel then reports more
// removals than the follower saw.
import ./log_file { LogFile }
import ./names

// Some files go without a report, as when they're moved away. So one isn't expected for ever.
const report_delay = 2s

// Each series has a tally, so that a file that goes unreported can't cover for another's log.
pub type Removals { tallies: Map<Text, Tally> = Map(), are_reports_lost: Bool = false }

type Tally {
  // This is below zero while the reports of removals that were seen are still on their way.
  balance: Int = 0,
  last_seen: MonotonicTime? = none,
}

pub fn Removals.new() -> Removals { Removals {} }

pub fn Removals.report(edit self, name: Str) {
  if names.is_log(name) {
    @tallies.get_or_insert(names.series(name), Tally {}).balance += 1
  }
}

pub fn Removals.lose_reports(edit self) { @are_reports_lost = true }

pub fn Removals.see(edit self, series: Str) {
  edit tally = @tallies.get_or_insert(series, Tally {})
  (tally.balance, tally.last_seen) = (tally.balance - 1, Clock.monotonic())
}

// Returns each series in which a log may have been missed. Ask this after a look.
pub fn Removals.missed_series(self, files: [LogFile]) -> List<Text> {
  total = @tallies.values().sum(tally => tally.balance)
  @tallies.filter_map((series, tally) => {
    // A file that's renamed out of its series and then removed is seen in one and reported in
    // another.
    is_written = files.any(file => file.is_live and file.series == series)
    has_surplus = tally.balance > 0 and (is_written or total > 0)
    if has_surplus or (@are_reports_lost and tally.last_seen is not none) { series } else { none }
  })
}

// Call this once any gap has been admitted.
pub fn Removals.settle(edit self) {
  if @are_reports_lost { self = Removals {} }
  @tallies.retain((_, tally) => {
    tally.balance < 0 and tally.last_seen is some(seen) and Clock.monotonic() - seen < report_delay
  })
}
