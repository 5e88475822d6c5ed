// Notices a log that was created and deleted between two looks, since the kernel then reports more
// removals than the follower saw.
import ./names

// Some files go without a report, as when they're moved away. So one isn't expected for ever.
const report_delay = 2s

pub type Removals {
  // This is below zero while the reports of removals that were seen are still on their way.
  balance: Int = 0,
  last_seen: MonotonicTime? = none,
  are_reports_lost: Bool = false,
}

pub fn Removals.new() -> Removals { Removals {} }

pub fn Removals.report(edit self, name: Str) {
  if names.is_log(name) { @balance += 1 }
}

pub fn Removals.lose_reports(edit self) { @are_reports_lost = true }

pub fn Removals.see(edit self) { (@balance, @last_seen) = (@balance - 1, Clock.monotonic()) }

// Ask this after a look.
pub fn Removals.may_have_missed_one(self) -> Bool {
  @balance > 0 or (@are_reports_lost and @last_seen is not none)
}

// Call this once any gap has been admitted.
pub fn Removals.settle(edit self) {
  expects_more = @balance < 0
    and not @are_reports_lost
    and @last_seen is some(seen)
    and Clock.monotonic() - seen < report_delay
  if not expects_more { self = Removals {} }
}
