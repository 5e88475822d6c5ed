// Notices a log that was created and deleted between two looks, since the kernel then reports more
// removals than the follower saw.
import ./names

// `balance` is below zero while the reports of removals that were seen are still on their way.
pub type Removals { balance: Int = 0, has_seen_one: Bool = false, are_reports_lost: Bool = false }

pub fn Removals.new() -> Removals { Removals {} }

pub fn Removals.report(edit self, name: Str) {
  if names.is_log(name) and names.is_live(name, []) { @balance += 1 }
}

pub fn Removals.lose_reports(edit self) { (@balance, @are_reports_lost) = (max(@balance, 0), true) }

pub fn Removals.see(edit self, name: Str) {
  if names.is_live(name, []) { (@balance, @has_seen_one) = (@balance - 1, true) }
}

// Ask this after a look.
pub fn Removals.may_have_missed_one(self) -> Bool {
  @balance > 0 or (@are_reports_lost and @has_seen_one)
}

// Call this once any gap has been admitted.
pub fn Removals.settle(edit self) {
  self = Removals { balance: if @are_reports_lost { 0 } else { min(@balance, 0) } }
}
