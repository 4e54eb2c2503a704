// When one alarm expires, in terms of the time that its thread or process has used.

import ./units { Amount, Deadline, Ticks, no_deadline }

pub type Schedule {
  pub readonly deadline: Deadline,  // The first expiry that hasn't been reported.
  pub readonly period: Ticks,       // This is 0 for a one-shot alarm.
  pub readonly tolerance: Ticks,    // How long after a deadline it may fire.
}

pub fn Schedule.new(used: Ticks, after: Amount, period: Amount?, tolerance: Ticks) -> Schedule {
  claim result.deadline == used + after and result.period == (period else 0)
  claim result.tolerance == tolerance

  Schedule { deadline: used + after, period: period else 0, tolerance }
}

pub fn Schedule.empty() -> Schedule { Schedule { deadline: no_deadline, period: 0, tolerance: 0 } }

// The latest time at which it may next fire.
pub fn Schedule.cutoff(self) -> Int { @deadline + @tolerance }

pub fn Schedule.is_due(self, used: Int) -> Bool {
  claim result == (@expiries(used) > 0)

  @deadline <= used
}

// Returns how many expiries haven't been reported yet, and counts them as reported.
pub inline fn Schedule.catch_up(edit self, used: Ticks) -> Int {
  require @is_due(used)
  claim result >= 1 and result == (old self).expiries(used)

  // It isn't early, it won't fire again for the same time, and it doesn't skip a period or drift.
  claim old @deadline <= used < @deadline and @period == old @period
  claim @tolerance == old @tolerance
  claim if @period == 0 {
    @deadline == no_deadline
  } else {
    @deadline <= used + @period and @deadline == old @deadline + result * @period
  }

  if @period == 0 {
    @deadline = no_deadline
    return 1
  }

  late = used - @deadline
  expired = if late < @period { 1 } else { 1 + late / @period }
  @deadline += expired * @period
  expired
}

pub fn Schedule.extend(edit self, amount: Amount) {
  claim self == Schedule { ..old self, deadline: @deadline } and @deadline == old @deadline + amount

  @deadline += amount
}

// How many expiries there are to report, once this much time has been used.
pub spec fn Schedule.expiries(self, used: Int) -> Int {
  if used < @deadline { return 0 }
  if @period == 0 { 1 } else { (used - @deadline + @period) / @period }
}
