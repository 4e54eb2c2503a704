// When one alarm expires, in terms of the time that its thread or process has used.

import /src/units { Amount }

pub type Schedule {
  pub readonly first: Int,
  pub readonly period: Amount?,  // A one-shot alarm has none.
  pub readonly reported: Int,    // Its firings plus its overruns, so far.
} where reported >= 0

pub fn Schedule.new(used: Int, after: Amount, period: Amount?) -> Schedule {
  claim result.first == used + after and result.period == period and result.reported == 0

  Schedule { first: used + after, period, reported: 0 }
}

// Returns the time of the next expiry, or none if a one-shot alarm has fired.
pub fn Schedule.deadline(self) -> Int? {
  // The deadline has been reached exactly when there's an expiry to report.
  claim every used: Int {
    (result is some(deadline) and deadline <= used) == (@expiries(used) > @reported)
  }

  if @reported == 0 { return @first }
  @first + @reported * (try @period)
}

// Returns how many expiries haven't been reported yet, and counts them as reported.
pub fn Schedule.catch_up(edit self, used: Int) -> Int {
  require @deadline() is some(deadline) and deadline <= used
  claim result >= 1 and old @reported + result == @expiries(used)
  claim self == Schedule { ..old self, reported: old @reported + result }

  // It isn't early, it won't fire again for the same time, and it doesn't skip a period.
  claim used >= @first
  claim if @deadline() is some(next) { @period is some(period) and used < next <= used + period }

  expired = if @period is some(period) { 1 + (used - @first) / period } else { 1 }
  expired - replace(edit @reported, expired)
}

// Moves a limit's deadline. One that has fired can fire again if that's beyond the time used.
pub fn Schedule.extend(edit self, amount: Int, used: Int) {
  @first += amount
  if @first > used { @reported = 0 }
}

// How many times the alarm should have expired, once this much time has been used.
pub spec fn Schedule.expiries(self, used: Int) -> Int {
  if used < @first { return 0 }
  period = @period else return 1
  (used - @first + period) / period
}
