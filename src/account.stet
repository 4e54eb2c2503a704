// The time that one process has used, and how much more its cores may use without a sum.
//
// A tick only moves its core's counter, so the total takes a sum over the process's cores.
//
// To make sums rare, the time that's left below a ceiling is split up. Half goes to the running
// cores as allowances, and half is kept in reserve. A core that runs out, or that the process comes
// onto, draws on the reserve, and a core that it leaves gives back what it didn't use. Only a core
// that runs out when the reserve is empty needs a sum, and by then half the time has been used.
//
// A core keeps its allowance as `runs_out`, the first reading of its counter that exceeds it.

import ./units { Deadline, Ticks, max_ticks, no_deadline }

// The share of a process that has no alarm. No core can run out of it, and no split gives so much.
const unlimited = max_ticks

pub type Account {
  offset: Int = 0,  // The total, less the readings of the cores that the process is on.
  pub readonly share: Ticks = unlimited,  // How much a core draws at a time.
  pub readonly reserve: Int = 0,
  pub readonly running: u32 = 0,  // How many cores the process is on.
  width: u32 = 1,                 // The most cores that any split has found it on.
}

pub fn Account.new() -> Account { Account {} }

// Returns the process's total, given the sum of its cores' readings.
pub fn Account.total(self, readings: Int) -> Int { @offset + readings }

// Brings the process onto a core, and returns when that core runs out.
pub inline fn Account.join(edit self, reading: Ticks) -> Int {
  @running += 1
  @offset -= reading
  if @share == unlimited { return reading + unlimited + 1 }
  allowance = min(@reserve, @share)
  @reserve -= allowance
  reading + allowance + 1
}

// Takes the process off a core, and returns the rest of its allowance to the reserve.
pub inline fn Account.leave(edit self, reading: Ticks, runs_out: Int) {
  require reading < runs_out

  @running -= 1
  @offset += reading
  if @share != unlimited { @reserve += runs_out - reading - 1 }
}

// Renews a core's allowance as often as it has run out by this reading, and returns how often that
// was. If it's still out after that, the reserve is empty, and a sum is needed.
pub inline fn Account.refill(edit self, edit runs_out: Int, reading: Ticks) -> Int {
  require runs_out <= reading

  // A refill also pays for the tick that went past the allowance.
  draw = @share + 1
  refills = (min(reading - runs_out + 1, @reserve) + @share) / draw
  drawn = min(refills * draw, @reserve)
  @reserve -= drawn
  runs_out += drawn
  refills
}

// Returns how many more refills it will take to empty the reserve.
pub inline fn Account.refills_left(self) -> Int { (@reserve + @share) / (@share + 1) }

// Works out new allowances, so that a core runs out no later than `tolerance` after the deadline.
// Each core then takes its own from `runs_out_after_split`.
pub inline fn Account.split(edit self, total: Ticks, deadline: Deadline, tolerance: Ticks) {
  require total < deadline

  // The width never shrinks. If it did, threads that sleep and wake together would empty the
  // reserve each time they woke, without having used any of it.
  @width = max(@width, @running)
  if deadline == no_deadline {
    (@share, @reserve) = (unlimited, 0)
  } else {
    budget = deadline + tolerance - 1 - total
    @share = budget / (2 * Int(@width))
    @reserve = budget - @share * @running
  }
}

pub fn Account.runs_out_after_split(self, reading: Ticks) -> Int { reading + @share + 1 }
