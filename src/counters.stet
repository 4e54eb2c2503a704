// The simulated hardware. Each core counts the ticks that it has run, busy or idle.
//
// A core runs alone, or in rounds in which each core takes one tick, in order. The rounds are
// counted once for all the cores, so any number of quiet ones pass in constant time.

import ../cpualarm { Refusal }
import ./units { Ticks, max_ticks }

// One core's tick in one round. The round is in the high bits and the core is in the low ones, so
// instants compare in the order that they happen.
pub type Instant = Int

type Bits = Int where 0 <= it <= 62

pub type Counters {
  pub now: Instant,  // The latest tick. Between runs, it's the end of a round.
  core_bits: Bits,
  instants_per_round: Int,
  pub readonly solo: List<Ticks>,  // The ticks that each core has run alone.
  most_solo: Ticks = 0,
  capacity: Ticks,  // The cores share max_ticks equally, so that no total can pass it.
}

pub fn Counters.new(cores: Int) -> Counters {
  core_bits = u64(cores - 1).bit_width()
  Counters {
    now: (1 << core_bits) - 1,
    core_bits,
    instants_per_round: 1 << core_bits,
    solo: List<Ticks>.filled(cores, 0),
    capacity: max_ticks / cores,
  }
}

pub inline fn Counters.at(self, core: Int) -> Ticks { @reading_at(core, @now) }

pub inline fn Counters.reading_at(self, core: Int, instant: Instant) -> Ticks {
  @solo[core] + @round_of(instant - core)
}

pub inline fn Counters.round_of(self, instant: Instant) -> Int { instant >> @core_bits }

pub inline fn Counters.core_of(self, instant: Instant) -> Int {
  instant & (@instants_per_round - 1)
}

pub inline fn Counters.rounds(self) -> Int { @round_of(@now) }

// All the rounds that no run can reach count as one, so that their instants fit in an Int.
pub inline fn Counters.instant(self, round: Int, core: Int) -> Instant {
  min(round, @capacity + 1) * @instants_per_round + core
}

pub inline fn Counters.end_of(self, round: Int) -> Instant { (round + 1) * @instants_per_round - 1 }

// Returns the round in which a core's counter gets to a reading, if it doesn't run alone first.
pub inline fn Counters.round_when(self, core: Int, reading: Int) -> Int { reading - @solo[core] }

pub inline fn Counters.instant_when(self, core: Int, reading: Int) -> Instant {
  @instant(@round_when(core, reading), core)
}

// Returns what a core's counter will read after it has run alone for this long.
pub inline fn Counters.end_of_solo(self, core: Int, ticks: Ticks) -> Int fails Refusal {
  if not 0 <= core < @solo.size { fail :no_such_core }
  if ticks > @capacity - @at(core) { fail :counter_full }
  @at(core) + ticks
}

// Runs one core until its counter gets to a reading.
pub inline fn Counters.run_solo(edit self, core: Int, reading: Int) {
  solo: Ticks = reading - @rounds()
  @solo[core] = solo
  @most_solo = max(@most_solo, solo)
}

// Returns how many rounds will be complete after this many more.
pub inline fn Counters.end_of_rounds(self, ticks: Ticks) -> Int fails Refusal {
  if ticks > @capacity - @rounds() - @most_solo { fail :counter_full }
  @rounds() + ticks
}
