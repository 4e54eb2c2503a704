// The machine's time. The cores run together in rounds, in which each takes one tick, in order. The
// rounds are counted once for all the cores, so any number of quiet ones pass in constant time.

import ./units { Ticks, max_ticks }

// One core's tick in one round. The round is in the high bits and the core is in the low ones, so
// instants compare in the order that they happen.
pub type Instant = Int

type Bits = Int where 0 <= it <= 62

pub type Rounds {
  pub readonly now: Instant,  // The latest tick. Between runs, it's the end of a round.
  pub readonly current: Ticks = 0,  // The round of the latest tick.
  pub readonly capacity: Ticks,  // The cores share max_ticks equally, so that no total can pass it.
  core_bits: Bits,
  instants_per_round: Size,
}

pub fn Rounds.new(cores: Int) -> Rounds {
  core_bits = u64(cores - 1).bit_width()
  instants_per_round = 1 << core_bits
  Rounds { now: instants_per_round - 1, capacity: max_ticks / cores, core_bits, instants_per_round }
}

pub inline fn Rounds.advance_to(edit self, instant: Instant) {
  @now = instant
  @current = @round_of(instant)
}

// Returns the last round in which a core has ticked, as of an instant.
pub inline fn Rounds.run_by(self, core: Size, instant: Instant) -> Ticks {
  @round_of(instant - core)
}

pub inline fn Rounds.round_of(self, instant: Instant) -> Int { instant >> @core_bits }

pub inline fn Rounds.core_of(self, instant: Instant) -> Size { instant & (@instants_per_round - 1) }

// All the rounds that no run can reach count as one, so that their instants fit in an Int.
pub inline fn Rounds.instant(self, round: Int, core: Size) -> Instant {
  (min(round, @capacity + 1) * @instants_per_round) | core
}

pub inline fn Rounds.end_of(self, round: Ticks) -> Instant { (round + 1) * @instants_per_round - 1 }
