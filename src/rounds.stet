// The machine's time. The cores run together in rounds, in which each takes one tick, in order. The
// rounds are counted once for all the cores, so any number of quiet ones pass in constant time.

import ./units { Ticks, max_ticks }

// One core's tick in one round. The round is in the high bits and the core is in the low ones, so
// instants compare in the order that they happen.
pub type Instant = Int

type Bits = Int where 0 <= it <= 62

pub type Rounds {
  pub readonly now: Instant,  // The latest tick. Between runs, it's the end of a round.
  pub readonly current: Ticks = 0,  // The round of the latest tick.
  pub readonly capacity: Ticks,  // The cores share max_ticks equally, so that no total can pass it.
  core_bits: Bits,
  pub readonly instants_per_round: Size,
}
  claim @instants_per_round == 1 << @core_bits
  claim @now >= 0 and @current == unpack(@now, @instants_per_round).round

pub fn Rounds.new(cores: Int) -> Rounds {
  claim result.current == 0 and result.is_end(result.now) and cores <= result.instants_per_round
  claim result.capacity * cores <= max_ticks

  core_bits = u64(cores - 1).bit_width()
  instants_per_round = 1 << core_bits
  Rounds { now: instants_per_round - 1, capacity: max_ticks / cores, core_bits, instants_per_round }
}

pub inline fn Rounds.advance_to(edit self, instant: Instant) {
  claim @now == instant and @has_same_cores(old self)

  (@now, @current) = (instant, @round_of(instant))
}

// Returns the last round in which a core has ticked, as of an instant.
pub inline fn Rounds.run_by(self, core: Size, instant: Instant) -> Ticks {
  claim if core < @instants_per_round { result == @turn(instant).run_by(core) }

  @round_of(instant - core)
}

pub inline fn Rounds.round_of(self, instant: Instant) -> Int {
  claim if instant >= 0 { result == @turn(instant).round } else { result < 0 }

  instant >> @core_bits
}

pub inline fn Rounds.core_of(self, instant: Instant) -> Size {
  claim if instant >= 0 { result == @turn(instant).core }

  instant & (@instants_per_round - 1)
}

// All the rounds that no run can reach count as one, so that their instants fit in an Int.
pub inline fn Rounds.instant(self, round: Int, core: Size) -> Instant {
  claim if round >= 0 and core < @instants_per_round { result == @instant_of(round, core) }

  (min(round, @capacity + 1) * @instants_per_round) | core
}

pub inline fn Rounds.end_of(self, round: Ticks) -> Instant {
  claim result >= 0 and @turn(result).round == round and @is_end(result)

  (round + 1) * @instants_per_round - 1
}

// What an instant stands for.
pub spec data Turn { round: Int, core: Int }

pub spec fn Turn.is_before(self, other: Turn) -> Bool {
  @round < other.round or (@round == other.round and @core < other.core)
}

// The last round in which a core has ticked, as of this turn.
pub spec fn Turn.run_by(self, core: Int) -> Int {
  if core <= @core { @round } else { @round - 1 }
}

pub spec fn Rounds.turn(self, instant: Int) -> Turn { unpack(instant, @instants_per_round) }

pub spec fn Rounds.instant_of(self, round: Int, core: Int) -> Int {
  pack(Turn { round: min(round, @capacity + 1), core }, @instants_per_round)
}

pub spec fn Rounds.has(self, turn: Turn) -> Bool {
  turn.round >= 0 and 0 <= turn.core < @instants_per_round
}

pub spec fn Rounds.is_end(self, instant: Int) -> Bool {
  @turn(instant).core == @instants_per_round - 1
}

pub spec fn Rounds.has_same_cores(self, other: Rounds) -> Bool {
  @capacity == other.capacity and @instants_per_round == other.instants_per_round
}

spec fn unpack(instant: Int, per_round: Int) -> Turn {
  opaque

  claim if instant >= 0 and per_round > 0 {
    0 <= result.round <= instant and 0 <= result.core < per_round
  }

  if per_round <= 0 { return Turn { round: 0, core: 0 } }
  Turn { round: instant / per_round, core: instant % per_round }
}

spec fn pack(turn: Turn, per_round: Int) -> Int {
  opaque

  claim if turn.round >= 0 and 0 <= turn.core < per_round {
    result >= 0 and unpack(result, per_round) == turn
  }

  turn.round * per_round + turn.core
}

pub proof fn instants_are_in_the_order_of_their_turns(one: Int, other: Int, per_round: Int) {
  about unpack(one, per_round), unpack(other, per_round)
  claim if 0 <= one < other and per_round > 0 {
    unpack(one, per_round).is_before(unpack(other, per_round))
  }
}
