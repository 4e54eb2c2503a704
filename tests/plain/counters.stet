// The simulated hardware. Each core counts the ticks that it has run, busy or idle, and interrupts
// when its counter reaches a chosen reading.
//
// A core runs alone, or in rounds in which each core takes one tick, in order. The rounds are
// counted once for all the cores, so any number of quiet ones pass in constant time.

import ./kernel { Refusal }
import ./tournament { Tournament }
import /src/units { Ticks, max_ticks }

pub const no_interrupt = Int.max_value()  // No counter gets this far.

pub type Counters {
  pub readonly rounds: Int = 0,  // How many rounds are complete.
  turn: Int = 0,  // How many cores have ticked in a round that an interrupt has paused.
  solo: List<Int>,  // The ticks that each core has run alone.
  most_solo: Int = 0,
  capacity: Int,  // The cores share max_ticks equally, so that no total can pass it.
  interrupts: List<Int>,
  interrupt_rounds: Tournament,  // The round in which each core will interrupt.
  is_stale: Bool = false,  // A core that runs alone leaves `interrupt_rounds` to be rebuilt later.
}

pub fn Counters.new(cores: Int) -> Counters {
  Counters {
    solo: List.filled(cores, 0),
    capacity: max_ticks / cores,
    interrupts: List.filled(cores, no_interrupt),
    interrupt_rounds: Tournament.new(cores),
  }
}

pub fn Counters.at(self, core: Int) -> Int {
  claim result == @reading(core)

  @solo[core] + @rounds + Int(core < @turn)
}

pub fn Counters.set_interrupt(edit self, core: Int, reading: Int) {
  require reading > @at(core)

  @interrupts[core] = reading
  if not @is_stale { @interrupt_rounds.set(core, reading - @solo[core]) }
}

// Returns what a core's counter will read after it has run alone for this long.
pub fn Counters.end_of_solo(self, core: Int, ticks: Ticks) -> Int fails Refusal {
  if not 0 <= core < @solo.size { fail :no_such_core }
  if ticks > @capacity - @at(core) { fail :counter_full }
  @at(core) + ticks
}

// Runs one core until its counter reads `end`, or returns true as soon as it interrupts.
pub fn Counters.run_solo(edit self, core: Int, end: Int) -> Bool {
  solo = min(end, @interrupts[core]) - @rounds
  @solo[core] = solo
  @most_solo = max(@most_solo, solo)
  @is_stale = true
  @interrupts[core] <= end
}

// Returns how many rounds will be complete after this many more.
pub fn Counters.end_of_rounds(self, ticks: Ticks) -> Int fails Refusal {
  if ticks > @capacity - @rounds - @most_solo { fail :counter_full }
  @rounds + ticks
}

// Runs until `end` rounds are complete, or returns the first core that interrupts. Set that core's
// next interrupt, and call this again until it returns none.
pub fn Counters.run_rounds(edit self, end: Int) -> Int? {
  if @is_stale {
    @interrupt_rounds.set_all(@solo.size, core => @interrupts[core] - @solo[core])
    @is_stale = false
  }

  round = @interrupt_rounds.smallest()
  if round > end {
    (@rounds, @turn) = (end, 0)
    return none
  }

  core = @interrupt_rounds.winner()
  (@rounds, @turn) = (round - 1, core + 1)
  core
}

pub spec fn Counters.reading(self, core: Int) -> Int {
  (@solo.get(core) else 0) + @rounds + if core < @turn { 1 } else { 0 }
}
