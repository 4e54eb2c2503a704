// The rounds in which each core has something to do.
//
// Threads come and go far more often than runs start, so nothing is kept in order. A change is a
// few stores, and a run finds its cores by a vector scan. Floors let it skip the quiet blocks.
//
// Most interrupts would be refills, which nobody can see until the run is over. So a core that has
// its process's reserve to itself gets all of it as a loan, and needs no interrupt until that has
// been spent. Its refills from the loan are made as the run ends, for a whole block at once.

import masks
import ./account { Budget, Grant, drawn_by_refills, refill, refills_to_spend }
import ./units { Ticks, max_ticks }

const lanes = 64

// No run gets to this round, even after a core has brought it forward by all that it can count.
pub const idle = 2 * max_ticks + 1

pub type Round = Int where it >= 0
type NearRound = Int where 0 <= it <= idle

type Block {
  alarm_at: [Round; lanes] = [idle; lanes],      // When its thread's next alarm is due.
  runs_out: [NearRound; lanes] = [idle; lanes],  // When it first exceeds its allowance.
  asks_at: [Round; lanes] = [idle; lanes],       // When it has spent its loan too.
  share: [Ticks; lanes] = [0; lanes],            // The allowance that a refill gives it.
}
  claim every lane in 0..lanes { @runs_out[lane] <= @asks_at[lane] }

pub type Timers {
  blocks: List<Block>,
  floors: List<Int>,               // Nothing in a block happens before its floor.
  pub readonly floor: Int = idle,  // And nothing at all happens before this.
} where floors.size == blocks.size
  claim every index, block in @blocks {
    @floor <= @floors[index] and block.has_floor(@floors[index])
  }

// One core's part of a block.
pub spec data Timer { alarm_at: Int, runs_out: Int, asks_at: Int, share: Int }

pub fn Timers.new(cores: Int) -> Timers {
  claim every core: Size { result.at(core) == Timer.idle(share: 0) }

  blocks = cores.ceil_div(lanes)
  Timers { blocks: List.filled(blocks, Block {}), floors: List.filled(blocks, idle) }
}

pub inline fn Timers.alarm_at(self, core: Size) -> Round {
  claim result == @at(core).alarm_at

  @blocks[core / lanes].alarm_at[core % lanes]
}

pub inline fn Timers.runs_out(self, core: Size) -> Round {
  claim result == @at(core).runs_out

  @blocks[core / lanes].runs_out[core % lanes]
}

pub inline fn Timers.asks_at(self, core: Size) -> Round {
  claim result == @at(core).asks_at

  @blocks[core / lanes].asks_at[core % lanes]
}

pub inline fn Timers.set_alarm(edit self, core: Size, round: Round) {
  claim @only_sets(old self, core, Timer { ..(old self).at(core), alarm_at: round })

  @lower_floors(core, round)
  @blocks[core / lanes].alarm_at[core % lanes] = round
}

// Gives a core a new allowance and loan, which start after this round.
pub inline fn Timers.grant(edit self, core: Size, round: Ticks, grant: Grant) {
  claim @only_sets(old self, core, (old self).at(core).granted(round, grant))

  runs_out = round + grant.allowance + 1
  @lower_floors(core, runs_out)
  edit block = @blocks[core / lanes]
  block.runs_out[core % lanes] = runs_out
  block.asks_at[core % lanes] = runs_out + grant.loan
  block.share[core % lanes] = grant.share
}

pub inline fn Timers.lend(edit self, core: Size, loan: Budget) {
  spec before = (old self).at(core)
  claim @only_sets(old self, core, Timer { ..before, asks_at: before.asks_at + loan })

  @blocks[core / lanes].asks_at[core % lanes] += loan
}

// Takes back what's left of a core's loan. Its refills have to be up to date.
pub inline fn Timers.recall(edit self, core: Size) -> Int {
  spec before = (old self).at(core)
  claim @only_sets(old self, core, Timer { ..before, asks_at: before.runs_out })
  claim result == before.asks_at - before.runs_out

  runs_out = @runs_out(core)
  replace(edit @blocks[core / lanes].asks_at[core % lanes], runs_out) - runs_out
}

pub inline fn Timers.clear(edit self, core: Size) {
  claim @only_sets(old self, core, Timer.idle((old self).at(core).share))

  edit block = @blocks[core / lanes]
  block.alarm_at[core % lanes] = idle
  block.runs_out[core % lanes] = idle
  block.asks_at[core % lanes] = idle
}

// When a core runs alone, the rounds stand still, so everything on that core comes sooner.
pub inline fn Timers.bring_forward(edit self, core: Size, ticks: Ticks) {
  claim @only_sets(old self, core, (old self).at(core).sooner_by(ticks))

  @lower_floors(core, min(@alarm_at(core), @runs_out(core)) - ticks)
  edit block = @blocks[core / lanes]
  block.alarm_at[core % lanes] -= ticks
  block.runs_out[core % lanes] -= ticks
  block.asks_at[core % lanes] -= ticks
}

// Replaces `due` with the cores that have an alarm, or need their account, in or before this round.
pub simd fn Timers.find_due(self, round: Ticks, edit due: List<Size>) {
  claim every core: Size { due.has(core) == @at(core).is_due(round) }

  due.clear()
  for index, block in @blocks {
    invariant every core: Size {
      due.has(core) == (core / lanes < index and @at(core).is_due(round))
    }

    if @floors[index] > round { continue }
    var found = lanes_due(round, lane => min(block.alarm_at[lane], block.asks_at[lane]))
    while found != 0 {
      invariant every lane in 0..lanes {
        if has_bit(found, lane) { block.at(lane).is_due(round) }
      }

      invariant every core: Size {
        is_done =
          core / lanes < index or (core / lanes == index and not has_bit(found, core % lanes))
        due.has(core) == (is_done and @at(core).is_due(round))
      }

      due.push(index * lanes + masks.first_set_bit(found))
      found = masks.clear_first_set_bit(found)
    }
  }
}

// Returns how many more refills it takes to spend a core's loan.
pub inline fn Timers.refills_left(self, core: Size) -> Int {
  refills_to_spend(@asks_at(core) - @runs_out(core), @blocks[core / lanes].share[core % lanes])
}

// Makes a core's refills from its loan, up to this round, and returns how many there were.
pub inline fn Timers.refill(edit self, core: Size, round: Int) -> Int {
  claim @only_sets(old self, core, (old self).at(core).refilled(round))

  @blocks[core / lanes].refill(core % lanes, round)
}

// Does the same for all the cores, after a run that has handled every interrupt up to this round.
pub simd fn Timers.refill_all(edit self, round: Ticks) -> Int {
  claim every core: Size { @at(core).is_refill_of((old self).at(core), round) }

  var refills = 0, lowest = idle
  for index in 0..@blocks.size {
    invariant every other, block in @blocks {
      before = (old @blocks)[other]
      if other < index { block.is_refill_of(before, round) } else { block == before }
    }

    if @floors[index] <= round {
      @floors[index] = @blocks[index].refill_all(round, edit refills)
    }

    lowest = min(lowest, @floors[index])
  }

  @floor = lowest
  refills
}

inline fn Timers.lower_floors(edit self, core: Size, round: Int) {
  if round < @floors[core / lanes] {
    @floors[core / lanes] = round
    @floor = min(@floor, round)
  }
}

inline fn Block.refill(edit self, lane: Size, round: Int) -> Int {
  claim every other in 0..lanes {
    @at(other)
      == if other == lane { (old self).at(lane).refilled(round) } else { (old self).at(other) }
  }

  runs_out = @runs_out[lane]
  (refills, drawn) = refill(max(0, round - runs_out + 1), @asks_at[lane] - runs_out, @share[lane])
  @runs_out[lane] = runs_out + drawn
  refills
}

// Returns the block's new floor.
inline fn Block.refill_all(edit self, round: Ticks, edit refills: Int) -> Int {
  claim @is_refill_of(old self, round) and @has_floor(result)

  // One refill is all that most cores need.
  refills += lanes_due(round, lane => @runs_out[lane]).count_ones()
  for lane in 0..lanes {
    invariant every other in 0..lanes {
      before = (old @runs_out)[other]
      once = min(before + @share[other] + 1, @asks_at[other])
      @runs_out[other] == if other < lane and before <= round { once } else { before }
    }

    runs_out = @runs_out[lane]
    refilled = min(runs_out + @share[lane] + 1, @asks_at[lane])
    @runs_out[lane] = if runs_out <= round { refilled } else { runs_out }
  }

  var behind = lanes_due(round, lane => @runs_out[lane])
  while behind != 0 {
    invariant every lane in 0..lanes {
      if has_bit(behind, lane) {
        (old @runs_out)[lane] <= @runs_out[lane] <= round
      } else {
        @at(lane).is_refill_of((old self).at(lane), round)
      }
    }

    refills += @refill(masks.first_set_bit(behind), round)
    behind = masks.clear_first_set_bit(behind)
  }

  var floor = idle
  for lane in 0..lanes { floor = min(floor, min(@alarm_at[lane], @runs_out[lane])) }
  floor
}

// Returns a bit for each lane whose time is in or before this round. With lanes this wide, going by
// columns takes half the instructions of `masks.bitmask_x64`.
inline fn lanes_due(round: Ticks, time_of: fn(masks.Lane64) -> Int) -> u64 {
  claim every lane in 0..lanes { has_bit(result, lane) == (time_of(lane) <= round) }

  var columns = [u64(0); 8], due: u64 = 0
  for row in 0..8 {
    bit = u64(1) << (8 * row)
    for column in 0..8 {
      columns[column] |= if time_of(8 * row + column) <= round { bit } else { 0 }
    }
  }

  for column in 0..8 { due |= columns[column] <<% column }
  due
}

pub spec fn Timers.at(self, core: Int) -> Timer {
  opaque

  claim 0 <= result.runs_out <= result.asks_at and result.share >= 0

  // A run that ends before the floor has nothing to do.
  claim min(@floor, idle) <= min(result.alarm_at, result.runs_out)

  if 0 <= core < @blocks.size * lanes {
    @blocks[core / lanes].at(core % lanes)
  } else {
    Timer.idle(0)
  }
}

pub spec fn Timers.only_sets(self, before: Timers, core: Int, timer: Timer) -> Bool {
  every other: Size {
    @at(other) == if other == core { timer } else { before.at(other) }
  }
}

pub spec fn Timer.idle(share: Int) -> Timer {
  Timer { alarm_at: idle, runs_out: idle, asks_at: idle, share }
}

pub spec fn Timer.is_due(self, round: Int) -> Bool { @alarm_at <= round or @asks_at <= round }

pub spec fn Timer.granted(self, round: Int, grant: Grant) -> Timer {
  runs_out = round + grant.allowance + 1
  Timer { ..self, runs_out, asks_at: runs_out + grant.loan, share: grant.share }
}

pub spec fn Timer.sooner_by(self, ticks: Int) -> Timer {
  Timer {
    ..self,
    alarm_at: @alarm_at - ticks,
    runs_out: @runs_out - ticks,
    asks_at: @asks_at - ticks,
  }
}

pub spec fn Timer.refilled(self, round: Int) -> Timer {
  drawn = drawn_by_refills(max(0, round + 1 - @runs_out), @asks_at - @runs_out, @share)
  Timer { ..self, runs_out: @runs_out + drawn }
}

// Refills only turn some of a loan into allowance. That covers the round if the loan can, and
// leaves no more than a share.
pub spec fn Timer.is_refill_of(self, before: Timer, round: Int) -> Bool {
  if before.runs_out > round { return self == before }
  self == Timer { ..before, runs_out: @runs_out }
    and min(round + 1, @asks_at) <= @runs_out <= round + 1 + @share
}

spec fn Block.at(self, lane: Int) -> Timer {
  require 0 <= lane < lanes

  Timer {
    alarm_at: @alarm_at[lane],
    runs_out: @runs_out[lane],
    asks_at: @asks_at[lane],
    share: @share[lane],
  }
}

spec fn Block.has_floor(self, floor: Int) -> Bool {
  every lane in 0..lanes { floor <= @alarm_at[lane] and floor <= @runs_out[lane] }
}

spec fn Block.is_refill_of(self, before: Block, round: Int) -> Bool {
  every lane in 0..lanes { @at(lane).is_refill_of(before.at(lane), round) }
}
