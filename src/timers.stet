// The rounds in which each core has something to do.
//
// Threads come and go far more often than runs start, so nothing is kept in order. A change is a
// few stores, and a run finds its cores by a vector scan. Floors let it skip the quiet blocks.
//
// Most interrupts would be refills, which nobody can see until the run is over. So a core that has
// its process's reserve to itself gets all of it as a loan, and needs no interrupt until that has
// been spent. Its refills from the loan are made as the run ends, for a whole block at once.

import masks
import ./account { Grant, refill, refills_to_spend }
import ./units { Ticks, max_ticks }

const lanes = 64

// No run gets to this round, even after a core has brought it forward by all that it can count.
const idle = 2 * max_ticks + 1

pub type Round = Int where it >= 0
type NearRound = Int where 0 <= it <= idle

type Block {
  alarm_at: [Round; lanes] = [idle; lanes],      // When its thread's next alarm is due.
  runs_out: [NearRound; lanes] = [idle; lanes],  // When it first exceeds its allowance.
  asks_at: [Round; lanes] = [idle; lanes],       // When it has spent its loan too.
  share: [Ticks; lanes] = [0; lanes],            // The allowance that a refill gives it.
}

pub type Timers {
  blocks: List<Block>,
  floors: List<Int>,               // Nothing in a block happens before its floor.
  pub readonly floor: Int = idle,  // And nothing at all happens before this.
} where floors.size == blocks.size

pub fn Timers.new(cores: Int) -> Timers {
  blocks = cores.ceil_div(lanes)
  Timers { blocks: List.filled(blocks, Block {}), floors: List.filled(blocks, idle) }
}

pub inline fn Timers.alarm_at(self, core: Size) -> Round {
  @blocks[core / lanes].alarm_at[core % lanes]
}

pub inline fn Timers.runs_out(self, core: Size) -> Round {
  @blocks[core / lanes].runs_out[core % lanes]
}

pub inline fn Timers.asks_at(self, core: Size) -> Round {
  @blocks[core / lanes].asks_at[core % lanes]
}

pub inline fn Timers.set_alarm(edit self, core: Size, round: Round) {
  @blocks[core / lanes].alarm_at[core % lanes] = round
  @lower_floors(core, round)
}

// Gives a core a new allowance and loan, which start after this round.
pub inline fn Timers.grant(edit self, core: Size, round: Ticks, grant: Grant) {
  runs_out = round + grant.allowance + 1
  edit block = @blocks[core / lanes]
  block.runs_out[core % lanes] = runs_out
  block.asks_at[core % lanes] = runs_out + grant.loan
  block.share[core % lanes] = grant.share
  @lower_floors(core, runs_out)
}

pub inline fn Timers.lend(edit self, core: Size, loan: Int) {
  @blocks[core / lanes].asks_at[core % lanes] += loan
}

// Takes back what's left of a core's loan. Its refills have to be up to date.
pub inline fn Timers.recall(edit self, core: Size) -> Int {
  runs_out = @runs_out(core)
  replace(edit @blocks[core / lanes].asks_at[core % lanes], runs_out) - runs_out
}

pub inline fn Timers.clear(edit self, core: Size) {
  edit block = @blocks[core / lanes]
  block.alarm_at[core % lanes] = idle
  block.runs_out[core % lanes] = idle
  block.asks_at[core % lanes] = idle
}

// When a core runs alone, the rounds stand still, so everything on that core comes sooner.
pub inline fn Timers.bring_forward(edit self, core: Size, ticks: Ticks) {
  edit block = @blocks[core / lanes]
  block.alarm_at[core % lanes] -= ticks
  block.runs_out[core % lanes] -= ticks
  block.asks_at[core % lanes] -= ticks
  @lower_floors(core, min(@alarm_at(core), @runs_out(core)))
}

// Replaces `due` with the cores that have an alarm, or need their account, in or before this round.
pub simd fn Timers.find_due(self, round: Ticks, edit due: List<Size>) {
  due.clear()
  for index, block in @blocks {
    if @floors[index] > round { continue }
    var found = lanes_due(round, lane => min(block.alarm_at[lane], block.asks_at[lane]))
    while found != 0 {
      due.push(index * lanes + masks.first_set_bit(found))
      found = masks.clear_first_set_bit(found)
    }
  }
}

// Returns how many more refills it takes to spend a core's loan.
pub inline fn Timers.refills_left(self, core: Size) -> Int {
  refills_to_spend(@asks_at(core) - @runs_out(core), @blocks[core / lanes].share[core % lanes])
}

// Makes a core's refills from its loan, up to this round, and returns how many there were.
pub inline fn Timers.refill(edit self, core: Size, round: Int) -> Int {
  @blocks[core / lanes].refill(core % lanes, round)
}

// Does the same for all the cores, after a run that has handled every interrupt up to this round.
pub simd fn Timers.refill_all(edit self, round: Ticks) -> Int {
  var refills = 0, lowest = idle
  for index in 0..@blocks.size {
    if @floors[index] <= round {
      @floors[index] = @blocks[index].refill_all(round, edit refills)
    }

    lowest = min(lowest, @floors[index])
  }

  @floor = lowest
  refills
}

inline fn Timers.lower_floors(edit self, core: Size, round: Int) {
  if round < @floors[core / lanes] {
    @floors[core / lanes] = round
    @floor = min(@floor, round)
  }
}

inline fn Block.refill(edit self, lane: Size, round: Int) -> Int {
  runs_out = @runs_out[lane]
  (refills, drawn) = refill(max(0, round - runs_out + 1), @asks_at[lane] - runs_out, @share[lane])
  @runs_out[lane] = runs_out + drawn
  refills
}

// Returns the block's new floor.
inline fn Block.refill_all(edit self, round: Ticks, edit refills: Int) -> Int {
  // One refill is all that most cores need.
  refills += lanes_due(round, lane => @runs_out[lane]).count_ones()
  for lane in 0..lanes {
    runs_out = @runs_out[lane]
    refilled = min(runs_out + @share[lane] + 1, @asks_at[lane])
    @runs_out[lane] = if runs_out <= round { refilled } else { runs_out }
  }

  var behind = lanes_due(round, lane => @runs_out[lane])
  while behind != 0 {
    refills += @refill(masks.first_set_bit(behind), round)
    behind = masks.clear_first_set_bit(behind)
  }

  var floor = idle
  for lane in 0..lanes { floor = min(floor, min(@alarm_at[lane], @runs_out[lane])) }
  floor
}

// Returns a bit for each lane whose time is in or before this round. With lanes this wide, going by
// columns takes half the instructions of `masks.bitmask_x64`.
inline fn lanes_due(round: Ticks, time_of: fn(masks.Lane64) -> Int) -> u64 {
  var columns = [u64(0); 8], due: u64 = 0
  for row in 0..8 {
    bit = u64(1) << (8 * row)
    for column in 0..8 {
      columns[column] |= if time_of(8 * row + column) <= round { bit } else { 0 }
    }
  }

  for column in 0..8 { due |= columns[column] <<% column }
  due
}
