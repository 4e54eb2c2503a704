// The round in which each core will next interrupt.
//
// Threads come and go far more often than runs start, so nothing is kept in order. A change is a
// store, and a run finds its cores by a vector scan. Floors let it skip the blocks that have none.

import masks

const block_size = 64
const no_interrupt = Int.max_value()

pub type Interrupts {
  rounds: List<Int>,  // Padded to whole blocks.
  floors: List<Int>,  // No core in a block interrupts before the block's floor.
  pub readonly floor: Int = no_interrupt,  // And none interrupts before this.
}

pub fn Interrupts.new(cores: Int) -> Interrupts {
  blocks = cores.ceil_div(block_size)
  Interrupts {
    rounds: List.filled(blocks * block_size, no_interrupt),
    floors: List.filled(blocks, no_interrupt),
  }
}

pub inline fn Interrupts.at(self, core: Size) -> Int { @rounds[core] }

pub inline fn Interrupts.set(edit self, core: Size, round: Int) {
  @rounds[core] = round
  @floors[core / block_size] = min(@floors[core / block_size], round)
  @floor = min(@floor, round)
}

pub inline fn Interrupts.clear(edit self, core: Size) { @rounds[core] = no_interrupt }

// Replaces `due` with the cores that interrupt in or before this round, in order.
pub simd fn Interrupts.find_due(edit self, last_round: Int, edit due: List<Int>) {
  due.clear()
  var lowest = no_interrupt
  for block, edit floor in @floors {
    if floor <= last_round {
      first = block * block_size
      rounds = @rounds[first..first + block_size]
      var found = masks.bitmask_x64(lane => rounds[lane] <= last_round)

      // Raising a floor costs more than the scan, so it waits until a scan has been wasted.
      if found == 0 { floor = smallest(rounds) }
      while found != 0 {
        due.push(first + masks.first_set_bit(found))
        found = masks.clear_first_set_bit(found)
      }
    }

    lowest = min(lowest, floor)
  }

  @floor = lowest
}

inline fn smallest(rounds: [Int]) -> Int {
  var lowest = no_interrupt
  for round in rounds { lowest = min(lowest, round) }
  lowest
}
