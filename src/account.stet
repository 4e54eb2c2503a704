// The time that one process has used.
//
// A tick only moves its core's counter. The account remembers where each counter stood when the
// process came onto that core, so the total takes a sum over those cores.

// A process's stay on one core. `since` is a reading of that core's counter.
pub data Stay { core: Int, since: Int }

pub type Account {
  pub readonly banked: Int,  // All the ticks that aren't part of a current stay.
  pub readonly stays: List<Stay>,
}

pub fn Account.new() -> Account {
  claim result.banked == 0 and result.stays.is_empty()

  Account { banked: 0, stays: [] }
}

// Adds up the process's total. This is the global sum.
pub fn Account.sum(self, counters: [Int]) -> Int {
  claim result == @total(counters)

  @banked + @stays.sum(stay => counters[stay.core] - stay.since)
}

// Starts a stay on a core, and returns its slot in `stays`.
pub fn Account.join(edit self, core: Int, counters: [Int]) -> Size {
  claim @total(counters) == (old self).total(counters)
  claim result == old @stays.size and @stays.size == result + 1 and @stays[result].core == core

  @stays.push(Stay { core, since: counters[core] })
  @stays.size - 1
}

// Ends a stay, and banks its ticks. The last stay moves into its slot.
pub fn Account.leave(edit self, slot: Size, counters: [Int]) {
  claim @total(counters) == (old self).total(counters)
  claim @stays == (old @stays).swap_removed(slot)

  stay = @stays.swap_remove(slot)
  @banked += counters[stay.core] - stay.since
}

pub spec fn Account.total(self, counters: [Int]) -> Int {
  @banked + @stays.sum(stay => stay.spent(counters))
}

spec fn Stay.spent(self, counters: [Int]) -> Int { (counters.get(@core) else @since) - @since }
