// The time that one process has used, and how much more its cores may use without a sum.
//
// A tick only moves its core's counter. The account remembers where each counter stood when the
// process came onto that core, so the total takes a sum over those cores.
//
// To make sums rare, the time that's left below a ceiling is split up. Half goes to the running
// cores as allowances, and half is kept in reserve. A core that runs out, or that the process comes
// onto, draws on the reserve, and a core that it leaves gives back what it didn't use. Only a core
// that runs out when the reserve is empty needs a sum, and by then half the time has been used.

import ./counters { Counters }
import /src/units { Ticks }

// A process's stay on one core. It may run `allowance` ticks from the counter's reading `since`.
pub data Stay { core: Int, since: Int, allowance: Int }

pub type Account {
  pub readonly banked: Int = 0,  // All the ticks that aren't part of a current stay.
  pub readonly stays: List<Stay> = [],
  ceiling: Int? = none,  // The highest total that needs no check. Without an alarm there's none.
  budget: Int = 0,       // The time that was left below the ceiling at the last split.
  width: Int = 1,        // The most cores that any split has found the process on.
  share: Int = 0,        // How much a core draws at a time.
  reserve: Int = 0,
}
  // Moving allowances around never makes time or loses it.
  claim if @ceiling is some(ceiling) {
    @banked + @reserve + @stays.sum(stay => stay.allowance) == ceiling
  }

  // As many as `width` cores hold no more than half the budget between them.
  claim @reserve >= 0 and @share >= 0 and @width >= 1 and 2 * @share * @width <= @budget
  claim every stay in @stays { 0 <= stay.allowance <= @share }

pub fn Account.new() -> Account {
  claim result.banked == 0 and result.stays.is_empty()

  Account {}
}

// Adds up the process's total. This is the global sum.
pub fn Account.sum(self, counters: Counters) -> Int {
  claim result == @total(counters)

  @banked + @stays.sum(stay => counters.at(stay.core) - stay.since)
}

// Returns the reading of its core's counter at which a stay first exceeds its allowance.
pub fn Account.runs_out_at(self, slot: Size) -> Int? {
  claim (result is none) == (@ceiling is none)

  if @ceiling is none { return none }
  @stays[slot].since + @stays[slot].allowance + 1
}

// Starts a stay on a core, and returns its slot in `stays`.
pub fn Account.join(edit self, core: Int, counters: Counters) -> Size {
  claim @total(counters) == (old self).total(counters) and @has_same_split(old self)
  claim result == old @stays.size and @stays.size == result + 1 and @stays[result].core == core
  claim @stays[..result] == old @stays and @stays[result].spent(counters) == 0

  allowance = draw(edit @reserve, @share)
  @stays.push(Stay { core, since: counters.at(core), allowance })
  @stays.size - 1
}

// Ends a stay, banks its ticks and returns the rest of its allowance to the reserve. The last stay
// moves into its slot.
pub fn Account.leave(edit self, slot: Size, counters: Counters) {
  claim @total(counters) == (old self).total(counters) and @has_same_split(old self)
  claim @stays == (old @stays).swap_removed(slot)

  stay = @stays.swap_remove(slot)
  spent = counters.at(stay.core) - stay.since
  @banked += spent
  if @ceiling is none { return }
  if spent > stay.allowance {
    panic("a core that runs out is dealt with before its thread leaves")
  }

  @reserve += stay.allowance - spent
}

// Renews a stay that has just run out, from the reserve. Returns false if a sum is needed instead.
pub fn Account.refill(edit self, slot: Size, counters: Counters) -> Bool {
  require @runs_out_at(slot) == counters.at(@stays[slot].core)
  claim result == (old @reserve > 0)
  claim @total(counters) == (old self).total(counters) and @has_same_split(old self)

  if @reserve == 0 { return false }
  stay = @stays[slot]
  @banked += stay.allowance + 1
  @reserve -= 1  // This pays for the tick that went past the allowance.
  allowance = draw(edit @reserve, @share)
  @stays[slot] = Stay { core: stay.core, since: counters.at(stay.core), allowance }
  true
}

// Gives out new allowances, so that a core runs out no later than `tolerance` after the deadline.
pub fn Account.split(edit self, counters: Counters, total: Int, deadline: Int?, tolerance: Ticks) {
  require if deadline is some(due) { due > total }
  claim @total(counters) == total and @stays.size == old @stays.size <= @width
  claim if deadline is some(due) {
    @ceiling == due + tolerance - 1 and @budget == due + tolerance - 1 - total
  } else {
    @ceiling is none
  }

  @ceiling = deadline.map(due => due + tolerance - 1)
  @budget = if @ceiling is some(ceiling) { ceiling - total } else { 0 }

  // The width never shrinks. If it did, threads that sleep and wake together would empty the
  // reserve each time they woke, without having used any of it.
  @width = max(@width, @stays.size)
  share = @budget / (2 * @width)
  @share = share
  @banked = total
  @reserve = @budget - share * @stays.size
  for edit stay in @stays {
    stay = Stay { core: stay.core, since: counters.at(stay.core), allowance: share }
  }
}

fn draw(edit reserve: Int, share: Int) -> Int {
  drawn = min(reserve, share)
  reserve -= drawn
  drawn
}

// While no core has run out, the total hasn't passed the ceiling, so no alarm is late.
pub proof fn no_alarm_is_missed(account: Account, counters: Counters) {
  require every slot, stay in account.stays {
    account.runs_out_at(slot) is some(runs_out) and counters.reading(stay.core) < runs_out
  }

  claim if account.ceiling is some(ceiling) { account.total(counters) <= ceiling }
}

// When a refill asks for a sum, at most half of the last split's time is left, unless the process
// is on more cores than any split has found it on.
pub proof fn each_sum_halves_the_time_left(account: Account, counters: Counters) {
  require account.reserve == 0 and account.stays.size <= account.width
  require every stay in account.stays { stay.spent(counters) >= 0 }
  claim if account.ceiling is some(ceiling) {
    2 * (ceiling - account.total(counters)) <= account.budget
  }
}

pub spec fn Account.total(self, counters: Counters) -> Int {
  @banked + @stays.sum(stay => stay.spent(counters))
}

spec fn Account.has_same_split(self, other: Account) -> Bool {
  @ceiling == other.ceiling and @budget == other.budget and @width == other.width
}

spec fn Stay.spent(self, counters: Counters) -> Int { counters.reading(@core) - @since }
