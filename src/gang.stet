// Predicts the sums of a process that's on several cores, without going through their refills.
//
// While the cores all run, they run out in a fixed cycle, each of them once in `share + 1` rounds.
// So the reserve says how many full refills there will be. The next core to run out gets what's
// left, and the sum comes when either that core runs out again, or the one after it does.

import sorted/numbers
import ./account { Account }
import ./rounds { Rounds, Instant }
import ./timers { Timers }

pub type Gang {
  pub readonly cores: List<Int>,  // In order, once there has been a sum.
  pub readonly last_sum: Instant? = none,
  pub readonly next_sum: Instant,
  pub readonly last_to_draw: Int,  // The core that gets what's left of the reserve.
  since: Int,                      // The sum of its cores' `since`.
}

type Tick { round: Int, core: Int }

pub fn Gang.new(
  take cores: List<Int>,
  since: Int,
  account: Account,
  rounds: Rounds,
  timers: Timers,
) -> Gang {
  var cycle = cores.map(core => rounds.instant(timers.runs_out(core), core))
  numbers.sort_ints(edit cycle)
  (next_sum, last_to_draw) = predict(account, rounds, place => Tick {
    round: rounds.round_of(cycle[place]),
    core: rounds.core_of(cycle[place]),
  })

  Gang { cores, next_sum, last_to_draw, since }
}

// Returns the ticks that the process has spent on these cores, for a sum that `restart` has to
// follow.
pub fn Gang.spent(edit self, rounds: Rounds) -> Int {
  if @last_sum is none { numbers.sort_ints(edit @cores) }
  (rounds.current - 1) * @cores.size + @count_ticked(rounds) - @since
}

// Predicts the next sum after a split. The allowances are all the same, so the cycle is in order of
// cores, and starts with the first that has yet to tick.
pub fn Gang.restart(edit self, account: Account, rounds: Rounds) {
  @last_sum = rounds.now
  (ticked, size) = (@count_ticked(rounds), @cores.size)
  (@next_sum, @last_to_draw) = predict(account, rounds, place => {
    laps = Int(ticked + place >= size)
    Tick {
      round: rounds.current + account.share + laps,
      core: @cores[ticked + place - laps * size],
    }
  })
}

// Returns how many of the gang's cores have had their tick in this round.
fn Gang.count_ticked(self, rounds: Rounds) -> Int {
  @cores.partition_point(core => core <= rounds.core_of(rounds.now))
}

// Returns `next_sum` and `last_to_draw`, given the tick at each place in the first cycle.
inline fn predict(
  account: Account,
  rounds: Rounds,
  first_cycle: fn(Int) -> Tick,
) -> (Instant, Int) {
  (draw, size) = (account.share + 1, Int(account.running))
  (full_refills, left) = (account.reserve / draw, account.reserve % draw)
  (delay, place) = (full_refills / size * draw, full_refills % size)
  laps = Int(place + 1 == size)
  (last, next) = (first_cycle(place), first_cycle(place + 1 - laps * size))
  last_runs_out = rounds.instant(last.round + delay + left, last.core)
  next_runs_out = rounds.instant(next.round + delay + laps * draw, next.core)
  (min(last_runs_out, next_runs_out), last.core)
}
