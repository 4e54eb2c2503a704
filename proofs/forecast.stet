// What a gang's prediction means. This is only for proofs, and none of it is compiled.
//
// A forecast gives each core the part of the reserve that its refills would draw. It's right if
// those parts add up to the reserve, and the next sum comes as the first core goes past its part.

import ../src/account { Account }
import ../src/gang { Prediction }
import ../src/roster { is_ascending }
import ../src/rounds { Rounds, Turn }
import ../src/timers { Timers }

pub spec data Forecast {
  members: List<Int>,
  since: Int,
  account: Account,  // These two are as they were when it was made.
  rounds: Rounds,
  timers: Timers,  // As they were when the gang was formed.
  last_sum: Int?,
  cycle: List<Turn>,  // When each core first runs out, in order.
}

pub spec fn Forecast.is_made_from(
  self,
  members: [Int],
  since: Int,
  account: Account,
  rounds: Rounds,
) -> Bool {
  @members == members and @since == since and identical(@account, account) and @rounds == rounds
}

// The round in which a core first exceeds its allowance.
pub spec fn Forecast.runs_out(self, core: Int) -> Int {
  sum = @last_sum else return @timers.at(core).runs_out
  @rounds.turn(sum).run_by(core) + @account.share + 1
}

// A gang has several cores. None of them has run out yet, and none has more than a share.
pub spec fn Forecast.is_steady(self) -> Bool {
  opaque

  @members.size == @account.running >= 2
    and @rounds.current <= @rounds.capacity
    and has_no_repeats(@members)
    and every core in @members {
      0 <= core < @rounds.instants_per_round and @is_in_first_cycle(@runs_out(core), core)
    }
}

pub spec fn Forecast.is_in_first_cycle(self, round: Int, core: Int) -> Bool {
  0 < round - @rounds.turn(@rounds.now).run_by(core) <= @account.share + 1
}

pub spec fn has_no_repeats(cores: [Int]) -> Bool {
  every later in 0..cores.size {
    every earlier in 0..later { cores[earlier] != cores[later] }
  }
}

// A round that no run can reach may stand for a later one.
pub spec fn Forecast.has_true_cycle(self) -> Bool {
  opaque

  is_permutation(@cycle.map(turn => turn.core), @members)
    and (every later in 0..@cycle.size {
      every earlier in 0..later { not @cycle[later].is_before(@cycle[earlier]) }
    })
    and every turn in @cycle {
      turn.round == @runs_out(turn.core) or @rounds.capacity < turn.round <= @runs_out(turn.core)
    }
}

pub spec fn Forecast.next_sum(self) -> Int {
  opaque

  first_end(@account, @rounds, @turn_at(last_place(@account)), @turn_at(next_place(@account)))
}

pub spec fn Forecast.last_to_draw(self) -> Int {
  opaque

  @turn_at(last_place(@account)).core
}

pub spec fn Forecast.last_draw(self) -> Int {
  opaque

  last_draw_of(@account, @rounds, @turn_at(last_place(@account)))
}

pub spec fn Forecast.predicts(self, prediction: Prediction) -> Bool {
  if @is_steady() {
    @has_true_cycle()
      and prediction.next_sum == @next_sum()
      and prediction.last_to_draw == @last_to_draw()
      and prediction.last_draw == @last_draw()
  }
}

// How much of the reserve a core's refills draw before the next sum.
pub spec fn Forecast.part(self, core: Int) -> Int {
  opaque

  claim result >= 0

  part_at(@account, @cycle.find_where(turn => turn.core == core) else 0)
}

// The next sum isn't late, and isn't needlessly early.
pub proof fn a_gang_sums_when_its_reserve_is_spent(gang: Forecast) {
  require gang.is_steady() and gang.has_true_cycle()

  spec (sum, share) = (gang.rounds.turn(gang.next_sum()), gang.account.share)

  claim gang.next_sum() > gang.rounds.now and gang.members.has(sum.core)
  claim gang.members.has(gang.last_to_draw())

  // The cores share out the whole reserve, and all but one of them draw it in full refills.
  claim gang.members.sum(core => gang.part(core)) == gang.account.reserve
  claim every core in gang.members {
    gang.part(core) >= 0 and (core == gang.last_to_draw() or gang.part(core) % (share + 1) == 0)
  }

  // No core goes past its part before the sum.
  claim every core in gang.members {
    end = Turn { round: gang.runs_out(core) + gang.part(core), core }
    end.round > gang.rounds.capacity or not end.is_before(sum)
  }

  // By then, a core that has drawn on the reserve has no more than a share left.
  claim every core in gang.members {
    if sum.round <= gang.rounds.capacity and gang.part(core) > 0 {
      gang.runs_out(core) + gang.part(core) <= sum.run_by(core) + share + 1
    }
  }

  cores_have_the_parts_of_their_places(gang)
  parts_add_up(gang.account)
  the_first_place_to_end_is_the_sum(gang)
}

// The place in the cycle of the core that gets what's left after the full refills.
pub spec fn last_place(account: Account) -> Int {
  opaque

  claim 0 <= result < max(account.running, 1)

  account.reserve / (account.share + 1) % max(account.running, 1)
}

pub spec fn next_place(account: Account) -> Int {
  if last_place(account) + 1 == account.running { 0 } else { last_place(account) + 1 }
}

spec fn part_at(account: Account, place: Int) -> Int {
  (draw, last) = (account.share + 1, last_place(account))
  full_cycles = account.reserve / draw / max(account.running, 1)
  full_cycles * draw
    + if place < last { draw } else if place == last { account.reserve % draw } else { 0 }
}

pub spec fn Forecast.turn_at(self, place: Int) -> Turn {
  @cycle.get(place) else Turn { round: 0, core: 0 }
}

// The first instant at which the core at the last place, or the next one, goes past its part.
pub spec fn first_end(account: Account, rounds: Rounds, last: Turn, next: Turn) -> Int {
  opaque

  min(
    rounds.instant_of(last.round + part_at(account, last_place(account)), last.core),
    rounds.instant_of(next.round + part_at(account, next_place(account)), next.core),
  )
}

// The instant at which the core at the last place draws what's left.
pub spec fn last_draw_of(account: Account, rounds: Rounds, last: Turn) -> Int {
  opaque

  rounds.instant_of(last.round + part_at(account, last_place(account) + 1), last.core)
}

// The forecast after a split, given the cores in order, and how many have ticked in this round.
pub spec fn Forecast.restarted(
  self,
  account: Account,
  rounds: Rounds,
  cores: [Int],
  ticked: Int,
) -> Forecast {
  opaque

  require 0 <= ticked <= cores.size
  claim result.is_made_from(@members, @since, account, rounds) and result.last_sum == rounds.now
  claim result.cycle.size == cores.size and every place, turn in result.cycle {
    core =
      cores[if ticked + place < cores.size { ticked + place } else { ticked + place - cores.size }]
    turn == Turn { round: rounds.turn(rounds.now).run_by(core) + account.share + 1, core }
  }

  cycle = (cores[ticked..] + cores[..ticked]).map(core => Turn {
    round: rounds.turn(rounds.now).run_by(core) + account.share + 1,
    core,
  })

  Forecast { ..self, account, rounds, last_sum: rounds.now, cycle }
}

pub proof fn sorting_gives_the_cycle(gang: Forecast, instants: [Int]) {
  claim if gang.is_steady()
      and (every at in 1..instants.size { instants[at - 1] <= instants[at] })
      and is_permutation(
        instants,
        gang.members.map(core => gang.rounds.instant_of(gang.runs_out(core), core)),
      )
      and gang.cycle == instants.map(instant => gang.rounds.turn(instant)) {
    gang.has_true_cycle()
  } by {
    unsorted = gang.members.map(core => gang.rounds.instant_of(gang.runs_out(core), core))
    permutation_map(instants, unsorted, instant => gang.rounds.turn(instant).core)
    prove unsorted.map(instant => gang.rounds.turn(instant).core) == gang.members
    prove instants.map(instant => gang.rounds.turn(instant).core)
      == gang.cycle.map(turn => turn.core)
  }
}

pub proof fn rotating_gives_the_cycle(
  before: Forecast,
  account: Account,
  rounds: Rounds,
  cores: [Int],
  ticked: Int,
) {
  require 0 <= ticked <= cores.size
    and is_ascending(cores)
    and is_permutation(cores, before.members)
  require every at, core in cores { (at < ticked) == (core <= rounds.turn(rounds.now).core) }
  claim before.restarted(account, rounds, cores, ticked).has_true_cycle()

  gang = before.restarted(account, rounds, cores, ticked)
  prove gang.cycle.map(turn => turn.core) == cores[ticked..] + cores[..ticked]

  // Each of those two runs is in order, and the second comes a round later.
  prove every later in 0..cores.size {
    every earlier in 0..later { cores[earlier] <= cores[later] }
  }
}

pub proof fn counting_gives_the_ticks(members: [Int], cores: [Int], now: Turn, ticked: Int) {
  require 0 <= ticked <= cores.size and is_permutation(cores, members)
  require every at, core in cores { (at < ticked) == (core <= now.core) }
  claim members.sum(core => now.run_by(core)) == (now.round - 1) * cores.size + ticked

  permutation_sum(cores, members, core => now.run_by(core))
  prove every count in 0..cores.size + 1 {
    cores[..count].sum(core => now.run_by(core)) == (now.round - 1) * count + min(count, ticked)
  }
}

proof fn cores_have_the_parts_of_their_places(gang: Forecast) {
  require gang.is_steady() and gang.has_true_cycle()
  claim gang.cycle.size == gang.members.size
  claim every place, turn in gang.cycle {
    gang.members.has(turn.core) and gang.part(turn.core) == part_at(gang.account, place)
  }

  claim every core in gang.members {
    any turn in gang.cycle { turn.core == core }
  }

  claim every later in 0..gang.cycle.size {
    every earlier in 0..later { gang.cycle[earlier].core != gang.cycle[later].core }
  }

  claim gang.members.sum(core => gang.part(core))
    == range_list(0, gang.cycle.size).sum(place => part_at(gang.account, place))

  cores = gang.cycle.map(turn => turn.core)
  permutation_distinct(cores, gang.members, core => core)

  // The parts can be added up in the cycle's order.
  permutation_sum(cores, gang.members, core => gang.part(core))

  // The sums agree place by place. A user's release needs this step, as slow/claims.sh shows.
  prove every count in 0..cores.size + 1 {
    cores[..count].sum(core => gang.part(core))
      == range_list(0, count).sum(place => part_at(gang.account, place))
  }
}

proof fn parts_add_up(account: Account) {
  require account.running >= 1
  claim range_list(0, account.running).sum(place => part_at(account, place)) == account.reserve

  (draw, last) = (account.share + 1, last_place(account))
  delay = account.reserve / draw / account.running * draw
  prove every count in 0..account.running + 1 {
    range_list(0, count).sum(place => part_at(account, place))
      == count * delay
        + min(count, last) * draw
        + if count > last { account.reserve % draw } else { 0 }
  }
}

proof fn the_first_place_to_end_is_the_sum(gang: Forecast) {
  require gang.is_steady() and gang.has_true_cycle()

  spec sum = gang.rounds.turn(gang.next_sum())

  claim gang.next_sum() > gang.rounds.now and gang.members.has(sum.core)
  claim every place, turn in gang.cycle {
    part = part_at(gang.account, place)
    end = Turn { round: turn.round + part, core: turn.core }
    (end.round > gang.rounds.capacity or not end.is_before(sum))
      and if sum.round <= gang.rounds.capacity and part > 0 {
        turn.round <= sum.round and end.round <= sum.run_by(turn.core) + gang.account.share + 1
      }
  }

  // The whole first cycle lies within one draw, so no place can lap another.
  prove every turn in gang.cycle {
    0 <= turn.core < gang.rounds.instants_per_round
      and gang.is_in_first_cycle(turn.round, turn.core)
  }
}

// The parts of these cores, and of the last to draw, whether or not it's among them.
pub spec fn Forecast.owed_to(self, cores: [Int]) -> Int {
  claim result >= @part(@last_to_draw())

  @part(@last_to_draw()) + cores.sum(core => if core == @last_to_draw() { 0 } else { @part(core) })
}

pub proof fn the_last_part_is_the_rest(gang: Forecast, cores: [Int]) {
  require gang.is_steady() and gang.has_true_cycle() and is_permutation(cores, gang.members)
  claim gang.owed_to(cores) == gang.account.reserve

  a_gang_sums_when_its_reserve_is_spent(gang)
  last = gang.last_to_draw()

  // `owed_to` only takes the last core's part out of the sum, and adds it back.
  sum_differs_at(
    gang.members,
    gang.members.find(last) else 0,
    core => gang.part(core),
    core => if core == last { 0 } else { gang.part(core) },
  )
}

// What a core's refills have drawn by an instant, if they were all full ones.
pub spec fn Forecast.drawn_by(self, core: Int, now: Int) -> Int {
  whole_refills(@rounds.turn(now).run_by(core) + 1 - @runs_out(core), @account.share + 1)
}

spec fn whole_refills(over: Int, draw: Int) -> Int {
  opaque

  claim if draw > 0 { result >= max(0, over) }

  if over <= 0 or draw <= 0 { 0 } else { (over + draw - 1) / draw * draw }
}

proof fn the_fewest_refills_are_made(over: Int, draw: Int, count: Int) {
  require draw > 0 and count >= 0
  claim if over <= count * draw { whole_refills(over, draw) <= count * draw }
  claim if over > count * draw - draw { whole_refills(over, draw) >= count * draw }
}

pub proof fn refills_are_full_until_the_last_draw(gang: Forecast, now: Int) {
  require gang.is_steady() and gang.has_true_cycle()
  require now >= 0 and gang.rounds.turn(now).round <= gang.rounds.capacity
  claim (now < gang.last_draw())
    == (gang.members.sum(core => gang.drawn_by(core, now)) <= gang.account.reserve)
  claim if now < gang.last_draw() { now < gang.next_sum() }

  a_gang_sums_when_its_reserve_is_spent(gang)
  cores_have_the_parts_of_their_places(gang)
  last = gang.last_to_draw()
  prove every place, turn in gang.cycle {
    if now < gang.last_draw() {
      gang.drawn_by(turn.core, now) <= gang.part(turn.core)
    } else {
      gang.drawn_by(turn.core, now) >= gang.part(turn.core) + Int(turn.core == last)
    }
  } by {
    a_place_draws_its_part_by_the_last_draw(gang, now, place)
  }

  if now < gang.last_draw() {
    sum_le(gang.members, core => gang.drawn_by(core, now), core => gang.part(core))
  } else {
    sum_le(
      gang.members,
      core => gang.part(core) + Int(core == last),
      core => gang.drawn_by(core, now),
    )
    sum_differs_at(
      gang.members,
      gang.members.find(last) else 0,
      core => gang.part(core) + Int(core == last),
      core => gang.part(core),
    )
  }
}

proof fn a_place_draws_its_part_by_the_last_draw(gang: Forecast, now: Int, place: Int) {
  require gang.is_steady() and gang.has_true_cycle() and 0 <= place < gang.cycle.size
  require now >= 0 and gang.rounds.turn(now).round <= gang.rounds.capacity

  spec (drawn, part) = (gang.drawn_by(gang.cycle[place].core, now), part_at(gang.account, place))
  claim if now < gang.last_draw() {
    drawn <= part
  } else {
    drawn >= part + Int(place == last_place(gang.account))
  }

  cores_have_the_parts_of_their_places(gang)
  (account, turn) = (gang.account, gang.rounds.turn(now))
  (own, last, draw) = (gang.cycle[place], gang.cycle[last_place(account)], account.share + 1)
  laps = account.reserve / draw / account.running
  over = turn.run_by(own.core) + 1 - gang.runs_out(own.core)
  the_fewest_refills_are_made(over, draw, laps)
  the_fewest_refills_are_made(over, draw, laps + 1)
  prove gang.is_in_first_cycle(gang.runs_out(own.core), own.core)
  prove gang.is_in_first_cycle(gang.runs_out(last.core), last.core) and gang.rounds.has(last)
  prove gang.last_draw() == gang.rounds.instant_of(last.round + laps * draw, last.core)
  prove (now < gang.last_draw()) == (turn.run_by(last.core) < last.round + laps * draw)
}
