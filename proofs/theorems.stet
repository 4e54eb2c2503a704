// What sound books mean for a process's alarms.

part of books

// While no core is asking, a total hasn't passed its ceiling, so no alarm is late.
pub proof fn no_alarm_is_missed(books: Books, process: Int) {
  require books.is_sound() and books.awaits_all() and 0 <= process < books.holders.size

  spec account = books.account(process)
  claim if account.has_ceiling() { books.total(process) <= account.last_split.ceiling }

  the_time_left_is_with_the_cores(books, process)
  prove every core in books.ring(process) { books.left_to(core) >= 0 } by {
    an_awaited_core_has_time_left(books, core, process)
  }
}

// When one is, the total is one tick past the ceiling at most, which is the end of the tolerance.
pub proof fn no_sum_is_late(books: Books, core: Int, process: Int) {
  require books.is_sound() and books.is_interrupted_by(core) and books.stay(core).process == process

  spec account = books.account(process)
  claim if account.has_ceiling() { books.total(process) <= account.last_split.ceiling + 1 }

  the_time_left_is_with_the_cores(books, process)
  asker = if books.gang(process) is none { core } else { books.rounds.turn(books.rounds.now).core }
  ring = books.ring(process)
  prove every other in ring { books.left_to(other) >= -Int(other == asker) } by {
    an_awaited_core_has_time_left(books, other, process)
  }

  sum_le(ring, other => -Int(other == asker), other => books.left_to(other))
}

// When a core or a gang needs a sum, at most half of the last split's time is left. If the process
// is on more cores than any split has found it on, that grows in proportion.
pub proof fn each_sum_halves_the_time_left(books: Books, core: Int, process: Int) {
  require books.is_sound() and books.is_asking(core) and books.stay(core).process == process
  require books.stay(core).gang is not none or books.account(process).reserve == 0
  claim books.account(process).is_halved_at(books.total(process))

  the_time_left_is_with_the_cores(books, process)
  (ring, account) = (books.ring(process), books.account(process))
  if books.gang(process) is some(gang) { forecast.a_gang_sums_when_its_reserve_is_spent(gang) }
  prove every other in ring { books.left_to(other) <= account.share }
  prove ring.sum(other => books.left_to(other)) <= ring.size * account.share
}

pub proof fn each_core_adds_a_tick_in_each_round(before: Books, after: Books) {
  require before.is_at_rest() and after.is_at_rest() and after.has_run_from(before)

  spec rounds = after.rounds.current - before.rounds.current
  claim after.has_run_all(before, rounds)

  prove every process in 0..after.holders.size {
    if after.ring(process) == before.ring(process) {
      after.total(process) == before.total(process) + rounds * before.ring(process).size
    }
  } by {
    at_rest_each_core_has_run_every_round(before, process)
    at_rest_each_core_has_run_every_round(after, process)  // The two have the same base.
  }
}

proof fn at_rest_each_core_has_run_every_round(books: Books, process: Int) {
  require books.is_at_rest() and 0 <= process < books.holders.size
  claim books.total(process)
    == books.base(process) + books.rounds.current * books.ring(process).size
}

// How many more ticks a core can run before it needs more than its allowance, its loan, and any
// part of the reserve that its gang has set aside for it.
pub spec fn Books.left_to(self, core: Int) -> Int {
  stay = @stay(core)
  stay.asks_at - 1 - @run_by(core) + if stay.gang is some(gang) { gang.part(core) } else { 0 }
}

proof fn the_time_left_is_with_the_cores(books: Books, process: Int) {
  require books.is_sound() and 0 <= process < books.holders.size

  spec (ring, account) = (books.ring(process), books.account(process))
  claim books.is_linked(process) and books.is_rationed(process) and books.is_forecast(process)
  claim if account.has_ceiling() {
    account.last_split.ceiling - books.total(process)
      == ring.sum(core => books.left_to(core))
        + if books.gang(process) is none { account.reserve } else { 0 }
  }

  prove books.is_linked(process) and books.is_balanced(process) and books.is_forecast(process)
  prove every core in ring { identical(books.stay(core).gang, books.gang(process)) }
  granted = ring.sum(core => books.stay(core).granted())
  spent = ring.sum(core => books.run_by(core) - books.stay(core).since)
  if books.gang(process) is some(gang) {
    forecast.a_gang_sums_when_its_reserve_is_spent(gang)
    prove ring.sum(core => books.left_to(core))
      == granted - spent + ring.sum(core => gang.part(core))
  } else {
    prove ring.sum(core => books.left_to(core)) == granted - spent
  }
}

pub proof fn an_awaited_core_has_time_left(books: Books, core: Int, process: Int) {
  require books.is_sound() and books.stay(core).process == process
  claim if books.next_visit(core) > books.rounds.now { books.left_to(core) >= 0 }
  claim if books.is_asking(core) {
    books.left_to(core)
      >= -Int(books.stay(core).gang is none or core == books.rounds.turn(books.rounds.now).core)
  }

  a_busy_core_is_in_its_ring(books, core, process)
  if books.stay(core).gang is some(gang) { forecast.a_gang_sums_when_its_reserve_is_spent(gang) }
}

pub proof fn a_busy_core_is_in_its_ring(books: Books, core: Int, process: Int) {
  require books.is_sound() and books.stay(core).process == process
  claim books.ring(process).has(core) and books.is_within_ration(core, process)
  claim identical(books.stay(core).gang, books.gang(process))
  claim books.stay(books.stay(core).next).process == process
    and books.stay(books.stay(core).previous).process == process
  claim (books.stay(core).next == core) == (books.stay(core).previous == core)
  claim books.is_linked(process) and 0 <= process < books.holders.size
  claim if books.gang(process) is some(gang) { books.fits(gang, process) }

  prove books.is_linked(process) and books.is_rationed(process) and books.is_forecast(process)
}

pub proof fn cores_that_are_ahead_have_not_run_out(books: Books, process: Int) {
  require books.is_sound()
    and books.is_ahead(process)
    and books.has_no_gang(process)
    and books.account(process).running >= 2
  claim every core in books.ring(process) {
    books.stay(core).process == process and books.stay(core).runs_out > books.run_by(core)
  }

  claim books.ring(process).size >= 2
}

pub proof fn only_the_interrupted_core_can_be_asking(books: Books) {
  spec now = books.rounds.now

  require books.is_sound()
    and every core in 0..books.stays.size { books.awaits(core) or books.next_visit(core) == now }

  claim books.is_interrupted_by(books.rounds.turn(now).core)

  prove every core, stay in books.stays {
    if stay.process is some(process) and stay.gang is some(gang) {
      books.stay(books.rounds.turn(gang.next_sum()).core).process == process
    }
  } by {
    a_busy_core_is_in_its_ring(books, core, stay.process else 0)
    if stay.gang is some(own) { forecast.a_gang_sums_when_its_reserve_is_spent(own) }
  }
}
