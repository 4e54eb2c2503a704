// Each way in which the kernel changes its books, with a lemma that it keeps them sound.

part of books

// A process has come onto an idle core, and any core that it was already on has lost its loan.
pub spec fn Books.has_joined(self, before: Books, core: Int, process: Int) -> Bool {
  (ring, account, earlier) = (before.ring(process), @account(process), before.account(process))
  first = ring.first() else core
  (second, loan) =
    (before.stay(first).next, before.stay(first).asks_at - before.stay(first).runs_out)
  @has_only_touched(before, process)
    and @ring(process) == with_second(ring, core)
    and account.has_same_split(earlier)
    and account.banked == earlier.banked
    and account.running == earlier.running + 1
    and (if account.has_ceiling() {
      account.reserve + @stay(core).granted() == earlier.reserve + loan
    })
    and @stay(core).process == process
    and @stay(core).gang is none
    and @stay(core).previous == first
    and @stay(core).next == second
    and @stay(core).since == @run_by(core)
    and @stay(core).runs_out > @run_by(core)
    and @is_within_ration(core, process)
    and every other, stay in before.stays {
      other == core or identical(@stay(other), Stay {
        ..stay,
        next: if other == first { core } else { stay.next },
        previous: if other == second { core } else { stay.previous },
        asks_at: if other == first { stay.runs_out } else { stay.asks_at },
      })
    }
}

pub spec fn with_second(ring: [Int], core: Int) -> [Int] {
  opaque

  claim result.size == ring.size + 1 and result[0] == (ring.first() else core)

  if ring.size == 0 { [core] } else { ring[..1] + [core] + ring[1..] }
}

pub proof fn joining_keeps_the_books(before: Books, after: Books, core: Int, process: Int) {
  require before.is_at_rest()
    and 0 <= core < before.stays.size
    and before.stay(core).process is none
  require after.has_joined(before, core, process)
  claim after.keeps(before) and after.awaits_all()

  (ring, joined) = (before.ring(process), after.ring(process))
  prove before.is_linked(process) and before.is_balanced(process) and before.is_rationed(process)
  prove joined == if ring.size == 0 { [core] } else { ring[..1] + [core] + ring[1..] }
  prove if ring.size > 0 { before.stay(ring[0]).next == ring[min(1, ring.size - 1)] }
  prove every at, member in joined {
    member == if at == min(1, ring.size) { core } else { ring[max(0, at - 1)] }
  }

  prove every at, member in joined { after.stay(member).next == next_in(joined, at) }
  prove every at, member in joined { after.stay(member).previous == previous_in(joined, at) }
  prove after.is_linked(process)
  prove after.is_balanced(process)
  prove after.is_rationed(process)
  prove after.is_forecast(process)
  prove after.total(process) == before.total(process)
  the_others_are_unharmed(before, after, process)
}

// A process has left a core, banked its ticks there, and taken back what the core didn't use.
pub spec fn Books.has_left(self, before: Books, core: Int, process: Int) -> Bool {
  (left, account, earlier) = (before.stay(core), @account(process), before.account(process))
  spent = before.run_by(core) - left.since
  @has_only_touched(before, process)
    and @ring(process) == starting_after(before.ring(process), core)
    and account.has_same_split(earlier)
    and account.banked == earlier.banked + spent
    and account.running == earlier.running - 1
    and (if account.has_ceiling() { account.reserve == earlier.reserve + left.granted() - spent })
    and identical(@stay(core), Stay.idle(core))
    and every other, stay in before.stays {
      other == core or identical(@stay(other), Stay {
        ..stay,
        next: if other == left.previous { left.next } else { stay.next },
        previous: if other == left.next { left.previous } else { stay.previous },
      })
    }
}

// The rest of a ring, from the core after this one.
pub spec fn starting_after(ring: [Int], core: Int) -> [Int] {
  opaque

  at = ring.find(core) else return ring
  ring[at + 1..] + ring[..at]
}

pub proof fn leaving_keeps_the_books(before: Books, after: Books, core: Int, process: Int) {
  require before.is_sound()
    and before.stay(core).process == process
    and before.stay(core).gang is none
  require after.has_left(before, core, process)
  claim after.keeps(before) and after.is_as_prompt_as(before)
  claim after.ring(process).first()
    == if before.stay(core).next == core { none } else { before.stay(core).next }

  (ring, rest) = (before.ring(process), after.ring(process))
  prove before.is_linked(process)
    and before.is_balanced(process)
    and before.is_rationed(process)
    and before.is_forecast(process)
  gap = ring.find(core) else 0
  prove ring.get(gap) == core and rest == ring[gap + 1..] + ring[..gap]
  prove before.stay(core).next == next_in(ring, gap)
    and before.stay(core).previous == previous_in(ring, gap)
  prove every at, member in rest {
    member == ring[if gap + 1 + at < ring.size { gap + 1 + at } else { gap + 1 + at - ring.size }]
  }

  prove every at, member in rest { after.stay(member).next == next_in(rest, at) }
  prove every at, member in rest { after.stay(member).previous == previous_in(rest, at) }
  prove every member in ring { member == core or rest.has(member) }
  prove every member in rest { member != core and before.stay(member).process == process }
  prove after.is_linked(process)
  sum_same(rest, member => after.stay(member).granted(), member => before.stay(member).granted())
  prove after.is_balanced(process)
  prove after.is_rationed(process)
  prove after.is_forecast(process)
  sum_same(
    rest,
    member => after.run_by(member) - after.stay(member).since,
    member => before.run_by(member) - before.stay(member).since,
  )
  prove after.total(process) == before.total(process)
  the_others_are_unharmed(before, after, process)
}

// No other process has a new account or ring.
pub spec fn Books.has_only_touched(self, before: Books, process: Int) -> Bool {
  @is_in_step_with(before)
    and 0 <= process < @holders.size
    and every other, holder in before.holders {
      other == process or identical(@holders[other], holder)
    }
}

proof fn the_others_are_unharmed(before: Books, after: Books, process: Int) {
  require before.is_sound()
    and after.has_only_touched(before, process)
    and after.is_sound_for(process)
  require every core, stay in after.stays {
    identical(stay, before.stay(core))
      or ((before.stay(core).process else process) == process
        and (stay.process == process or identical(stay, Stay.idle(core))))
  }

  claim after.is_sound() and if before.awaits_all_but(process) { after.awaits_all_but(process) }
  claim every other in 0..after.holders.size {
    other == process or after.total(other) == before.total(other)
  }

  prove every other in 0..after.holders.size {
    if other != process {
      after.is_sound_for(other) and after.total(other) == before.total(other)
    }
  } by {
    an_untouched_process_stays_sound(before, after, other)
  }
}

proof fn an_untouched_process_stays_sound(before: Books, after: Books, process: Int) {
  require before.is_sound_for(process)
    and after.rounds.has_same_cores(before.rounds)
    and after.rounds.now >= before.rounds.now
  require identical(after.account(process), before.account(process))
    and after.ring(process) == before.ring(process)
  require after.stays.size == before.stays.size and every core, stay in after.stays {
    if stay.process == process or before.stay(core).process == process {
      identical(stay, Stay { ..before.stay(core), runs_out: stay.runs_out })
        and (stay.runs_out == before.stay(core).runs_out or after.is_within_ration(core, process))
    }
  }

  claim after.is_sound_for(process)
  claim if after.rounds == before.rounds { after.total(process) == before.total(process) }

  prove before.is_linked(process)
    and before.is_balanced(process)
    and before.is_rationed(process)
    and before.is_forecast(process)
  prove after.is_linked(process)
  prove after.is_balanced(process)
  prove after.is_rationed(process)
  prove identical(after.gang(process), before.gang(process))
  prove after.is_forecast(process)
}
