// How the kernel runs its cores. It skips from one interrupt to the next, and then makes the
// refills, and counts the overruns, that needed none.

part of cpualarm

// Runs one core through its interrupts.
fn Kernel.run_alone(edit self, core: Size, ticks: Ticks) {
  spec is_ready = (old self).is_at_rest() and core < old @cores.size
  spec before = (old self).books()
  claim if is_ready { @is_at_rest() and @books().has_run_core(before, core, ticks) }

  @is_in_run = true
  var left = ticks
  while left > 0 and @cores[core].thread != no_slot {
    invariant if is_ready {
      @is_at_rest()
        and 0 <= left <= ticks
        and @books().has_charged(before, before.stay(core).process, ticks - left)
        and (@cores[core].thread == no_slot
          or @books().stay(core).process == before.stay(core).process)
    }

    left -= @step_alone(core, left)
    @interrupt(core)
  }

  @tick_alone(core, left)
  @end_pauses()
}

// Runs one core up to its next interrupt, for no more than `most` ticks, and returns how long it
// ran. No other core can draw on its process's reserve meanwhile, so it borrows all of that.
inline fn Kernel.step_alone(edit self, core: Size, most: Ticks) -> Ticks {
  spec before = (old self).books()
  spec owner = (old @cores)[core].process
  claim result <= most
  claim if (old self).is_at_rest() and (old @cores)[core].thread != no_slot {
    @follows(old self)
      and @books().is_interrupted_by(core)
      and @books().has_charged(before, owner, result)
  } by {
    books.a_busy_core_is_in_its_ring(before, core, owner)
    prove @is_wired()
    books.refilling_keeps_the_books(before, @books(), core, owner, result)
  }

  @lend_reserve(core)
  step = min(most, min(@timers.alarm_at(core), @timers.asks_at(core)) - @rounds.current)
  @refills += @timers.refill(core, @rounds.current + step)
  @recall_loan(core)
  @tick_alone(core, step)
  step
}

inline fn Kernel.tick_alone(edit self, core: Size, ticks: Ticks) {
  spec before = (old self).books()
  spec stay = before.stay(core)
  spec is_quiet =
    stay.process is none or ticks == 0 or before.rounds.current + ticks < stay.runs_out
  claim if (old self).is_at_rest() and is_quiet {
    @is_at_rest() and @books().has_charged(before, stay.process, ticks)
  } by {
    prove @is_wired()
    if stay.process is some(owner) {
      books.a_busy_core_is_in_its_ring(before, core, owner)
      books.refilling_keeps_the_books(before, @books(), core, owner, ticks)
    } else {
      prove identical(@books(), before)
    }
  }

  @cores[core].solo += ticks
  @cores[core].since -= ticks
  @most_solo = max(@most_solo, @cores[core].solo)
  @timers.bring_forward(core, ticks)
}

// Runs in ever longer stretches until one has a firing, so as not to plan far beyond it.
fn Kernel.run_to_first_firing(edit self, last_round: Ticks) {
  spec is_ready = (old self).can_run_to(last_round)
  claim if is_ready { @has_run_to(old self, last_round, may_end_early: true) }

  start = @rounds.current
  var end = min(last_round, start + @lookahead)
  loop {
    invariant if is_ready {
      @can_run_to(end)
        and start <= @rounds.current
        and end <= last_round
        and @books().has_run_from((old self).books())
        and @rounds.capacity == old @rounds.capacity
    }

    @run_together(end, ends_at_firing: true)
    if @alarms.has_firings() { break }
    if end == last_round { return }
    end = min(last_round, max(end + (end - start), @timers.floor))
  }

  @lookahead = @lookahead / 2 + (@rounds.current - start)
}

inline fn Kernel.run_together(edit self, last_round: Ticks, ends_at_firing: Bool) {
  spec is_ready = (old self).can_run_to(last_round)
  claim if is_ready { @has_run_to(old self, last_round, ends_at_firing) }

  if last_round < @timers.floor {
    @rounds.advance_to(@rounds.end_of(last_round))
    proof if is_ready { books.waiting_keeps_the_books((old self).books(), @books()) }
  } else {
    @run_through_interrupts(last_round, ends_at_firing)
  }
}

fn Kernel.run_through_interrupts(edit self, last_round: Ticks, ends_at_firing: Bool) {
  spec is_ready = (old self).can_run_to(last_round)
  claim if is_ready { @has_run_to(old self, last_round, ends_at_firing) }

  @is_in_run = true
  @plan_run(last_round)
  while @take_interrupt() {
    spec end = @rounds.turn(@agenda.end).round

    invariant if is_ready {
      @is_running()
        and @has_run_from(old self)
        and (end == last_round or (end < last_round and ends_at_firing and @alarms.has_firings()))
    }

    spec handled = @books()
    if ends_at_firing and @alarms.has_firings() {
      @agenda.cut_short(@rounds.end_of(@rounds.current))
    }

    proof if is_ready { books.waiting_keeps_the_books(handled, @books()) }
  }

  @finish_run()
  @end_pauses()
}

// Goes to the agenda's next instant and handles it, or returns false if there's none.
inline fn Kernel.take_interrupt(edit self) -> Bool {
  spec is_ready = (old self).is_running()
  claim if is_ready {
    @is_running()
      and @has_run_from(old self)
      and @agenda.end == old @agenda.end
      and (result or @books().is_quiet_until(@agenda.end))
  }

  next = @agenda.pop_after(@rounds.now)
  proof if is_ready { books.waiting_keeps_the_books((old self).books(), @books()) }
  instant = next else return false
  @rounds.advance_to(instant)
  proof if is_ready {
    books.waiting_keeps_the_books((old self).books(), @books())
    books.only_the_interrupted_core_can_be_asking(@books())
  }

  @interrupt(@rounds.core_of(instant))
  true
}

// Goes to the end of a run that has no more interrupts, and makes the refills that were put off.
inline fn Kernel.finish_run(edit self) {
  spec is_ready = (old self).is_running() and (old self).books().is_quiet_until(old @agenda.end)
  claim if is_ready {
    @is_at_rest() and @has_run_from(old self) and @rounds.now == old @agenda.end
  }

  // The agenda takes nothing past its end, so from here until the next run it ignores what's added.
  @rounds.advance_to(@agenda.end)
  spec ended = self
  proof if is_ready { books.waiting_keeps_the_books((old self).books(), @books()) }
  while @gangs.size > 0 {
    invariant if is_ready { @keeps(ended) and @books().awaits_all() }

    last = u32(@gangs.size - 1)
    proof if is_ready { a_gang_has_its_owners_cores(self, last) }
    @disband(last)
  }

  // Disbanding has charged nobody. A user's release needs this step, as slow/claims.sh shows.
  prove if is_ready { @has_run_from(old self) } by {
    books.keeping_the_books_charges_nothing(ended.books(), @books())
  }

  spec disbanded = self
  @refills += @timers.refill_all(@rounds.current)
  proof if is_ready { refilling_all_brings_it_to_rest(disbanded, self) }
}

// Returns how many whole rounds the run has to go, or 0 between runs.
inline fn Kernel.rounds_left(self) -> Ticks { max(0, @rounds.round_of(@agenda.end - @rounds.now)) }

inline fn Kernel.plan_run(edit self, last_round: Ticks) {
  spec is_ready = (old self).can_run_to(last_round)
  claim if is_ready {
    @is_running() and @has_run_from(old self) and @rounds.turn(@agenda.end).round == last_round
  }

  @timers.find_due(last_round, edit @due)
  end = @rounds.end_of(last_round)
  @agenda.restart(end, room: 2 * @due.size)
  proof if is_ready { books.waiting_keeps_the_books((old self).books(), @books()) }
  rounds = @rounds_left()
  for index in 0..@due.size {
    invariant if is_ready {
      @is_planning(@due[index..]) and @has_run_from(old self) and @agenda.end == end
    }

    @plan_core(@due[index], rounds, proof_only(@due[index + 1..]))
  }

  spec unsorted = @books()
  @agenda.sort()
  proof if is_ready { books.waiting_keeps_the_books(unsorted, @books()) }
}

// Puts a core that's due on the agenda, by itself or in a gang.
inline fn Kernel.plan_core(edit self, core: Size, rounds: Ticks, rest: ProofOnly<List<Size>>) {
  spec is_ready = (old self).is_planning([core] + rest)
  claim if is_ready {
    @is_planning(rest) and @has_run_from(old self) and @agenda.end == old @agenda.end
  }

  owner = @cores[core].process
  @agenda.add_unsorted(@rounds.instant(@timers.alarm_at(core), core))
  spec planned = self
  proof if is_ready {
    prove ([core] + rest).has(core) and @cores[core].thread != no_slot
    adding_to_the_plan(old self, self, [core] + rest, [core] + rest)
  }

  @alarms.prefetch(@processes.at(owner).queue)
  if not is_worth_a_gang(@processes.at(owner).account, rounds) {
    @agenda.add_unsorted(@rounds.instant(@timers.asks_at(core), core))
    proof if is_ready { adding_to_the_plan(planned, self, [core] + rest, rest) }
  } else if @cores[core].gang is none {
    prove if is_ready { @books().is_forecast(owner) and @books().has_no_gang(owner) }
    first_sum = @form_gang(owner)
    spec formed = @books()
    @agenda.add_unsorted(first_sum)
    proof if is_ready {
      books.waiting_keeps_the_books(formed, @books())
      prove formed.has_run_from(planned.books())
    }
  }
}

// Handles a core's tick in the current round. It's harmless to call this when nothing is due.
inline fn Kernel.interrupt(edit self, core: Size) {
  spec is_ready = (old self).is_sound() and (old self).books().is_interrupted_by(core)
  claim if is_ready { @keeps(old self) and @books().awaits_all() }

  // Each sum is exact, isn't late, and has halved the time left.
  claim before Kernel.fire_process_alarms(kernel, slot, used) {
    if is_ready { kernel.books().is_timely_sum(slot, used) }
  }

  proof if is_ready and @books().is_asking(core) {
    (now, owner) = (@books(), @books().stay(core).process else 0)
    books.no_sum_is_late(now, core, owner)
    if now.stay(core).gang is not none or now.account(owner).reserve == 0 {
      books.each_sum_halves_the_time_left(now, core, owner)
    }
  }

  thread = @cores[core].thread
  has_hit_limit = @timers.alarm_at(core) == @rounds.current and @fire_thread_alarms(core)
  prove if is_ready { @keeps(old self) and @books().is_interrupted_by(core) }
  proof if is_ready { an_interrupt_finds_who_is_asking(self, core) }
  if @cores[core].gang is some(gang) {
    @visit_gang(gang, @cores[core].process)
  } else if @timers.asks_at(core) == @rounds.current {
    @visit_account(core)
  }

  prove if is_ready { @keeps(old self) and @books().awaits_all() }
  proof if is_ready { a_running_thread_keeps_its_core(old self, self, thread) }

  // This comes last, since a stopped thread can only leave once its process has paid for the tick.
  if has_hit_limit { @stop_thread(thread, core) }
}

// Gets more time for a core that has just gone past its allowance and its loan.
inline fn Kernel.visit_account(edit self, core: Size) {
  spec before = (old self).books()
  spec is_ready = (old self).is_sound()
    and before.is_interrupted_by(core)
    and before.is_asking(core)
    and before.stay(core).gang is none
  claim if is_ready { @keeps(old self) and @books().awaits_all() }

  (slot, round) = (@cores[core].process, @rounds.current)
  proof if is_ready {
    books.a_busy_core_is_in_its_ring(before, core, slot)
    prove before.is_forecast(slot)
    prove @is_ready_to_plan(slot)
  }

  @refills += @timers.refills_left(core)
  edit account = @processes.at(slot).account
  if account.reserve > 0 {
    grant = account.renew()
    @refills += 1
    @grant(core, round, grant)
    proof if is_ready {
      prove @is_wired()
      books.refilling_keeps_the_books(before, @books(), core, slot, ticks: 0)
    }
  } else if account.running > 1 {
    @check_process(slot)
  } else {
    // This is `check_process` for the usual case, with no ring of cores to go around.
    used: Ticks = account.banked + (round - @cores[core].since)
    prove if is_ready { before.ring(slot) == [core] and used == before.total(slot) }
    has_hit_limit = @fire_process_alarms(slot, used)
    grant = @split(slot, used)
    @grant(core, round, grant)
    proof if is_ready {
      prove @is_wired()
      books.splitting_keeps_the_books(before, @books(), slot, grant, none)
      prove @keeps(old self) and @is_ready_to_plan(slot) and @books().awaits_all()
    }

    if has_hit_limit { @stop_threads(slot) }
  }
}

// Takes a thread off its core, in the tick when its own limit has fired, unless its process's limit
// has already done so. A gang that can't spare the core is disbanded first.
fn Kernel.stop_thread(edit self, slot: Slot, core: Size) {
  spec thread = (old @threads).slots()[slot]
  spec is_ready = (old self).is_sound()
    and (old self).books().awaits_all()
    and (old self).books().run_by(core) == old @rounds.current
    and (thread.state is not :running or thread.used_or_core == core)
  claim if is_ready { @keeps(old self) and @books().awaits_all() }
  claim if is_ready { @threads.at(slot).state is :asleep }
  claim before Kernel.fire_process_alarms(kernel, owner, used) {
    if is_ready { kernel.books().is_timely_sum(owner, used) }
  }

  if @threads.at(slot).state is not :running { return }
  if @cores[core].gang is some(gang) {
    proof if is_ready { a_gang_has_its_owners_cores(self, gang) }
    if @gangs[gang].can_spare_a_core(@rounds.now) {
      @leave_gang(gang, slot, core)
      return
    }

    @disband(gang)
  }

  // Disbanding has charged nobody. Without these steps, the proof takes a long search.
  spec apart = self
  prove if is_ready {
    @keeps(old self) and @books().awaits_all() and @can_vacate(slot, @rounds.current)
  }

  @leave_core(slot, core)
  prove if is_ready { @keeps(apart) and @books().keeps((old self).books()) }
}

// Takes a thread off a core that's in no gang, partway through a run. `put_to_sleep` expects the
// process's alarms and the core's refills to be up to date, and the run has put those off.
inline fn Kernel.leave_core(edit self, slot: Slot, core: Size) {
  spec thread = (old @threads).slots()[slot]
  spec is_ready = (old self).can_vacate(slot, old @rounds.current)
    and (old self).books().awaits_all()
    and thread.used_or_core == core
  claim if is_ready {
    @keeps(old self) and @books().awaits_all() and @threads.at(slot).state is :asleep
  }

  claim before Kernel.fire_process_alarms(kernel, owner, used) {
    if is_ready { kernel.books().is_timely_sum(owner, used) }
  }

  // A process is checked as its last thread leaves, if any of its alarms is due.
  process = @cores[core].process
  if @processes.at(process).account.running == 1 { @resume_process_alarms(process) }

  spec alone = @books()
  prove if is_ready {
    @keeps(old self) and alone.awaits_all() and alone.stay(core).gang is none
  }

  @refills += @timers.refill(core, @rounds.current)
  proof if is_ready {
    books.a_busy_core_is_in_its_ring(alone, core, thread.process)
    books.refilling_keeps_the_books(alone, @books(), core, thread.process, ticks: 0)
    prove @keeps(old self) and @books().awaits_all() and @can_vacate(slot, @rounds.current)
  }

  @put_to_sleep(slot)
}

inline fn Kernel.grant(edit self, core: Size, round: Ticks, grant: Grant) {
  @timers.grant(core, round, grant)
  @agenda.add(@rounds.instant(@timers.asks_at(core), core))
}

inline fn Kernel.lend_reserve(edit self, core: Size) {
  @timers.lend(core, @processes.at(@cores[core].process).account.lend())
}

inline fn Kernel.recall_loan(edit self, core: Size) {
  @processes.at(@cores[core].process).account.give_back(@timers.recall(core))
}
