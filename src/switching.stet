// How the kernel puts threads on cores and takes them off, and moves them between processes.

part of cpualarm

inline fn Kernel.occupy(edit self, core: Size, slot: Slot) {
  spec before = old self
  spec sleeper = before.threads.slots()[slot]
  spec is_allowed = before.is_at_rest()
    and slot != no_slot
    and sleeper.tag != 0
    and sleeper.state is :asleep
    and before.cores[core].thread == no_slot
  claim if is_allowed { @is_at_rest() and @books().has_totals_of(before.books()) } by {
    a_running_process_is_on_its_first_core(before, sleeper.process)
    prove @is_wired()
    books.joining_keeps_the_books(before.books(), @books(), core, sleeper.process)
  }

  // The thread keeps its own time too.
  claim @cores[core].used_before == sleeper.used_or_core and @cores[core].since == @rounds.current

  // For the threads and the cores, this is a sleep in reverse.
  claim if is_allowed {
    before.has_only_put_to_sleep(self, slot) and @cores[core].thread == slot
  }

  edit thread = @threads.at(slot)
  (owner, queue, round) = (thread.process, thread.queue, @rounds.current)
  thread.state = :running
  edit entered = @cores[core]
  entered.used_before = replace(edit thread.used_or_core, core)
  (entered.thread, entered.process, entered.since) = (slot, owner, round)
  @processes.at(owner).ring = proof_only(books.with_second(@processes.at(owner).ring, core))
  if @processes.at(owner).account.running == 0 {
    if @processes.at(owner).tag == 0 { panic("a process's threads exit with it") }
    @processes.at(owner).first_core = core
    @timers.grant(core, round, @processes.at(owner).account.join())
    @set_thread_timer(core, queue)
  } else {
    @join_ring(core, queue)
  }
}

// Takes a thread off its core, which has to have had its tick in this round.
inline fn Kernel.put_to_sleep(edit self, slot: Slot) {
  spec is_ready =
    (old self).can_vacate(slot, old @rounds.current) and (old self).books().awaits_all()
  claim if is_ready {
    @keeps(old self) and @books().awaits_all() and @threads.at(slot).state is not :running
  }

  claim before Kernel.fire_process_alarms(kernel, owner, used) {
    if is_ready { kernel.books().is_timely_sum(owner, used) }
  }

  claim if is_ready { @has_only_put_to_sleep(old self, slot) }
  claim if is_ready and not (old self).is_process_due(slot) { identical(@alarms, old @alarms) }

  owner = @threads.at(slot).process
  @vacate(slot, @rounds.current)
  spec asleep = self
  proof if is_ready { books.no_alarm_is_missed(@books(), owner) }
  prove if is_ready {
    @keeps(old self) and @books().awaits_all() and @threads.at(slot).state is :asleep
  }

  prove if is_ready and @processes.at(owner).account.running == 0 { @is_ready_to_plan(owner) } by {
    a_running_process_is_on_its_first_core(self, owner)
  }

  // An alarm that's due mustn't wait for a process that may never run again. Then all of the time
  // that's left is in the reserve, so a large one saves looking at the alarms.
  process = @processes.at(owner)
  if process.account.reserve < @loosest and process.account.running == 0 {
    if @alarms.has_due(process.queue, process.account.banked) { @check_process(owner) }
  }

  proof if is_ready { a_running_thread_keeps_its_core(asleep, self, slot) }
}

// Ends a thread and its alarms, and returns the time that it used.
fn Kernel.end_thread(edit self, slot: Slot) -> ignorable Ticks {
  spec is_ready = (old self).is_at_rest()
  claim if is_ready { @is_at_rest() and @books().has_totals_of((old self).books()) }
  claim before Kernel.fire_process_alarms(kernel, owner, used) {
    if is_ready { kernel.books().is_timely_sum(owner, used) }
  }

  if @threads.at(slot).state is :running { @put_to_sleep(slot) }
  spec asleep = self
  used = @thread_time(slot)
  @alarms.remove_all(edit @threads.at(slot).queue)
  @unlink_thread(slot)
  @threads.remove(slot)
  prove if is_ready { @has_books_of(asleep) }
  used
}

// Gives a thread that's on no core to another process.
fn Kernel.change_process(edit self, slot: Slot, owner: Slot) {
  claim if (old self).is_wired() and (old @threads).at(slot).state is :asleep {
    @has_books_of(old self)
  }

  claim @threads.at(slot).process == owner and @has_only_changed_process(old self, slot)

  @unlink_thread(slot)
  @threads.at(slot).process = owner
  @append_thread(slot, owner)
}

// Takes a thread off its core, whose last tick was in this round.
inline fn Kernel.vacate(edit self, slot: Slot, round: Ticks) {
  spec before = old self
  spec runner = before.threads.slots()[slot]
  spec at = runner.used_or_core
  spec earlier = before.books()
  claim if before.can_vacate(slot, round) {
    @keeps(before)
      and @books().is_as_prompt_as(earlier)
      and @books().has_left(earlier, at, runner.process, none)
  } by {
    books.a_busy_core_is_in_its_ring(earlier, at, runner.process)
    books.leaving_keeps_the_books(earlier, @books(), at, runner.process)
  }

  claim if before.can_vacate(slot, before.rounds.current) and round == before.rounds.current {
    @has_only_put_to_sleep(before, slot)
  }

  // This is for a core that's leaving its gang, when the books aren't sound until it's done.
  claim if before.cores[at].next != at and before.cores[at].process == runner.process {
    @has_vacated(before, slot, at, round)
  }

  // The thread gains just the ticks that its process banks.
  claim @threads.at(slot).used_or_core - @cores[at].used_before
    == @processes.at(runner.process).account.banked
      - before.processes.at(runner.process).account.banked

  edit thread = @threads.at(slot)
  (core, owner) = (thread.used_or_core, thread.process)
  thread.used_or_core = @cores[core].thread_time(round)
  thread.state = :asleep
  @cores[core].thread = no_slot

  (spent, unused) = (round - @cores[core].since, @timers.asks_at(core) - round - 1)
  @timers.clear(core)
  @processes.at(owner).account.leave(spent, unused)
  @processes.at(owner).ring = proof_only(books.starting_after(@processes.at(owner).ring, core))

  (previous, next) = (@cores[core].previous, @cores[core].next)
  if next != core {
    @processes.at(owner).first_core = next
    @link_cores(previous, next)
    @link_cores(core, core)
  }
}

// Takes a process that has just hit its limit off all of its cores.
fn Kernel.stop_threads(edit self, slot: Slot) {
  spec is_ready = (old self).is_ready_to_plan(slot)
  claim if is_ready { @keeps(old self) and @books().awaits_all() }
  claim @processes.at(slot).account.running == 0 and @has_same_plan(old self, slot)
  claim if (old self).is_on_no_core(slot) { identical(self, old self) }

  while @processes.at(slot).account.running > 0 {
    invariant if (old self).is_on_no_core(slot) { identical(self, old self) }
    invariant @has_same_plan(old self, slot)
    invariant if is_ready { @keeps(old self) and @is_ready_to_plan(slot) }

    prove if is_ready { @books().is_linked(slot) }
    core = @processes.at(slot).first_core
    @vacate(@cores[core].thread, @rounds.run_by(core, @rounds.now))
  }

  prove if is_ready { @books().is_linked(slot) and @books().awaits_all() }
}

// Finishes `occupy` for a process that's already on other cores.
fn Kernel.join_ring(edit self, core: Size, queue: Queue) {
  owner = @cores[core].process
  neighbor = @processes.at(owner).first_core
  @recall_loan(neighbor)
  @link_cores(core, @cores[neighbor].next)
  @link_cores(neighbor, core)
  @timers.grant(core, @rounds.current, @processes.at(owner).account.join())
  @set_thread_timer(core, queue)
}

inline fn Kernel.link_cores(edit self, previous: Size, next: Size) {
  @cores[previous].next = next
  @cores[next].previous = previous
}

fn Kernel.link_threads(edit self, previous: Slot, next: Slot) {
  @threads.at(previous).next = next
  @threads.at(next).previous = previous
}

inline fn Kernel.append_thread(edit self, slot: Slot, owner: Slot) {
  @link_threads(@processes.at(owner).last_thread, slot)
  @processes.at(owner).last_thread = slot
}

// Takes a thread out of its process's list. The last thread fills the gap.
fn Kernel.unlink_thread(edit self, slot: Slot) {
  edit process = @processes.at(@threads.at(slot).process)
  last = process.last_thread
  process.last_thread = @threads.at(last).previous
  if last == slot { return }
  if process.last_thread == slot {
    process.last_thread = last
  } else {
    @link_threads(last, @threads.at(slot).next)
  }

  @link_threads(@threads.at(slot).previous, last)
}
