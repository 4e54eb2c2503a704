// How the kernel runs its cores.
//
// Most interrupts are refills, which nobody can see until the run is over. If a process has just
// one core running, that core will get its whole reserve, so the time of its next sum is known. The
// run goes straight there, or to its own end, and then makes all of that core's refills at once.

part of cpualarm

// Runs one core through its interrupts, until its counter reads `end`.
fn Kernel.run_alone(edit self, core: Int, end: Int) {
  while @cores[core].thread != no_slot {
    running = @cores[core]
    next_sum = running.runs_out + @processes.at(running.process).account.reserve
    reading = min(end, min(running.alarm_at, next_sum))
    @counters.run_solo(core, reading)
    @set_interrupt(core)
    @interrupt(core)
    if reading == end { return }
  }

  @counters.run_solo(core, end)
}

// Runs in ever longer stretches until one has a firing, so as not to plan far beyond it.
fn Kernel.run_to_first_firing(edit self, last_round: Int) {
  start = @counters.rounds()
  var end = min(last_round, start + @lookahead)
  loop {
    @run_together(end, ends_at_firing: true)
    if @alarms.has_firings() { break }
    if end == last_round { return }
    end = min(last_round, max(end + (end - start), @interrupts.floor))
  }

  @lookahead += (@counters.rounds() - start) / 4 - @lookahead / 8
}

inline fn Kernel.run_together(edit self, last_round: Int, ends_at_firing: Bool) {
  if last_round < @interrupts.floor {
    @counters.now = @counters.end_of(last_round)
  } else {
    @run_through_interrupts(last_round, ends_at_firing)
  }
}

fn Kernel.run_through_interrupts(edit self, last_round: Int, ends_at_firing: Bool) {
  @plan_run(last_round)
  while @agenda.pop_after(@counters.now) is some(instant) {
    @counters.now = instant
    @interrupt(@counters.core_of(instant))
    if ends_at_firing and @alarms.has_firings() {
      @agenda.end = @counters.end_of(@counters.rounds())
    }
  }

  // The agenda takes nothing past its end, so from here until the next run it ignores what's added.
  @counters.now = @agenda.end
  while @gangs.size > 0 { @disband(u32(@gangs.size - 1)) }
  for index in 0..@due.size {
    core = @due[index]
    if @interrupts.at(core) <= @counters.rounds() {
      @refill(core)
      @set_interrupt(core)
    }
  }
}

// Returns how many whole rounds the run has to go, or 0 between runs.
inline fn Kernel.rounds_left(self) -> Ticks {
  max(0, @counters.round_of(@agenda.end - @counters.now))
}

inline fn Kernel.plan_run(edit self, last_round: Int) {
  @interrupts.find_due(last_round, edit @due)
  @agenda.restart(@counters.end_of(last_round), room: 2 * @due.size)
  rounds = @rounds_left()
  for index in 0..@due.size {
    core = @due[index]
    @agenda.add_unsorted(@counters.instant_when(core, @cores[core].alarm_at))
    if not is_worth_a_gang(@processes.at(@cores[core].process).account, rounds) {
      @agenda.add_unsorted(@next_account_visit(core))
    } else if @cores[core].gang is none {
      first_sum = @form_gang(@cores[core].process)
      @agenda.add_unsorted(first_sum)
    }
  }

  @agenda.sort()
}

// Cores that share a reserve have to draw on it in order, but one that's alone can put that off.
inline fn Kernel.next_account_visit(self, core: Int) -> Instant {
  account = @processes.at(@cores[core].process).account
  @counters.instant_when(core, @cores[core].runs_out + account.reserve * Int(account.running == 1))
}

// Handles a core's latest tick. It's harmless to call this when nothing is due.
fn Kernel.interrupt(edit self, core: Int) {
  (thread, process) = (@cores[core].thread, @cores[core].process)
  if thread == no_slot { return }
  reading = @counters.at(core)
  var has_hit_limit = false
  if @cores[core].alarm_at == reading {
    has_hit_limit = @fire_thread_alarms(core)
    @agenda.add(@counters.instant_when(core, @cores[core].alarm_at))
    @set_interrupt(core)
  }

  if @cores[core].gang is some(gang) {
    @visit_gang(gang, process)
  } else if @cores[core].runs_out <= reading {
    @refill(core)
    if @cores[core].runs_out == reading { @check_process(process) } else { @plan_core(core) }
  }

  // This comes last, since a stopped thread can only leave once its process has paid for the tick.
  if has_hit_limit { @stop_thread(thread) }
}

fn Kernel.stop_thread(edit self, slot: Slot) {
  if @threads.at(slot).state is :running {
    core = @threads.at(slot).used_or_core
    if @cores[core].gang is some(gang) { @disband(gang) }
    @put_to_sleep(core)
  }

  @threads.at(slot).state = :stopped

  // A core that this leaves alone in a run starts to put off its refills.
  process = @processes.at(@threads.at(slot).process)
  if process.account.running == 1 and @counters.now < @agenda.end { @due.push(process.first_core) }
}

inline fn Kernel.refill(edit self, core: Int) {
  edit running = @cores[core]
  @refills += @processes.at(running.process).account
    .refill(edit running.runs_out, @counters.at(core))
}

// Follows a change to a core's allowance.
inline fn Kernel.plan_core(edit self, core: Int) {
  @set_interrupt(core)
  @agenda.add(@next_account_visit(core))
}

inline fn Kernel.set_interrupt(edit self, core: Int) {
  reading = min(@cores[core].alarm_at, @cores[core].runs_out)
  @interrupts.set(core, @counters.round_when(core, reading))
}
