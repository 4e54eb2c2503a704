// A simulated kernel with alarms on the processor time that threads and processes use.
//
// The caller is the scheduler: it puts threads on cores, takes them off, and lets the cores run.
// It can also hand a thread from one process to the next, with `move_thread`.

pub module

part proofs/kernel, proofs/wiring, src/checking, src/ganging, src/running, src/switching

import idmap { Id }
import ./proofs/books { Books, Holder, Stay }
import ./proofs/forecast { Forecast }
import ./src/account { Account, Grant, refills_to_spend }
import ./src/agenda { Agenda }
import ./src/alarms { Alarms, Owner, Queue }
import ./src/gang { Gang }
import ./src/rounds { Instant, Rounds }
import ./src/schedule { Schedule }
import ./src/slab { Slab, Slot, Tagged, Vacancy, no_slot }
import ./src/timers { Round, Timer, Timers, idle }
import ./src/units

pub const max_ticks = units.max_ticks

pub type Ticks = units.Ticks
pub type Amount = units.Amount
pub type CoreCount = Int where it >= 1

// An id belongs to the kernel that made it, which never gives it out again.
pub type ProcessId = Id<Process>
pub type ThreadId = Id<Thread>
pub type AlarmId = alarms.AlarmId

// Whose time is counted.
pub type Target = thread(ThreadId) | process(ProcessId)

// An alarm only notifies the caller. A limit also stops its target.
pub type Action = notify | stop

pub data Firing {
  alarm: AlarmId,
  target: Target,
  action: Action,
  due: Int,       // The target's time at which the alarm was due.
  used: Int,      // The target's time when it fired.
  overruns: Int,  // How many later periods ended without a firing of their own.
}

// Why a call was refused. A refused call changes nothing.
pub type Refusal =
  | no_such_core
  | no_such_process
  | no_such_thread
  | core_busy
  | already_running
  | stopped
  | counter_full

Refusal is Shown {
  fn text(self) -> Text {
    match self {
      :no_such_core => "there is no such core"
      :no_such_process => "there is no such process, or it has exited"
      :no_such_thread => "there is no such thread, or it has exited"
      :core_busy => "another thread is running on that core"
      :already_running => "the thread is already running"
      :stopped => "a limit has stopped the thread or its process"
      :counter_full => "a core can't count more than its share of max_ticks"
    }
  }
}

// Why `extend` was refused, which changes nothing either. These aren't cases of Refusal, so that a
// `match` on all of those stays complete.
pub type ExtensionRefusal = no_such_limit | too_much_time

ExtensionRefusal is Shown {
  fn text(self) -> Text {
    match self {
      :no_such_limit => "that isn't a limit, or it was canceled, or its target has exited"
      :too_much_time => "a limit can't have more than max_ticks left"
    }
  }
}

// Process, Thread and Alarm are only public because their ids' types name them.
pub type Alarm = alarms.Alarm

pub type Process {
  account: Account = Account.new(),
  first_core: Size = 0,                         // Any core in its ring, if it's running.
  ring: ProofOnly<List<Int>> = proof_only([]),  // All of them, from that one on.
  last_thread: Slot = no_slot,
  queue: Queue = Queue.new(),
  tag: u32 = 0,
}

pub type Thread {
  // The time that it has used. While it's running, this is its core, which keeps the time.
  used_or_core: Ticks = 0,
  process: Slot,
  previous: Slot = no_slot,  // Its neighbors in its process's list of threads.
  next: Slot = no_slot,
  queue: Queue = Queue.new(),
  tag: u32 = 0,
  state: ThreadState = :asleep,
}

type ThreadState = asleep | running

Process is Tagged {
  fn get_tag(self) -> u32 { @tag }
  fn set_tag(edit self, tag: u32) { @tag = tag }
  fn get_vacancy(self) -> Vacancy { Vacancy { slot: @last_thread, tag: u32(@first_core) } }
  fn set_vacancy(edit self, free: Vacancy) { (@last_thread, @first_core) = (free.slot, free.tag) }
}

Thread is Tagged {
  fn get_tag(self) -> u32 { @tag }
  fn set_tag(edit self, tag: u32) { @tag = tag }
  fn get_vacancy(self) -> Vacancy { Vacancy { slot: @next, tag: @previous } }
  fn set_vacancy(edit self, free: Vacancy) { (@next, @previous) = (free.slot, free.tag) }
}

type Core {
  thread: Slot = no_slot,  // This is `no_slot` if the core is idle.
  process: Slot = no_slot,
  used_before: Ticks = 0,  // The thread's time when it came on.
  since: Since = 0,  // The round in which it came on, less the ticks that it has since run alone.
  previous: Size,  // Its neighbors in the ring of cores that the process is on, or else itself.
  next: Size,
  gang: u32? = none,  // Its gang's position in `gangs`.
  solo: Ticks = 0,    // All the ticks that the core has run alone, busy or idle.
}

type Since = Int where -max_ticks <= it <= max_ticks

inline fn Core.thread_time(self, round: Ticks) -> Ticks { @used_before + (round - @since) }

pub type Kernel {
  // The most ticks that a process can use between an alarm's deadline and its firing, unless the
  // alarm has a tolerance of its own.
  pub readonly tolerance: Ticks,

  // How many times a check has had to add up the counters of a process's cores.
  pub readonly sums: Int = 0,

  // How many times a core that ran out of its allowance got more without a sum.
  pub readonly refills: Int = 0,

  rounds: Rounds,
  timers: Timers,
  cores: List<Core>,
  most_solo: Ticks = 0,
  loosest: Ticks = 0,  // The largest tolerance that any process's alarm has had.
  processes: Slab<Process> = Slab<Process>.new(Process {}),
  threads: Slab<Thread> = Slab<Thread>.new(Thread { process: no_slot }),
  alarms: Alarms = Alarms.new(),
  lookahead: Round = 1,     // About twice the time that `run_until_firing` has lately had to run.
  is_in_run: Bool = false,  // Alarms can be paused, since `end_pauses` will follow.

  // These only matter during a run, and are kept to save allocating them.
  due: List<Size> = [],
  agenda: Agenda = Agenda.new(),
  gangs: List<Gang> = [],
}
  // A new kernel is at rest, and so it is after any calls at all. Its books are then sound, and no
  // core is past what it was given. proofs/theorems.stet has what follows from that.
  claim every pub method {
    if (old self).is_at_rest() { @is_at_rest() }
  }

  // Only a run changes a total, however threads sleep, wake, move or exit.
  claim every pub method except [spawn_process, run_core, run, run_until_firing] {
    if (old self).is_at_rest() { @books().has_totals_of((old self).books()) }
  }

  // Each sum that the kernel takes by itself is exact, isn't late, and has halved the time left.
  claim every pub method except [check, set_alarm, set_limit, extend] {
    before Kernel.fire_process_alarms(kernel, slot, used) {
      if (old self).is_at_rest() { kernel.books().is_timely_sum(slot, used) }
    }
  }

  claim every pub method {
    if fails { identical(self, old self) }
  }

// Makes a kernel whose cores are idle. They're numbered from 0.
pub fn Kernel.new(cores: CoreCount, tolerance: Ticks = 0) -> Kernel {
  claim result.is_at_rest()

  Kernel {
    tolerance,
    rounds: Rounds.new(cores),
    timers: Timers.new(cores),
    cores: List.filled_by(cores, core => Core { previous: core, next: core }),
  }
}

// Makes a process with no threads. It lasts until `exit_process`, even if its threads all exit.
pub fn Kernel.spawn_process(edit self) -> ProcessId {
  claim if (old self).is_at_rest() {
    @processes.find(result) is some(slot) and @books().has_only_reset((old self).books(), slot)
  }

  // It takes no other process's place.
  claim every other: ProcessId {
    if (old @processes).find(other) is some(slot) {
      other != result and @processes.find(other) == slot
    }
  }

  slot = @processes.add(Process {})
  proof if (old self).is_at_rest() {
    books.spawning_keeps_the_books((old self).books(), @books(), slot)
  }

  @processes.id_at(slot)
}

// Makes a thread that's asleep.
pub fn Kernel.spawn_thread(edit self, process: ProcessId) -> ThreadId fails Refusal {
  owner = @find_process(process)
  slot = @threads.add(Thread { process: owner })
  @append_thread(slot, owner)
  prove @has_books_of(old self)
  @threads.id_at(slot)
}

// Puts a sleeping thread on an idle core.
pub fn Kernel.wake(edit self, thread: ThreadId, core: Int) fails Refusal {
  claim (fails :stopped) == (old self).is_stopped(thread)

  slot = @find_thread(thread)
  sleeper = @threads.at(slot)
  if sleeper.queue.is_held() or @processes.at(sleeper.process).queue.is_held() { fail :stopped }
  if sleeper.state is :running { fail :already_running }
  if not 0 <= core < @cores.size { fail :no_such_core }
  if @cores[core].thread != no_slot { fail :core_busy }
  @occupy(core, slot)
}

// Takes a thread off its core, if it's on one.
pub fn Kernel.sleep(edit self, thread: ThreadId) fails Refusal {
  slot = @find_thread(thread)
  if @threads.at(slot).state is :running { @put_to_sleep(slot) }
}

// Hands a thread to another process, with its id, its own time, and its own alarms and limits. To
// its old process, it's as if it had exited. A running thread carries on, on the same core, so it
// can't be moved to a process that a limit holds.
pub fn Kernel.move_thread(edit self, thread: ThreadId, process: ProcessId) fails Refusal {
  claim succeeds == (old self).can_move(thread, process)
  claim if (old self).is_in(thread, process) { identical(self, old self) }
  claim if succeeds and (old self).is_at_rest() {
    @is_in(thread, process) and @has_only_moved(old self, thread) and @sums == old @sums
  }

  // No alarm or firing changes, unless one of the old process's alarms is due.
  claim if (old self).is_at_rest()
      and (old @threads).find(thread) is some(found)
      and not (old self).is_process_due(found) {
    identical(@alarms, old @alarms)
  }

  slot = @find_thread(thread)
  owner = @find_process(process)
  if @threads.at(slot).process == owner { return }
  if @threads.at(slot).state is :running {
    if @processes.at(owner).queue.is_held() { fail :stopped }
    core = @threads.at(slot).used_or_core
    @put_to_sleep(slot)
    spec left = self
    prove if (old self).is_at_rest() {
      @is_at_rest() and @has_only_put_to_sleep(old self, slot) and @cores[core].thread == no_slot
    }

    @change_process(slot, owner)
    prove if (old self).is_at_rest() { @has_books_of(left) and @is_at_rest() }
    @occupy(core, slot)
  } else {
    @change_process(slot, owner)
  }
}

// Ends a thread and its alarms, and returns the time that it used. That time stays in its process's
// total.
pub fn Kernel.exit_thread(edit self, thread: ThreadId) -> ignorable Int fails Refusal {
  @end_thread(@find_thread(thread))
}

// Ends a process with all its threads and alarms, and returns its final total.
pub fn Kernel.exit_process(edit self, process: ProcessId) -> ignorable Int fails Refusal {
  claim if succeeds and (old self).is_at_rest() { (old self).has_total(process, result) }

  slot = @find_process(process)
  while @processes.at(slot).last_thread != no_slot {
    invariant if (old self).is_at_rest() {
      @is_at_rest() and @books().has_totals_of((old self).books())
    }

    @end_thread(@processes.at(slot).last_thread)
  }

  if @processes.at(slot).account.running > 0 { panic("a process's list has all of its threads") }
  spec emptied = self
  proof if @is_sound() { a_running_process_is_on_its_first_core(self, slot) }
  used = @process_time(slot)
  @alarms.remove_all(edit @processes.at(slot).queue)
  @processes.remove(slot)
  prove if emptied.is_sound() { @has_books_of(emptied) }
  used
}

// Lets one core run, while the others stand still.
pub fn Kernel.run_core(edit self, core: Int, ticks: Ticks) fails Refusal {
  claim if succeeds and (old self).is_at_rest() {
    @books().has_run_core((old self).books(), core, ticks)
  }

  if not 0 <= core < @cores.size { fail :no_such_core }
  if ticks > @rounds.capacity - @rounds.current - @cores[core].solo { fail :counter_full }
  if @rounds.current + ticks < min(@timers.alarm_at(core), @timers.runs_out(core)) {
    @tick_alone(core, ticks)
  } else {
    @run_alone(core, ticks)
  }
}

// Lets every core run. Within each tick, the cores take turns in the order of their numbers.
pub fn Kernel.run(edit self, ticks: Ticks) fails Refusal {
  claim succeeds == (ticks <= (old self).room())
  claim if succeeds and (old self).is_at_rest() {
    @books().has_run_all((old self).books(), ticks)
  } by {
    books.each_core_adds_a_tick_in_each_round((old self).books(), @books())
  }

  end = @last_round(ticks)
  @run_together(end, ends_at_firing: false)
}

// Like `run`, but ends with the tick in which an alarm fires, so that the caller can respond to it.
// Returns how many ticks each core ran, which is 0 if a firing is already waiting to be taken.
pub fn Kernel.run_until_firing(edit self, ticks: Ticks) -> Int fails Refusal {
  claim succeeds == (ticks <= (old self).room())
  claim if succeeds and (old self).is_at_rest() {
    @books().has_run_all((old self).books(), result)
      and (result == ticks or (0 <= result < ticks and @alarms.has_firings()))
  } by {
    books.each_core_adds_a_tick_in_each_round((old self).books(), @books())
  }

  start = @rounds.current
  end = @last_round(ticks)
  if not @alarms.has_firings() { @run_to_first_firing(end) }
  @rounds.current - start
}

// Returns the longest run of all the cores that would be accepted now. Each core can only count
// `max_ticks / cores` ticks in all, busy or idle, so this never grows.
pub inline fn Kernel.room(self) -> Ticks { @rounds.capacity - @rounds.current - @most_solo }

// Sets an alarm that fires once the target has used `after` more ticks. With a period, it then
// repeats, and a late firing doesn't move the later deadlines. This also checks the target.
//
// It has the kernel's tolerance unless it's given one. A thread's alarm is exact either way.
pub fn Kernel.set_alarm(
  edit self,
  target: Target,
  after: Amount,
  period: Amount? = none,
  tolerance: Ticks? = none,
) -> ignorable AlarmId fails Refusal {
  claim before Alarms.add(_, _, _, action, schedule) {
    if (old self).is_at_rest() {
      action is :notify
        and (old self).has_used(target, schedule.deadline - after)
        and schedule.period == (period else 0)
        and schedule.tolerance == (old self).tolerance_for(target, tolerance)
    }
  }

  @arm(target, :notify, after, period, tolerance else @tolerance)
}

// Sets a one-shot alarm that also stops its target as it fires. The target's threads leave their
// cores, and can't be woken while the limit holds it, which is until `extend` gives it enough time.
pub fn Kernel.set_limit(
  edit self,
  target: Target,
  after: Amount,
  tolerance: Ticks? = none,
) -> ignorable AlarmId fails Refusal {
  claim before Alarms.add(_, _, _, action, schedule) {
    if (old self).is_at_rest() {
      action is :stop
        and (old self).has_used(target, schedule.deadline - after)
        and schedule.period == 0
        and schedule.tolerance == (old self).tolerance_for(target, tolerance)
    }
  }

  @arm(target, :stop, after, none, tolerance else @tolerance)
}

// Adds to a limit's deadline, before or after it has fired, and then checks its target. A limit
// that holds its target lets go once its deadline is beyond the time used, and will then fire
// again.
pub fn Kernel.extend(edit self, limit: AlarmId, amount: Amount) fails ExtensionRefusal {
  claim if (old self).is_at_rest() {
    succeeds
      == ((old @alarms).find(limit) is some(place)
        and (old @alarms).is_limit(place)
        and (old self).time_left(limit) is some(left)
        and left + amount <= max_ticks)
  }

  // That limit gets the whole amount, once, and is judged by its target's exact time.
  claim if succeeds { Alarms.extend.calls.size == 1 }
  claim before Alarms.extend(_, _, place, granted, time) {
    if (old self).is_at_rest() {
      (old @alarms).find(limit) == place
        and granted == amount
        and (old self).has_owner_used((old @alarms).owner_of(place), time)
    }
  }

  // A process is then planned for afresh, from its exact total.
  claim if succeeds
      and (old self).is_at_rest()
      and (old @alarms).find(limit) is some(place)
      and (old @alarms).owner_of(place) is :process(slot) {
    @is_split_for(slot, (old self).books().total(slot))
  }

  place = @alarms.find(limit) else fail :no_such_limit
  if not @alarms.is_limit(place) { fail :no_such_limit }
  owner = @alarms.owner_of(place)
  used = @time_of(owner)
  if @alarms.schedule_of(place).deadline - used + amount > max_ticks { fail :too_much_time }

  match owner {
    :thread(slot) => {
      edit thread = @threads.at(slot)
      @alarms.extend(edit thread.queue, place, amount, used)
      if thread.state is :running { @set_thread_timer(thread.used_or_core, thread.queue) }
      prove if (old self).is_wired() { @has_books_of(old self) }
    }
    :process(slot) => {
      @alarms.extend(edit @processes.at(slot).queue, place, amount, used)
      prove @has_books_of(old self)
      @check_process(slot)
    }
  }
}

// Cancels an alarm, or returns false if it has ended or is a limit that holds its target. A firing
// that it has made is kept.
pub fn Kernel.cancel(edit self, alarm: AlarmId) -> ignorable Bool {
  claim if (old @alarms).find(alarm) is some(:held(_)) { not result and identical(self, old self) }

  // The interrupts are left as they are. One may now come too soon, and will find nothing due.
  :armed(slot) = @alarms.find(alarm) else return false
  match @alarms.owner_of(:armed(slot)) {
    :thread(thread) => @alarms.remove(edit @threads.at(thread).queue, slot)
    :process(process) => @alarms.remove(edit @processes.at(process).queue, slot)
  }

  prove @has_books_of(old self)
  true
}

// Fires all of a target's alarms that are due, and returns exactly how much time it has used.
pub fn Kernel.check(edit self, target: Target) -> ignorable Int fails Refusal {
  claim if succeeds and (old self).is_at_rest() and target is :process(id) {
    (old self).has_total(id, result)
  }

  match target {
    :thread(_) => @used(target)  // A thread's alarms fire on their exact tick, so none is due.
    :process(process) => @check_process(@find_process(process))
  }
}

// Returns the firings since the last call, oldest first. While a firing waits here, its alarm's
// later periods are added to its overruns.
pub fn Kernel.take_firings(edit self) -> List<Firing> { @alarms.take_firings() }

// Returns exactly how much time a thread or a process has used. Unlike a check, this fires nothing
// and isn't counted in `sums`.
pub fn Kernel.used(self, target: Target) -> Int fails Refusal {
  claim if succeeds and @is_at_rest() and target is :process(id) { @has_total(id, result) }

  // A process hasn't used up the tolerance of the alarm that its last check planned for.
  claim if succeeds
      and @is_at_rest()
      and target is :process(id)
      and @processes.find(id) is some(slot) {
    account = @processes.at(slot).account
    if account.has_ceiling() { result <= account.last_split.ceiling }
  } by {
    if target is :process(own) {
      books.no_alarm_is_missed(@books(), @processes.find(own) else 0)
    }
  }

  match target {
    :thread(thread) => @thread_time(@find_thread(thread))
    :process(process) => @process_time(@find_process(process))
  }
}

// Returns an alarm's next deadline, less the exact time that its target has used. That's 0 or less
// if it's due, or is a limit that holds its target. It's none for a one-shot alarm that has fired,
// for anything canceled, and once the target has exited. Like `used`, this isn't counted in `sums`.
pub fn Kernel.time_left(self, alarm: AlarmId) -> Int? {
  claim (result is none) == (@alarms.find(alarm) is none)
  claim if @is_at_rest() and @alarms.find(alarm) is some(place) and result is some(left) {
    @has_owner_used(@alarms.owner_of(place), @alarms.schedule_of(place).deadline - left)
  }

  place = try @alarms.find(alarm)
  @alarms.schedule_of(place).deadline - @time_of(@alarms.owner_of(place))
}

// Returns the thread that's running on a core, or none if the core is idle.
pub fn Kernel.thread_on(self, core: Int) -> ThreadId? fails Refusal {
  if not 0 <= core < @cores.size { fail :no_such_core }
  if @cores[core].thread == no_slot { none } else { @threads.id_at(@cores[core].thread) }
}

// Returns the round in which a run of all the cores would end.
inline fn Kernel.last_round(self, ticks: Ticks) -> Ticks fails Refusal {
  if ticks > @room() { fail :counter_full }
  @rounds.current + ticks
}

inline fn Kernel.find_thread(self, id: ThreadId) -> Slot fails Refusal {
  @threads.find(id) else fail :no_such_thread
}

inline fn Kernel.find_process(self, id: ProcessId) -> Slot fails Refusal {
  @processes.find(id) else fail :no_such_process
}
