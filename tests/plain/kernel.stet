// The plain kernel, which takes one interrupt at a time. The package has to give the same answers,
// as tests/same.tests checks, so keep this folder simple, and don't share its code with src/.

import idmap { Groups, Id, IdMap }
import ./account { Account }
import ./alarms { Alarms, Queue }
import ./counters { Counters, no_interrupt }
import ./schedule { Schedule }
import /src/units

pub const max_ticks = units.max_ticks

pub type Ticks = units.Ticks
pub type Amount = units.Amount
pub type CoreCount = Int where it >= 1

// An id belongs to the kernel that made it, which never gives it out again.
pub type ProcessId = Id<Process>
pub type ThreadId = Id<Thread>
pub type AlarmId = alarms.AlarmId

// Whose time is counted.
pub type Target = thread(ThreadId) | process(ProcessId)

// An alarm only notifies the caller. A limit also stops its target.
pub type Action = notify | stop

pub data Firing {
  alarm: AlarmId,
  target: Target,
  action: Action,
  due: Int,       // The target's time at which the alarm was due.
  used: Int,      // The target's time when it fired.
  overruns: Int,  // How many later periods ended without a firing of their own.
}

// Why a call was refused. A refused call changes nothing.
pub type Refusal =
  | no_such_core
  | no_such_process
  | no_such_thread
  | core_busy
  | already_running
  | stopped
  | counter_full

Refusal is Shown {
  fn text(self) -> Text {
    match self {
      :no_such_core => "there is no such core"
      :no_such_process => "there is no such process, or it has exited"
      :no_such_thread => "there is no such thread, or it has exited"
      :core_busy => "another thread is running on that core"
      :already_running => "the thread is already running"
      :stopped => "a limit has stopped the thread or its process"
      :counter_full => "a core can't count more than its share of max_ticks"
    }
  }
}

pub type ExtensionRefusal = no_such_limit | too_much_time

// Process, Thread and Alarm are only public because their ids' types name them.
pub type Alarm = alarms.Alarm

pub type Process { account: Account = Account.new(), queue: Queue = Queue.new() }

pub type Thread {
  process: ProcessId,
  core: Int? = none,
  banked: Int = 0,  // The ticks that it used before it came onto its core.
  queue: Queue = Queue.new(),
}

// The thread that's on a core.
type Occupant {
  thread: ThreadId,
  process: ProcessId,
  since: Int,  // The core's counter when the thread came on.
  slot: Size,  // Where the process's account keeps this stay.
}

pub type Kernel {
  // The most ticks that a process can use between an alarm's deadline and its firing, unless the
  // alarm has a tolerance of its own.
  pub readonly tolerance: Ticks,

  // How many times a check has had to add up the counters of a process's cores.
  pub readonly sums: Int = 0,

  // How many times a core that ran out of its allowance got more without a sum.
  pub readonly refills: Int = 0,

  counters: Counters,
  occupants: List<Occupant?>,
  processes: IdMap<Process> = IdMap.new(),
  threads: IdMap<Thread> = IdMap.new(),
  members: Groups<Process, Thread> = Groups.new(),
  alarms: Alarms = Alarms.new(),
}

// Makes a kernel whose cores are idle. They're numbered from 0.
pub fn Kernel.new(cores: CoreCount, tolerance: Ticks = 0) -> Kernel {
  Kernel { tolerance, counters: Counters.new(cores), occupants: List.filled(cores, none) }
}

// Makes a process with no threads. It lasts until `exit_process`, even if its threads all exit.
pub fn Kernel.spawn_process(edit self) -> ProcessId { @processes.add(Process {}) }

// Makes a thread that's asleep.
pub fn Kernel.spawn_thread(edit self, process: ProcessId) -> ThreadId fails Refusal {
  if not @processes.has(process) { fail :no_such_process }
  thread = @threads.add(Thread { process })
  @members.put(process, thread)
  thread
}

// Puts a sleeping thread on an idle core.
pub fn Kernel.wake(edit self, thread: ThreadId, core: Int) fails Refusal {
  sleeper = @threads.get(thread) else fail :no_such_thread
  if sleeper.queue.is_held() or @processes.at(sleeper.process).queue.is_held() { fail :stopped }
  if sleeper.core is not none { fail :already_running }
  if @thread_on(core) is not none { fail :core_busy }
  @occupy(core, thread)
}

// Takes a thread off its core, if it's on one.
pub fn Kernel.sleep(edit self, thread: ThreadId) fails Refusal {
  runner = @threads.get(thread) else fail :no_such_thread
  if runner.core is some(core) { @put_to_sleep(core) }
}

// Hands a thread to another process. A running one carries on, unless that process is stopped.
pub fn Kernel.move_thread(edit self, thread: ThreadId, process: ProcessId) fails Refusal {
  mover = @threads.get(thread) else fail :no_such_thread
  if not @processes.has(process) { fail :no_such_process }
  if mover.process == process { return }
  if mover.core is not none and @processes.at(process).queue.is_held() { fail :stopped }

  // It leaves its old process as it would by exiting.
  @sleep(thread)
  _ = @members.remove_member(thread)

  @members.put(process, thread)
  @threads.at(thread).process = process
  if mover.core is some(core) { @wake(thread, core) }
}

// Ends a thread and its alarms, and returns the time that it used. That time stays in its process's
// total.
pub fn Kernel.exit_thread(edit self, thread: ThreadId) -> ignorable Int fails Refusal {
  @sleep(thread)
  used = @threads.at(thread).banked
  @alarms.remove_all(edit @threads.at(thread).queue)
  _ = @members.remove_member(thread)
  _ = @threads.remove(thread)
  used
}

// Ends a process with all its threads and alarms, and returns its final total.
pub fn Kernel.exit_process(edit self, process: ProcessId) -> ignorable Int fails Refusal {
  if not @processes.has(process) { fail :no_such_process }
  while @members.members_of(process).last() is some(thread) { @exit_thread(thread) }
  used = @processes.at(process).account.banked
  @alarms.remove_all(edit @processes.at(process).queue)
  _ = @processes.remove(process)
  used
}

// Lets one core run, while the others stand still.
pub fn Kernel.run_core(edit self, core: Int, ticks: Ticks) fails Refusal {
  end = @counters.end_of_solo(core, ticks)
  while @counters.run_solo(core, end) { @interrupt(core) }
}

// Lets every core run. Within each tick, the cores take turns in the order of their numbers.
pub fn Kernel.run(edit self, ticks: Ticks) fails Refusal {
  end = @counters.end_of_rounds(ticks)
  while @counters.run_rounds(end) is some(core) { @interrupt(core) }
}

// Like `run`, but ends with the tick in which an alarm fires, so that the caller can respond to it.
// Returns how many ticks each core ran, which is 0 if a firing is already waiting to be taken.
pub fn Kernel.run_until_firing(edit self, ticks: Ticks) -> Int fails Refusal {
  start = @counters.rounds
  var end = @counters.end_of_rounds(ticks)
  if @alarms.has_firings() { return 0 }
  while @counters.run_rounds(end) is some(core) {
    @interrupt(core)
    if @alarms.has_firings() { end = @counters.rounds + 1 }
  }

  end - start
}

// Sets an alarm that fires once the target has used `after` more ticks. With a period, it then
// repeats, and a late firing doesn't move the later deadlines. This also checks the target.
pub fn Kernel.set_alarm(
  edit self,
  target: Target,
  after: Amount,
  period: Amount? = none,
  tolerance: Ticks? = none,
) -> ignorable AlarmId fails Refusal {
  @arm(target, :notify, after, period, tolerance else @tolerance)
}

// Sets a one-shot alarm that also stops its target as it fires. The target's threads leave their
// cores, and can't be woken while the limit holds it.
pub fn Kernel.set_limit(
  edit self,
  target: Target,
  after: Amount,
  tolerance: Ticks? = none,
) -> ignorable AlarmId fails Refusal {
  @arm(target, :stop, after, none, tolerance else @tolerance)
}

// Adds to a limit's deadline, and then checks its target.
pub fn Kernel.extend(edit self, limit: AlarmId, amount: Amount) fails ExtensionRefusal {
  target = @alarms.target_of(limit) else fail :no_such_limit
  if not @alarms.is_limit(limit) { fail :no_such_limit }
  used = @time_of(target)
  if @alarms.deadline_of(limit) + amount - used > max_ticks { fail :too_much_time }
  match target {
    :thread(id) => @alarms.extend(edit @threads.at(id).queue, limit, amount, used)
    :process(id) => @alarms.extend(edit @processes.at(id).queue, limit, amount, used)
  }

  @plan(target, @fire_due(target))
}

pub fn Kernel.time_left(self, alarm: AlarmId) -> Int? {
  target = try @alarms.target_of(alarm)
  @alarms.deadline_of(alarm) - @time_of(target)
}

// Cancels an alarm, or returns false if it has ended or is a limit that holds its target. A firing
// that it has made is kept.
pub fn Kernel.cancel(edit self, alarm: AlarmId) -> ignorable Bool {
  // The interrupts are left as they are. One may now come too soon, and will find nothing due.
  target = @alarms.target_of(alarm) else return false
  if @alarms.is_holding(alarm) { return false }
  match target {
    :thread(thread) => @alarms.remove(edit @threads.at(thread).queue, alarm)
    :process(process) => @alarms.remove(edit @processes.at(process).queue, alarm)
  }

  true
}

// Fires all of a target's alarms that are due, and returns exactly how much time it has used.
pub fn Kernel.check(edit self, target: Target) -> ignorable Int fails Refusal {
  @refuse_if_missing(target)
  used = @fire_due(target)
  @plan(target, used)
  used
}

// Returns the firings since the last call, oldest first. While a firing waits here, its alarm's
// later periods are added to its overruns.
pub fn Kernel.take_firings(edit self) -> List<Firing> { @alarms.take_firings() }

// Returns exactly how much time a thread or a process has used. Unlike a check, this fires nothing
// and isn't counted in `sums`.
pub fn Kernel.used(self, target: Target) -> Int fails Refusal {
  @refuse_if_missing(target)
  @time_of(target)
}

fn Kernel.time_of(self, target: Target) -> Int {
  match target {
    :thread(thread) => @thread_time(thread)
    :process(process) => @processes.at(process).account.sum(@counters)
  }
}

// Returns the thread that's running on a core, or none if the core is idle.
pub fn Kernel.thread_on(self, core: Int) -> ThreadId? fails Refusal {
  if not 0 <= core < @occupants.size { fail :no_such_core }
  @occupants[core]?.thread
}

fn Kernel.refuse_if_missing(self, target: Target) fails Refusal {
  match target {
    :thread(thread) => if not @threads.has(thread) { fail :no_such_thread }
    :process(process) => if not @processes.has(process) { fail :no_such_process }
  }
}

fn Kernel.arm(
  edit self,
  target: Target,
  action: Action,
  after: Amount,
  period: Amount?,
  tolerance: Ticks,
) -> AlarmId fails Refusal {
  @refuse_if_missing(target)
  used = @fire_due(target)
  schedule = Schedule.new(used, after, period)
  alarm = match target {
    :thread(thread) => @alarms.add(edit @threads.at(thread).queue, target, action, schedule, 0)
    :process(process) =>
      @alarms.add(edit @processes.at(process).queue, target, action, schedule, tolerance)
  }

  @plan(target, used)
  alarm
}

fn Kernel.occupant(self, core: Int) -> edit Occupant {
  @occupants[core] else panic("a core that a thread or a stay names has an occupant")
}

fn Kernel.thread_time(self, id: ThreadId) -> Int {
  thread = @threads.at(id)
  core = thread.core else return thread.banked
  thread.banked + @counters.at(core) - @occupant(core).since
}

fn Kernel.occupy(edit self, core: Int, thread: ThreadId) {
  process = @threads.at(thread).process
  slot = @processes.at(process).account.join(core, @counters)
  @threads.at(thread).core = core
  @occupants[core] = Occupant { thread, process, since: @counters.at(core), slot }
  @set_interrupt(core)
}

fn Kernel.put_to_sleep(edit self, core: Int) {
  id = @occupant(core).process
  @vacate(core)

  // An alarm that's due mustn't wait for a process that may never run again.
  process = @processes.at(id)
  if process.account.stays.is_empty() and process.queue.has_due(process.account.banked) {
    @check_process(id)
  }
}

fn Kernel.vacate(edit self, core: Int) {
  leaver = @occupant(core)
  @occupants[core] = none
  @counters.set_interrupt(core, no_interrupt)

  edit thread = @threads.at(leaver.thread)
  thread.banked += @counters.at(core) - leaver.since
  thread.core = none

  edit account = @processes.at(leaver.process).account
  account.leave(leaver.slot, @counters)
  if account.stays.get(leaver.slot) is some(moved) { @occupant(moved.core).slot = leaver.slot }
}

// Handles the tick that has just brought a core's counter to its interrupt.
fn Kernel.interrupt(edit self, core: Int) {
  occupant = @occupant(core)
  _ = @fire_due(:thread(occupant.thread))

  edit account = @processes.at(occupant.process).account
  if account.runs_out_at(occupant.slot) == @counters.at(core) {
    if account.refill(occupant.slot, @counters) {
      @refills += 1
    } else {
      @check_process(occupant.process)
    }
  }

  // This comes last, since a stopped thread can only leave once its process has paid for the tick.
  @plan_thread(occupant.thread)
}

fn Kernel.check_process(edit self, id: ProcessId) {
  used = @fire_due(:process(id))
  @plan_process(id, used)
}

// Fires the alarms that are due, and returns the target's time. A call of `plan` has to follow.
fn Kernel.fire_due(edit self, target: Target) -> Int {
  match target {
    :thread(id) => {
      used = @thread_time(id)
      @alarms.fire_due(edit @threads.at(id).queue, used)
      used
    }
    :process(id) => {
      edit process = @processes.at(id)
      if not process.account.stays.is_empty() { @sums += 1 }
      used = process.account.sum(@counters)
      @alarms.fire_due(edit process.queue, used)
      used
    }
  }
}

// Arranges for the target's cores to interrupt in time for its next deadline, or takes it off them
// if it has been stopped.
fn Kernel.plan(edit self, target: Target, used: Int) {
  match target {
    :thread(thread) => @plan_thread(thread)
    :process(process) => @plan_process(process, used)
  }
}

fn Kernel.plan_thread(edit self, id: ThreadId) {
  core = @threads.at(id).core else return
  if @threads.at(id).queue.is_held() { @put_to_sleep(core) } else { @set_interrupt(core) }
}

fn Kernel.plan_process(edit self, id: ProcessId, used: Int) {
  edit process = @processes.at(id)
  tightest = @alarms.tightest(process.queue)
  process.account.split(@counters, used, tightest?.0, tightest?.1 else 0)
  (running, is_stopped) = (process.account.stays.size, process.queue.is_held())
  for slot in reverse 0..running {
    core = @processes.at(id).account.stays[slot].core
    if is_stopped { @vacate(core) } else { @set_interrupt(core) }
  }
}

fn Kernel.set_interrupt(edit self, core: Int) {
  occupant = @occupant(core)
  thread = @threads.at(occupant.thread)
  thread_due = thread.queue.next_deadline().map(due => occupant.since + due - thread.banked)
  runs_out = @processes.at(occupant.process).account.runs_out_at(occupant.slot)
  @counters.set_interrupt(core, min(thread_due else no_interrupt, runs_out else no_interrupt))
}
