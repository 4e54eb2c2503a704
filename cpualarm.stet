// A simulated kernel that counts the processor time of threads and processes.
//
// The caller is the scheduler: it puts threads on cores, takes them off, and lets the cores run.

pub module

import idmap { Groups, Id, IdMap }
import ./src/account { Account }
import ./src/units

pub const max_ticks = units.max_ticks

pub type Ticks = units.Ticks
pub type Amount = units.Amount
pub type CoreCount = Int where it >= 1

// An id belongs to the kernel that made it, which never gives it out again.
pub type ProcessId = Id<Process>
pub type ThreadId = Id<Thread>

// Whose time is counted.
pub type Target = thread(ThreadId) | process(ProcessId)

// Why a call was refused. A refused call changes nothing.
pub type Refusal =
  | no_such_core
  | no_such_process
  | no_such_thread
  | core_busy
  | already_running
  | counter_full

Refusal is Shown {
  fn text(self) -> Text {
    match self {
      :no_such_core => "there is no such core"
      :no_such_process => "there is no such process, or it has exited"
      :no_such_thread => "there is no such thread, or it has exited"
      :core_busy => "another thread is running on that core"
      :already_running => "the thread is already running"
      :counter_full => "a core can't count more than its share of max_ticks"
    }
  }
}

pub type Process { account: Account = Account.new() }

pub type Thread {
  process: ProcessId,
  core: Int? = none,
  banked: Int = 0,  // The ticks that it used before it came onto its core.
}

// The thread that's on a core.
type Occupant {
  thread: ThreadId,
  process: ProcessId,
  since: Int,  // The core's counter when the thread came on.
  slot: Size,  // Where the process's account keeps this stay.
}

pub type Kernel {
  counters: List<Int>,  // How many ticks each core has run, busy or idle.
  occupants: List<Occupant?>,
  counter_capacity: Int,  // The cores share max_ticks equally, so that no total can pass it.
  processes: IdMap<Process> = IdMap.new(),
  threads: IdMap<Thread> = IdMap.new(),
  members: Groups<Process, Thread> = Groups.new(),
}

// Makes a kernel whose cores are idle. They're numbered from 0.
pub fn Kernel.new(cores: CoreCount) -> Kernel {
  Kernel {
    counters: List.filled(cores, 0),
    occupants: List.filled(cores, none),
    counter_capacity: max_ticks / cores,
  }
}

// Makes a process with no threads. It lasts until `exit_process`, even if its threads all exit.
pub fn Kernel.spawn_process(edit self) -> ProcessId { @processes.add(Process {}) }

// Makes a thread that's asleep.
pub fn Kernel.spawn_thread(edit self, process: ProcessId) -> ThreadId fails Refusal {
  if not @processes.has(process) { fail :no_such_process }
  thread = @threads.add(Thread { process })
  @members.put(process, thread)
  thread
}

// Puts a sleeping thread on an idle core.
pub fn Kernel.wake(edit self, thread: ThreadId, core: Int) fails Refusal {
  sleeper = @threads.get(thread) else fail :no_such_thread
  if sleeper.core is not none { fail :already_running }
  if @thread_on(core) is not none { fail :core_busy }
  @occupy(core, thread)
}

// Takes a thread off its core, if it's on one.
pub fn Kernel.sleep(edit self, thread: ThreadId) fails Refusal {
  runner = @threads.get(thread) else fail :no_such_thread
  if runner.core is some(core) { @vacate(core) }
}

// Ends a thread, and returns the time that it used. That time stays in its process's total.
pub fn Kernel.exit_thread(edit self, thread: ThreadId) -> ignorable Int fails Refusal {
  @sleep(thread)
  used = @threads.at(thread).banked
  _ = @members.remove_member(thread)
  _ = @threads.remove(thread)
  used
}

// Ends a process and all its threads, and returns its final total.
pub fn Kernel.exit_process(edit self, process: ProcessId) -> ignorable Int fails Refusal {
  if not @processes.has(process) { fail :no_such_process }
  while @members.members_of(process).last() is some(thread) { @exit_thread(thread) }
  used = @processes.at(process).account.banked
  _ = @processes.remove(process)
  used
}

// Lets one core run, while the others stand still.
pub fn Kernel.run_core(edit self, core: Int, ticks: Ticks) fails Refusal {
  counter = @counters.get(core) else fail :no_such_core
  if ticks > @counter_capacity - counter { fail :counter_full }
  @counters[core] += ticks
}

// Returns exactly how much time a thread or a process has used.
pub fn Kernel.used(self, target: Target) -> Int fails Refusal {
  @refuse_if_missing(target)
  match target {
    :thread(thread) => @thread_time(thread)
    :process(process) => @processes.at(process).account.sum(@counters)
  }
}

// Returns the thread that's running on a core, or none if the core is idle.
pub fn Kernel.thread_on(self, core: Int) -> ThreadId? fails Refusal {
  if not 0 <= core < @occupants.size { fail :no_such_core }
  @occupants[core]?.thread
}

fn Kernel.refuse_if_missing(self, target: Target) fails Refusal {
  match target {
    :thread(thread) => if not @threads.has(thread) { fail :no_such_thread }
    :process(process) => if not @processes.has(process) { fail :no_such_process }
  }
}

fn Kernel.occupant(self, core: Int) -> edit Occupant {
  @occupants[core] else panic("a core that a thread or a stay names has an occupant")
}

fn Kernel.thread_time(self, id: ThreadId) -> Int {
  thread = @threads.at(id)
  core = thread.core else return thread.banked
  thread.banked + @counters[core] - @occupant(core).since
}

fn Kernel.occupy(edit self, core: Int, thread: ThreadId) {
  process = @threads.at(thread).process
  slot = @processes.at(process).account.join(core, @counters)
  @threads.at(thread).core = core
  @occupants[core] = Occupant { thread, process, since: @counters[core], slot }
}

fn Kernel.vacate(edit self, core: Int) {
  leaver = @occupant(core)
  @occupants[core] = none

  edit thread = @threads.at(leaver.thread)
  thread.banked += @counters[core] - leaver.since
  thread.core = none

  edit account = @processes.at(leaver.process).account
  account.leave(leaver.slot, @counters)
  if account.stays.get(leaver.slot) is some(moved) { @occupant(moved.core).slot = leaver.slot }
}
