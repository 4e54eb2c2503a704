// Checks threads' alarms on runs that are far too long to take a step for each tick or each period.
// A kernel that took those steps would never finish.

import cpualarm { AlarmId, Kernel, ProcessId, ThreadId }
import random { Rng }

type Cores = Int where 1 <= it <= 9

const longest_bits = 52

type PlainAlarm { thread: ThreadId, first: Int, period: Int?, reported: Int = 0 }

fn PlainAlarm.expiries(self, used: Int) -> Int {
  if used < @first { return 0 }
  if @period is some(period) { 1 + (used - @first) / period } else { 1 }
}

// One process, whose threads each have their own core.
type Job {
  kernel: Kernel,
  rng: Rng,
  process: ProcessId,
  threads: List<ThreadId> = [],
  alarms: Map<AlarmId, PlainAlarm> = Map(),
}

test "a run of any length reports every period of its threads' alarms, however short" (
  seed: u32,
  cores: Cores,
  tolerance: u16,
) {
  var kernel = Kernel.new(cores, tolerance)
  process = kernel.spawn_process()
  var job = Job { kernel, rng: random.new(seed), process }
  for _ in 0..cores { job.spawn_thread() }

  // Either kind of limit can stop a thread partway through a run.
  job.kernel.set_limit(:process(process), job.rng.between(1, cores << longest_bits))
  for _ in 0..60 { job.step() }
  job.take_firings()
}

fn Job.spawn_thread(edit self) {
  thread = @kernel.spawn_thread(@process)
  @kernel.wake(thread, @threads.size)
  @threads.push(thread)
  if @rng.below(2) == 0 {
    first = @rng.between(1, 1 << longest_bits)
    @alarms[@kernel.set_limit(:thread(thread), first)] = PlainAlarm { thread, first, period: none }
  }
}

fn Job.step(edit self) {
  core = @rng.below(@threads.size)
  thread = @threads[core]
  ticks = @any_amount()
  match @rng.below(10) {
    0..=2 => @set_alarm(thread)
    3..=4 => @kernel.run(ticks)
    5 => @kernel.run_core(core, ticks)
    6 => _ = @kernel.run_until_firing(ticks)
    7 => if @kernel.thread_on(core) is none {
      @kernel.wake(thread, core) catch :stopped {}
    } else {
      @kernel.sleep(thread)
    }
    else => @take_firings()
  }
}

// Tiny amounts are as likely as huge ones.
fn Job.any_amount(edit self) -> Int { @rng.between(1, 1 << @rng.between(0, longest_bits)) }

fn Job.set_alarm(edit self, thread: ThreadId) {
  after = @any_amount()
  period: Int? = if @rng.below(4) == 0 { none } else { @any_amount() }
  first = @kernel.used(:thread(thread)) + after
  @alarms[@kernel.set_alarm(:thread(thread), after, period)] = PlainAlarm { thread, first, period }
}

fn Job.take_firings(edit self) {
  firings = @kernel.take_firings().filter(firing => firing.target is :thread(_))
  expect Set.of(firings.map(firing => firing.alarm)).size == firings.size
  for firing in firings {
    edit alarm = @alarms[firing.alarm]
    expect firing.due == alarm.first + alarm.reported * (alarm.period else 0)
    expect firing.used == firing.due
    if firing.action is :stop { expect @kernel.used(firing.target) == firing.due }
    alarm.reported += 1 + firing.overruns
  }

  for _, alarm in @alarms {
    expect alarm.reported == alarm.expiries(@kernel.used(:thread(alarm.thread)))
  }
}
