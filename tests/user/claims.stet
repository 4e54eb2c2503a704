// A program that makes every call, and has a claim of its own that rests on the package's.
import cpualarm { AlarmId, Kernel, ProcessId }

// Lets a job run until its limit stops it, or for a million rounds.
fn supervise(edit kernel: Kernel, job: ProcessId) -> Int {
  thread = kernel.spawn_thread(kernel.spawn_process())
  kernel.wake(thread, 0)
  kernel.move_thread(thread, job)
  kernel.cancel(kernel.set_alarm(:thread(thread), after: 5, period: 5))
  kernel.run_core(0, 10)
  kernel.sleep(thread)
  kernel.exit_thread(thread)

  for core in 0..4 { kernel.wake(kernel.spawn_thread(job), core) }
  kernel.run(10)
  _ = kernel.run_until_firing(1_000_000)
  kernel.check(:process(job))
}

fn set_budget(edit kernel: Kernel, job: ProcessId) -> AlarmId {
  claim if fails { identical(kernel, old kernel) }

  kernel.set_limit(:process(job), after: 600, tolerance: 0)
}

fn top_up(edit kernel: Kernel, limit: AlarmId) {
  claim if fails { identical(kernel, old kernel) }

  if kernel.time_left(limit) is some(left) and 0 <= left < 1000 {
    kernel.extend(limit, 1000 - left)
  }
}

fn main() {
  var kernel = Kernel.new(cores: 4, tolerance: 500)
  job = kernel.spawn_process()
  limit = set_budget(edit kernel, job)
  top_up(edit kernel, limit)
  checked = supervise(edit kernel, job)

  Console.print("{kernel.take_firings().size} firing, and idle: {kernel.thread_on(0) is none}")
  Console.print("{checked}, {kernel.used(:process(job))} and {kernel.exit_process(job)} ticks")
}
