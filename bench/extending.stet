// Times the load whose cost grows with a job's width. The job has a thread on every core, and each
// thread's limit is extended as it fires, so every run is short.
import cpualarm { Kernel, ThreadId }
import random

const firings = 200_000
const most_extension = 1_000_000
const period = 10_000_000

fn main() {
  for cores in [1024, 4096] {
    Console.print("{cores} cores")
    Console.print("  no alarm on the job: {time_firings(cores, none)}")
    for tolerance in [0, 1_000_000, 100_000_000] {
      Console.print("  a tolerance of {tolerance.with_commas()}: {time_firings(cores, tolerance)}")
    }
  }
}

fn time_firings(cores: Int, alarm_tolerance: Int?) -> Duration {
  var kernel = Kernel.new(cores), rng = random.new(1), homes = Map<ThreadId, Int>(), taken = 0
  job = kernel.spawn_process()
  for core in 0..cores {
    thread = kernel.spawn_thread(job)
    homes[thread] = core
    kernel.wake(thread, core)
    kernel.set_limit(:thread(thread), rng.between(1, most_extension))
  }

  if alarm_tolerance is some(tolerance) {
    kernel.set_alarm(:process(job), period, period, tolerance)
  }

  start = Clock.monotonic()
  while taken < firings {
    _ = kernel.run_until_firing(kernel.room())
    for firing in kernel.take_firings() {
      taken += 1
      :thread(thread) = firing.target else continue
      kernel.extend(firing.alarm, rng.between(1, most_extension))
      kernel.wake(thread, homes[thread])
    }
  }

  Clock.monotonic() - start
}
