// Extends limits on a scale where a call would never finish if it went through all of a process's
// limits or threads.
import cpualarm { AlarmId, Kernel, Refusal }

const count = 1_000_000

fn main() {
  var kernel = Kernel.new(cores: 1), limits = List<AlarmId>()
  job = kernel.spawn_process()
  for _ in 0..count { _ = kernel.spawn_thread(job) }
  worker = kernel.spawn_thread(job)
  for index in 0..count {
    limits.push(kernel.set_limit(:process(job), after: 100, tolerance: count - index))
  }

  kernel.wake(worker, 0)
  kernel.run(1000)
  Console.print("{kernel.take_firings().size} stops at {kernel.used(:process(job))}")

  for limit in limits[1..] { kernel.extend(limit, 1 << 60) }
  kernel.wake(worker, 0) catch refusal { Console.print("the last one {describe(refusal)}") }

  for _ in 0..count {
    kernel.extend(limits[0], 10 - (kernel.time_left(limits[0]) else panic("it isn't canceled")))
    kernel.wake(worker, 0)
    kernel.run(10)
    kernel.check(:process(job))
  }

  Console.print("{kernel.take_firings().size} more stops, and {kernel.exit_process(job)} ticks")
}

// A program may match every refusal, so a new case would stop it from building.
fn describe(refusal: Refusal) -> Str {
  match refusal {
    :stopped => "still holds it"
    :no_such_core | :no_such_process | :no_such_thread => "has lost it"
    :core_busy | :already_running | :counter_full => "has let go"
  }
}
