// Moves threads on a scale where a move would never finish if it went through all of a process's
// threads, or all of a thread's alarms.
import cpualarm { Kernel, ThreadId }

const count = 1_000_000

fn main() {
  var kernel = Kernel.new(cores: 1), pool = List<ThreadId>()
  (first, second) = (kernel.spawn_process(), kernel.spawn_process())
  for job in [first, second] { kernel.set_limit(:process(job), after: 3 * count) }
  for _ in 0..count { pool.push(kernel.spawn_thread(first)) }
  worker = pool[count / 2]
  for _ in 0..count { kernel.set_alarm(:thread(worker), after: 4 * count) }

  kernel.wake(worker, 0)
  for _ in 0..count {
    kernel.run(1)
    kernel.move_thread(worker, second)
    kernel.run(2)
    kernel.move_thread(worker, first)
  }

  for thread in pool { kernel.move_thread(thread, second) }
  Console.print("the first job exited with {kernel.exit_process(first)}")

  kernel.run(2 * count)
  Console.print("{kernel.take_firings().size} firings at {kernel.used(:thread(worker))}")
  Console.print("the second job exited with {kernel.exit_process(second)}")

  var ended = 0
  for thread in pool {
    kernel.sleep(thread) catch :no_such_thread { ended += 1 }
  }

  Console.print("{ended} threads ended with it")
}
