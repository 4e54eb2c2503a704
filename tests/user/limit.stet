// One of a process's two threads exits, and the other runs into the process's limit.
import cpualarm { Kernel }

fn main() {
  var kernel = Kernel.new(cores: 2)
  job = kernel.spawn_process()
  first = kernel.spawn_thread(job)
  second = kernel.spawn_thread(job)
  kernel.wake(first, 0)
  kernel.wake(second, 1)
  kernel.set_limit(:process(job), after: 100)

  kernel.run(30)
  Console.print("the second thread exited with {kernel.exit_thread(second)}")

  kernel.run(1000)
  for firing in kernel.take_firings() {
    Console.print("{firing.action} due at {firing.due}, fired at {firing.used}")
  }

  Console.print("the process used {kernel.used(:process(job))}")
  Console.print("the first thread used {kernel.used(:thread(first))}")
  kernel.wake(first, 0) catch :stopped { Console.print("waking it is refused as stopped") }
}
