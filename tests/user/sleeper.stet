// A thread with a repeating alarm sleeps before it's due, and then runs through three periods.
import cpualarm { Kernel }

fn main() {
  var kernel = Kernel.new(cores: 1)
  thread = kernel.spawn_thread(kernel.spawn_process())
  kernel.set_alarm(:thread(thread), after: 10, period: 10)

  kernel.wake(thread, 0)
  kernel.run_core(0, 7)
  kernel.sleep(thread)
  kernel.run_core(0, 100)
  Console.print("{kernel.take_firings().size} firings while it slept")

  kernel.wake(thread, 0)
  kernel.run_core(0, 28)
  for firing in kernel.take_firings() {
    Console.print("due at {firing.due}, fired at {firing.used}, with {firing.overruns} overruns")
  }

  Console.print("the thread used {kernel.used(:thread(thread))}")
}
