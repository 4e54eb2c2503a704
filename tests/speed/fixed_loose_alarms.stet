// A thousand loose alarms share their process with an exact one. This runs that twice, since it has
// half a second, and a time limit is in whole ones.
import cpualarm { AlarmId, Kernel }

fn main() {
  for _ in 0..2 {
    var kernel = Kernel.new(cores: 4), set = List<AlarmId>()
    job = kernel.spawn_process()
    for core in 0..4 { kernel.wake(kernel.spawn_thread(job), core) }
    set.push(kernel.set_alarm(:process(job), after: 1000, period: 1000))
    for _ in 0..1000 {
      set.push(kernel.set_alarm(:process(job), after: 1000, period: 1000, tolerance: 1_000_000_000))
    }

    kernel.run(25_000_000)
    firings =
      kernel.take_firings().map(firing => (firing.alarm, firing.due, firing.used, firing.overruns))
    is_right = firings == set.map(alarm => (alarm, 1000, 1000, 99_999))
    Console.print("{firings.size} firings, as expected: {is_right}")
    Console.print("{kernel.sums} sums, {kernel.refills} refills")
  }
}
