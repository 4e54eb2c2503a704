// A job has a thread on every core and a repeating alarm, and limits stop its threads one by one.
import cpualarm { AlarmId, Kernel }

const cores = 16_384

fn main() {
  var kernel = Kernel.new(cores), expected = List<(AlarmId, Int, Int)>()
  job = kernel.spawn_process()
  for core in 0..cores {
    (thread, after) = (kernel.spawn_thread(job), 1000 * (core + 1))
    kernel.wake(thread, core)
    expected.push((kernel.set_limit(:thread(thread), after), after, after))
  }

  kernel.set_alarm(:process(job), after: 1000 * cores, period: 1000 * cores)
  kernel.run(1000 * cores)

  var stops = List<(AlarmId, Int, Int)>()
  for firing in kernel.take_firings() {
    match firing.action {
      :stop => stops.push((firing.alarm, firing.due, firing.used))
      :notify => Console.print("({firing.due}, {firing.used}) with {firing.overruns} overruns")
    }
  }

  Console.print("each thread stopped at its limit, in order: {stops == expected}")
  Console.print("{kernel.used(:process(job))} ticks, {kernel.sums} sums, {kernel.refills} refills")
}
