// Draws jobs that are so wide that their runs would take minutes, if they went through all the
// cores whenever a limit stopped a thread.
import cpualarm { Kernel }
import random { Rng }

const width = 100_000

type Order = rising | falling | shuffled

fn main() {
  var rng = random.new(1), jobs = 0
  for order in Order.all {
    for stops_per_period in [1, 3, 20, 200] {
      for gap in [1, rng.between(2, 1000), rng.between(1000, 10_000_000)] {
        run_job(edit rng, order, stops_per_period, gap)
        jobs += 1
      }
    }
  }

  Console.print("{jobs} jobs")
}

// The threads' limits are `gap` ticks apart.
fn run_job(edit rng: Rng, order: Order, stops_per_period: Int, gap: Int) {
  var limits = List.filled_by(width, place => gap * (place + 1))
  match order {
    :rising => {}
    :falling => limits.reverse()
    :shuffled => rng.shuffle(edit limits)
  }

  period = stops_per_period * gap * width + rng.below(2) * rng.below(gap * width)
  spacing = rng.between(1, 2)
  var kernel = Kernel.new(spacing * width, tolerance: rng.below(2) * rng.below(period))
  job = kernel.spawn_process()
  for place, after in limits {
    thread = kernel.spawn_thread(job)
    kernel.wake(thread, spacing * place)
    kernel.set_limit(:thread(thread), after)
  }

  kernel.set_alarm(:process(job), period, period)
  kernel.run(gap * width)

  used = limits.sum()
  reported = kernel.take_firings().sum(firing => 1 + firing.overruns)
  if kernel.used(:process(job)) != used or reported != width + used / period {
    Console.print("wrong for {order} limits, {gap} apart, and a period of {period}")
  }
}
