// Draws processes with so many loose alarms that their runs would take minutes, if those cost a
// step at each of the sums that tighter ones need.
import cpualarm { Kernel, Target }
import random { Rng }

const loose_alarms = 10_000
const tight_firings = 100_000

// What fires at each step of the process's time.
type Tight = one_alarm | one_shots | alarms_with_long_periods

fn main() {
  var rng = random.new(1), jobs = 0
  for tight in Tight.all {
    for cores in [1, rng.between(2, 8), rng.between(9, 100)] {
      for runs_alone in [false, true] {
        run_job(edit rng, tight, cores, runs_alone)
        jobs += 1
      }
    }
  }

  Console.print("{jobs} jobs")
}

fn run_job(edit rng: Rng, tight: Tight, cores: Int, runs_alone: Bool) {
  step = cores * rng.between(100, 1000)
  total = step * tight_firings
  var kernel = Kernel.new(cores, tolerance: rng.below(2) * rng.below(step))
  job = kernel.spawn_process()
  target = Target.process(job)
  match tight {
    :one_alarm => _ = kernel.set_alarm(target, step, period: step)
    :one_shots => for count in 1..=tight_firings { kernel.set_alarm(target, count * step) }
    :alarms_with_long_periods => for count in 1..=tight_firings {
      kernel.set_alarm(target, count * step, period: 1000 * total)
    }
  }

  var expected = tight_firings
  for _ in 0..loose_alarms {
    period = rng.between(1, 2 * step)
    kernel.set_alarm(target, period, period, tolerance: (total / 100) << rng.below(12))
    expected += total / period
  }

  for core in 0..cores { kernel.wake(kernel.spawn_thread(job), core) }
  if runs_alone { kernel.run_core(0, total) } else { kernel.run(total / cores) }
  kernel.check(target)
  if kernel.take_firings().sum(firing => 1 + firing.overruns) != expected {
    Console.print("wrong for {tight} on {cores} cores")
  }
}
