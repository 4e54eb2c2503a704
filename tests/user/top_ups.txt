// test/recipe.sh puts this in place of the `main` in README.md's example of `top_up`.
fn main() {
  most = cpualarm.max_ticks
  amounts = [1, 499, 500, 501, 1000, most / 2, most - 1, most]
  var tried = 0
  for after in amounts {
    for ticks in amounts {
      for wanted in amounts {
        for tolerance in [0, 100, most] {
          for is_thread in [false, true] {
            for is_checked in [false, true] {
              try_top_up(Trial { after, ticks, wanted, tolerance, is_thread, is_checked })
              tried += 1
            }
          }
        }
      }
    }
  }

  Console.print("{tried} top-ups")
}

data Trial {
  after: Int,
  ticks: Int,
  wanted: Int,
  tolerance: Int,
  is_thread: Bool,
  is_checked: Bool,  // If not, the limit can be overdue without having fired.
}

fn try_top_up(trial: Trial) {
  var kernel = Kernel.new(cores: 1, tolerance: trial.tolerance)
  job = kernel.spawn_process()
  worker = kernel.spawn_thread(job)
  kernel.wake(worker, 0)
  target: cpualarm.Target = if trial.is_thread { :thread(worker) } else { :process(job) }
  limit = kernel.set_limit(target, trial.after)
  kernel.run(trial.ticks)
  if trial.is_checked { kernel.check(target) }
  left = kernel.time_left(limit) else panic("the limit hasn't ended")

  top_up(edit kernel, limit, trial.wanted)
  if kernel.time_left(limit) != max(left, trial.wanted) { Console.print("wrong for {trial}") }
  kernel.sleep(worker)
  kernel.wake(worker, 0)
}
