// Checks that sums stay rare on schedules that are far too long to count a tick at a time.

import cpualarm { Kernel, ThreadId }
import random

type Cores = Int where 1 <= it <= 128
type Bits = Int where 0 <= it <= 44

test "an alarm takes a sum for each halving, however its threads sleep and wake" (
  seed: u32,
  cores: Cores,
  amount_bits: Bits,
  tolerance: u16,
) {
  var rng = random.new(seed), kernel = Kernel.new(cores, tolerance), threads = List<ThreadId>()
  job = kernel.spawn_process()
  for core in 0..cores {
    threads.push(kernel.spawn_thread(job))
    kernel.wake(threads[core], core)
  }

  amount = 1 + rng.below(1 << amount_bits)
  kernel.set_limit(:process(job), amount)

  // The other cores hold their allowances and use none of them, which is the worst case.
  busy = 1 + rng.below(cores)
  while kernel.take_firings().is_empty() {
    core = rng.below(busy)
    if kernel.thread_on(core) is none { kernel.wake(threads[core], core) }
    kernel.run_core(core, 1 + rng.below(1 + (amount + tolerance) / 500))
    if rng.below(2) == 0 { kernel.sleep(threads[core]) }
    expect kernel.used(:process(job)) <= amount + tolerance
  }

  expect kernel.used(:process(job)) >= amount

  // One sum sets the limit and one fires it.
  halvings = u64(amount / (Int(tolerance) + 1)).bit_width()
  expect kernel.sums <= 2 + halvings
}
