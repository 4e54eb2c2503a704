// Wears kernels out with every kind of run, beside a plain count of each core's ticks.

import cpualarm { Kernel }
import random

type Cores = Int where 1 <= it <= 70

test "the room is what the fullest core can still count, and no run within it is refused" (
  seed: u32,
  cores: Cores,
) {
  var kernel = Kernel.new(cores), rng = random.new(seed), counted = List.filled(cores, 0)
  job = kernel.spawn_process()
  for core in 0..rng.between(0, cores) { kernel.wake(kernel.spawn_thread(job), core) }

  for _ in 0..60 {
    room = (1 << 61) / cores - (counted.max() else panic("a kernel has a core"))
    expect kernel.room() == room
    if room < 1 << 61 {
      expect kernel.run(room + 1) fails :counter_full
      expect kernel.run_until_firing(room + 1) fails :counter_full
    }

    ticks = if rng.below(20) == 0 { room } else { rng.between(0, room) >> rng.below(8) }
    match rng.below(4) {
      0 => {
        kernel.run(ticks)
        for edit count in counted { count += ticks }
      }
      1 => {
        ran = kernel.run_until_firing(ticks)
        _ = kernel.take_firings()
        for edit count in counted { count += ran }
      }
      2 => {
        core = rng.below(cores)
        kernel.run_core(core, ticks)
        counted[core] += ticks
      }
      else => _ = kernel.set_alarm(:process(job), after: max(1, ticks))
    }
  }
}
