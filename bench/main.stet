// Times the kernel on machines of several sizes, beside a plain loop that sums on every tick.
import cpualarm { Kernel, ProcessId, ThreadId }
import random

fn main() {
  for cores in [4, 64, 1024, 16_384] {
    Console.print("{cores} cores")
    time_summing_every_tick(cores)
    time_single_ticks(cores)
    time_switches(cores)
    time_separate_jobs(cores)
    time_runs_until_firing(cores)
    time_single_rounds(cores)
    time_thread_limits(cores)
  }

  Console.print("1,000,000 alarms on one process")
  time_many_alarms(1_000_000)
  Console.print("1 core")
  time_tiny_kernels(1_000_000)
}

fn time_summing_every_tick(cores: Int) {
  rounds = 2_000_000 / cores
  var counters = List.filled(cores, 0), due = 1_000_000, firings = 0
  start = Clock.monotonic()
  for _ in 0..rounds {
    for core in 0..cores {
      counters[core] += 1
      if counters.sum() >= due { (due, firings) = (due + 1_000_000, firings + 1) }
    }
  }

  report("plain ticks", rounds * cores, start, "{firings} firings")
}

fn time_single_ticks(cores: Int) {
  rounds = 200_000_000 / cores
  var kernel = Kernel.new(cores, tolerance: 10_000)
  start_job(edit kernel, 0, cores, period: 1_000_000)
  start = Clock.monotonic()
  for _ in 0..rounds {
    for core in 0..cores { kernel.run_core(core, 1) }
  }

  report("ticks", rounds * cores, start, costs(kernel))
}

fn time_switches(cores: Int) {
  switches = 10_000_000
  var kernel = Kernel.new(cores, tolerance: 10_000), rng = random.new(1)
  threads = start_job(edit kernel, 0, cores, period: 1_000_000)
  start = Clock.monotonic()
  for _ in 0..switches {
    core = rng.below(cores)
    kernel.run_core(core, 20)
    kernel.sleep(threads[core])
    kernel.wake(threads[core], core)
  }

  report("sleeps and wakes", switches, start, costs(kernel))
}

fn time_separate_jobs(cores: Int) {
  var kernel = kernel_of_separate_jobs(cores), firings = 0
  start = Clock.monotonic()
  while firings < 500_000 {
    kernel.run(1_000_000)
    firings += kernel.take_firings().size
  }

  report("firings of separate jobs", firings, start, costs(kernel))
}

fn time_runs_until_firing(cores: Int) {
  var kernel = kernel_of_separate_jobs(cores), firings = 0
  start = Clock.monotonic()
  while firings < 500_000 {
    _ = kernel.run_until_firing(1 << 30)
    firings += kernel.take_firings().size
  }

  report("runs until a firing", firings, start, costs(kernel))
}

fn time_single_rounds(cores: Int) {
  rounds = 20_000_000
  var kernel = kernel_of_separate_jobs(cores)
  start = Clock.monotonic()
  for _ in 0..rounds { kernel.run(1) }
  report("runs of one tick", rounds, start, costs(kernel))
}

// One job fills the machine, and limits stop its threads one by one during a single run.
fn time_thread_limits(cores: Int) {
  var kernel = Kernel.new(cores, tolerance: 10_000), rng = random.new(1), stops = 0
  start = Clock.monotonic()
  while stops < 100_000 {
    threads = start_job(edit kernel, 0, cores, period: 100_000 * cores)
    for thread in threads { kernel.set_limit(:thread(thread), 1 + rng.below(1_000_000)) }
    kernel.run(1_000_000)
    _ = kernel.take_firings()
    stops += cores
  }

  report("threads stopped", stops, start, costs(kernel))
}

fn time_tiny_kernels(count: Int) {
  var firings = 0
  start = Clock.monotonic()
  for _ in 0..count {
    var kernel = Kernel.new(cores: 1)
    start_job(edit kernel, 0, 1, period: 10)
    kernel.run(25)
    firings += kernel.take_firings().size
  }

  report("new kernels with one job", count, start, "{firings} firings")
}

fn time_many_alarms(count: Int) {
  var kernel = Kernel.new(cores: 4), rng = random.new(1)
  job = kernel.spawn_process()
  for core in 0..4 { kernel.wake(kernel.spawn_thread(job), core) }
  start = Clock.monotonic()
  for _ in 0..count {
    kernel.set_alarm(:process(job), after: 1 + rng.below(1 << 40))
  }

  kernel.run(1 << 40)
  report("alarms set and fired", kernel.take_firings().size, start, costs(kernel))
}

// Each core has its own job and period, so hardly any two interrupts fall in the same tick.
fn kernel_of_separate_jobs(cores: Int) -> Kernel {
  var kernel = Kernel.new(cores, tolerance: 10_000), rng = random.new(1)
  for core in 0..cores {
    start_job(edit kernel, core, 1, period: 1_000_000 + rng.below(1_000_000))
  }

  kernel
}

fn start_job(
  edit kernel: Kernel,
  first_core: Int,
  width: Int,
  period: Int,
) -> ignorable List<ThreadId> {
  job = kernel.spawn_process()
  var threads = List<ThreadId>()
  for index in 0..width {
    threads.push(kernel.spawn_thread(job))
    kernel.wake(threads[index], first_core + index)
  }

  kernel.set_alarm(:process(job), period, period)
  threads
}

fn costs(kernel: Kernel) -> Text { "{kernel.sums} sums, {kernel.refills} refills" }

fn report(what: Str, count: Int, start: MonotonicTime, detail: Str) {
  nanoseconds = (Clock.monotonic() - start).float_seconds() * 1e9 / F64(count)
  Console.print("  {count.with_commas()} {what}: {nanoseconds.to_fixed(1)} ns each, {detail}")
}
