// Checks that sums stay rare on schedules that are far too long to count a tick at a time.

import cpualarm { Kernel, ProcessId, ThreadId, max_ticks }
import random { Rng }

type Cores = Int where 1 <= it <= 128
type Bits = Int where 0 <= it <= 44

test "an alarm takes a sum for each halving, however its threads sleep and wake" (
  seed: u32,
  cores: Cores,
  amount_bits: Bits,
  tolerance: u16,
) {
  var rng = random.new(seed), kernel = Kernel.new(cores, tolerance), threads = List<ThreadId>()
  job = kernel.spawn_process()
  for core in 0..cores {
    threads.push(kernel.spawn_thread(job))
    kernel.wake(threads[core], core)
  }

  amount = 1 + rng.below(1 << amount_bits)
  kernel.set_limit(:process(job), amount)

  // The other cores hold their allowances and use none of them, which is the worst case.
  busy = 1 + rng.below(cores)
  while kernel.take_firings().is_empty() {
    core = rng.below(busy)
    if kernel.thread_on(core) is none { kernel.wake(threads[core], core) }
    kernel.run_core(core, 1 + rng.below(1 + (amount + tolerance) / 500))
    if rng.below(2) == 0 { kernel.sleep(threads[core]) }
    expect kernel.used(:process(job)) <= amount + tolerance
  }

  expect kernel.used(:process(job)) >= amount

  // One sum sets the limit and one fires it.
  expect kernel.sums <= 2 + halvings(amount, tolerance)
}

test "each period of a repeating alarm takes a sum for each halving, whatever runs the cores" (
  seed: u32,
  cores: Cores,
  period_bits: Bits,
  tolerance: u16,
  driver: Driver,
) {
  var job = Job.new(seed, cores, tolerance, driver)
  job.spread_to(cores)
  period = 1 + job.rng.below(1 << period_bits)
  job.kernel.set_alarm(:process(job.process), period, period)

  busy = 1 + job.rng.below(cores)
  var periods = 0
  while job.used < 8 * (period + tolerance) {
    job.step(busy, longest: (period + tolerance) / 20)
    periods += job.kernel.take_firings().sum(firing => 1 + firing.overruns)
    expect (job.used - tolerance) / period <= periods <= job.used / period
    expect job.kernel.sums <= (periods + 1) * (1 + halvings(period, tolerance))
  }
}

test "a process that spreads takes one more sum for each doubling of its cores" (
  seed: u32,
  cores: Cores,
  amount_bits: Bits,
  tolerance: u16,
  driver: Driver,
) {
  var job = Job.new(seed, cores, tolerance, driver)
  first_width = min(cores, job.rng.below(4))
  job.spread_to(first_width)
  amount = 1 + job.rng.below(1 << amount_bits)
  job.kernel.set_alarm(:process(job.process), amount)

  // After each sum, new threads draw on the reserve, and then use little of what they drew.
  growth = 1 + job.rng.below(4)
  var sums = job.kernel.sums - 1
  while job.kernel.take_firings().is_empty() {
    expect job.used < amount + tolerance
    if job.kernel.sums > sums { job.spread_to(min(cores, growth * job.threads.size + 1)) }
    sums = job.kernel.sums
    job.step(busy: 1, longest: (amount + tolerance) / 100)
  }

  doublings = u64((job.threads.size - 1) / max(first_width, 1)).bit_width()
  expect job.used >= amount
  expect job.kernel.sums <= 2 + halvings(amount, tolerance) + doublings
}

test "a loose alarm goes by its own tolerance, while a tight one is far off" (
  seed: u32,
  cores: Cores,
  period_bits: Bits,
  own: u16,
  driver: Driver,
) {
  var job = Job.new(seed, cores, tolerance: each(0, 1 << 50), driver)
  job.spread_to(cores)
  period = 1 + job.rng.below(1 << period_bits)
  job.kernel.set_limit(:process(job.process), after: 1 << 60, tolerance: 0)
  job.kernel.set_alarm(:process(job.process), period, period, tolerance: own)

  busy = 1 + job.rng.below(cores)
  var periods = 0
  while job.used < 8 * (period + own) {
    job.step(busy, longest: (period + own) / 20)
    periods += job.kernel.take_firings().sum(firing => 1 + firing.overruns)
    expect (job.used - own) / period <= periods <= job.used / period
    expect job.kernel.sums <= 1 + (periods + 1) * (1 + halvings(period, own))
  }
}

test "each extension takes no more sums than a new limit would" (
  seed: u32,
  cores: Cores,
  amount_bits: Bits,
  own: u16,
) {
  var job = Job.new(seed, cores, tolerance: 0, driver: :alone)
  job.spread_to(cores)
  var granted = 1 + job.rng.below(1 << amount_bits)
  limit = job.kernel.set_limit(:process(job.process), granted, tolerance: own)
  var allowed = 2 + halvings(granted, own)

  for _ in 0..6 {
    // It runs until it's stopped, or for about half of the time that's left.
    left = granted - job.used
    end = if job.rng.below(2) == 0 { job.used + left / 2 } else { max_ticks }
    while job.used < end and job.kernel.take_firings().is_empty() {
      job.kernel.run_core(job.rng.below(cores), 1 + job.rng.below(1 + (left + own) / 20))
      job.used = job.kernel.used(:process(job.process))
    }

    expect job.used <= granted + own and job.kernel.sums <= allowed

    amount = max(0, job.used - granted) + 1 + job.rng.below(1 << amount_bits)
    job.kernel.extend(limit, amount)
    _ = job.kernel.take_firings()
    granted += amount
    allowed += 2 + halvings(granted - job.used, own)
    for core, thread in job.threads {
      if job.kernel.thread_on(core) is none { job.kernel.wake(thread, core) }
    }
  }
}

test "workers that go back and forth between two jobs add no sums to either one's limit" (
  seed: u32,
  cores: Cores,
  amount_bits: Bits,
  tolerance: u16,
) {
  var job = Job.new(seed, cores, tolerance, driver: :alone)
  job.spread_to(cores)
  other = job.kernel.spawn_process()
  amount = 1 + job.rng.below(1 << amount_bits)

  // Each has had all of the workers, so neither one spreads.
  for process in [job.process, other] {
    for thread in job.threads { job.kernel.move_thread(thread, process) }
    job.kernel.set_limit(:process(process), amount)
  }

  while job.kernel.take_firings().is_empty() {
    core = job.rng.below(cores)
    job.kernel.move_thread(job.threads[core], [job.process, other][job.rng.below(2)])
    job.kernel.run_core(core, 1 + job.rng.below(1 + (amount + tolerance) / 500))
  }

  most = max(job.kernel.used(:process(job.process)), job.kernel.used(:process(other)))
  expect amount <= most <= amount + tolerance
  expect job.kernel.sums <= 2 * (2 + halvings(amount, tolerance))
}

test "one long run of even cores takes a few sums for each period" {
  (cores, period, periods) = (each(1, 2, 7, 64, 300), (1 << 40) + each(0, 12_345), 100)
  var job = Job.new(seed: 0, cores, tolerance: each(0, 10_000), driver: :together)
  job.spread_to(cores)
  job.kernel.set_alarm(:process(job.process), period, period)
  job.kernel.run((periods * period + period / 2) / cores)
  expect job.kernel.take_firings().map(firing => 1 + firing.overruns) == [periods]

  // A period's first sum only leaves what the shares lost to rounding, which is under cores
  // squared.
  expect job.kernel.sums <= 1 + periods * (2 + halvings(cores * cores, job.kernel.tolerance))
}

fn halvings(amount: Int, tolerance: Int) -> Int { u64(amount / (tolerance + 1)).bit_width() }

// Which calls run the cores.
type Driver = alone | together | mixed

// One process, whose threads each have their own core.
type Job {
  kernel: Kernel,
  rng: Rng,
  driver: Driver,
  process: ProcessId,
  threads: List<ThreadId> = [],
  running: Set<Int> = Set(),
  used: Int = 0,
}

fn Job.new(seed: u32, cores: Int, tolerance: Int, driver: Driver) -> Job {
  var kernel = Kernel.new(cores, tolerance)
  process = kernel.spawn_process()
  Job { kernel, rng: random.new(seed), driver, process }
}

fn Job.spread_to(edit self, width: Int) {
  for core in @threads.size..width {
    @threads.push(@kernel.spawn_thread(@process))
    @wake(core)
  }
}

fn Job.wake(edit self, core: Int) {
  if @running.add(core) { @kernel.wake(@threads[core], core) }
}

// Wakes one of the first `busy` threads, uses up to about `longest` ticks, and may put it to sleep.
fn Job.step(edit self, busy: Int, longest: Int) {
  core = @rng.below(busy)
  @wake(core)
  ticks = 1 + @rng.below(1 + longest)
  rounds = ticks.ceil_div(@running.size)
  if @driver is :alone or (@driver is :mixed and @rng.below(4) != 0) {
    @kernel.run_core(core, ticks)
    @used += ticks
  } else if @rng.below(2) == 0 {
    @kernel.run(rounds)
    @used += rounds * @running.size
  } else {
    @used += @kernel.run_until_firing(rounds) * @running.size
  }

  if @rng.below(2) == 0 {
    @kernel.sleep(@threads[core])
    @running.swap_remove(core)
  }

  expect @kernel.used(:process(@process)) == @used
}
