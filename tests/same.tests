// Makes the same random calls on the package's kernel and on the plain one, and compares every
// answer, including the ids, the order of the firings, and the counts of sums and refills.
//
// Alarms' ids are only the same until a limit lets go, which uses up one of the package's.

import cpualarm { AlarmId, Kernel, ProcessId, Target, ThreadId, Ticks, max_ticks }
import idmap { Id }
import random { Rng }
import ./plain/kernel as plain

// The size of a schedule. Runs and amounts are up to about `scale` ticks long.
type Shape { cores: Int, jobs: Int, scale: Int }

type Pair {
  fast: Kernel,
  plain: plain.Kernel,
  shape: Shape,
  rng: Rng,
  own_in_four: Int,  // How many alarms in four are given a tolerance.
  extends: Bool,
  moves: Bool,
  processes: List<ProcessId> = [],
  threads: List<ThreadId> = [],  // Some of these threads have exited, and some alarms have ended.
  alarms: List<AlarmId> = [],
  limits: List<AlarmId> = [],
  twins: Map<AlarmId, plain.AlarmId> = Map(),
  has_let_go: Bool = false,
}

test "on a few cores, where many things happen on one tick" (seed: u32) {
  var rng = random.new(seed)
  shape = Shape { cores: rng.between(1, 9), jobs: rng.between(1, 4), scale: rng.between(2, 200) }
  compare(shape, rng, steps: 400)
}

test "on many cores, with wide jobs or many narrow ones" (seed: u32) {
  var rng = random.new(seed)
  jobs = 1 << rng.below(9)
  compare(Shape { cores: rng.between(10, 300), jobs, scale: rng.between(2, 5000) }, rng, steps: 60)
}

test "with times so long that the counters fill up" (seed: u32) {
  var rng = random.new(seed)
  cores = rng.between(1, 9)
  compare(Shape { cores, jobs: rng.between(1, 3), scale: max_ticks / cores / 8 }, rng, steps: 200)
}

test "with wide jobs whose threads are stopped one by one, among many sums" (seed: u32) {
  var rng = random.new(seed)
  (cores, scale) = (rng.between(40, 200), rng.between(50, 100 << rng.below(16)))
  var pair = Pair.new(Shape { cores, jobs: rng.between(1, 2), scale }, rng)
  pair.limit_each_thread(most: scale)
  for process in copy pair.processes {
    period = pair.rng.between(scale, 8 * scale)
    tolerance = pair.rng.below(2) * pair.rng.below(period)
    pair.add_alarm(:process(process), period, period, tolerance)
  }

  pair.run(pair.rng.between(scale / 4, scale))
  pair.play(steps: 20)
}

test "with loose alarms that gather overruns beside tight ones, until their threads are stopped" (
  seed: u32,
) {
  var rng = random.new(seed)
  (cores, scale) = (rng.between(1, 5), rng.between(20, 300))
  var pair = Pair.new(Shape { cores, jobs: rng.between(1, 2), scale }, rng)
  pair.limit_each_thread(most: 3 * scale)
  for process in copy pair.processes {
    for _ in 0..pair.rng.between(2, 10) {
      period = pair.rng.between(1, 30)
      tolerance = pair.rng.below(1 << pair.rng.below(12))
      pair.add_alarm(:process(process), pair.rng.between(1, 30), period, tolerance)
    }
  }

  pair.run(scale)
  pair.play(steps: 60)
}

fn compare(shape: Shape, take rng: Rng, steps: Int) {
  var pair = Pair.new(shape, rng)
  pair.play(steps)
}

fn Pair.new(shape: Shape, take rng: Rng) -> Pair {
  tolerance = any_tolerance(edit rng, shape.scale)
  var pair = Pair {
    fast: Kernel.new(shape.cores, tolerance),
    plain: plain.Kernel.new(shape.cores, tolerance),
    shape,
    own_in_four: [0, 1, 3][rng.below(3)],
    extends: rng.below(2) == 0,
    moves: rng.below(2) == 0,
    rng,
  }

  for _ in 0..shape.jobs { pair.processes.push(pair.spawn_process()) }
  pair.fill_idle_cores()
  pair
}

fn Pair.play(edit self, steps: Int) {
  for _ in 0..steps {
    if @moves and @rng.below(3) == 0 { @move_thread() }
    @step()
    expect (@fast.sums, @fast.refills) == (@plain.sums, @plain.refills)
    if @rng.below(4) != 0 { @take_firings() }
  }

  for process in copy @processes { @exit_process(process) }
  @take_firings()
}

fn any_tolerance(edit rng: Rng, scale: Int) -> Int {
  [0, rng.below(4), rng.below(scale), rng.below(scale), max_ticks][rng.below(5)]
}

fn Pair.step(edit self) {
  job = @rng.below(@processes.size)
  core = @rng.between(-1, @shape.cores)
  thread = @any_thread()
  target: Target = if @rng.below(2) == 0 { :thread(thread) } else { :process(@processes[job]) }
  ticks = if @rng.below(4) == 0 { @rng.below(4) } else { @rng.below(@shape.scale) }
  match @rng.below(if @extends { 115 } else { 100 }) {
    0..=14 => @run(ticks)
    15..=29 => expect answer(() => @fast.run_until_firing(ticks))
      == answer(() => @plain.run_until_firing(ticks))
    30..=39 => expect refusal(() => @fast.run_core(core, ticks))
      == refusal(() => @plain.run_core(core, ticks))
    40..=54 => @wake(@threads[@rng.below(@threads.size)], core)
    55..=64 =>
      expect refusal(() => @fast.sleep(thread)) == refusal(() => @plain.sleep(twin(thread)))
    65..=76 => @set_alarm(target)
    77..=82 => @cancel()
    83..=85 =>
      expect answer(() => @fast.check(target)) == answer(() => @plain.check(twin_target(target)))
    86..=89 => expect answer(() => @fast.exit_thread(thread))
      == answer(() => @plain.exit_thread(twin(thread)))
    90..=95 => @fill_idle_cores()
    96..=99 => {
      @exit_process(@processes[job])
      @processes[job] = @spawn_process()
    }
    else => @extend()
  }

  if @rng.choice(@alarms) is some(alarm) {
    expect @fast.time_left(alarm) == @plain.time_left(@twins[alarm])
  }

  expect answer(() => @fast.used(target)) == answer(() => @plain.used(twin_target(target)))
}

fn Pair.run(edit self, ticks: Ticks) {
  expect refusal(() => @fast.run(ticks)) == refusal(() => @plain.run(ticks))
}

fn Pair.any_thread(edit self) -> ThreadId {
  @fast.thread_on(@rng.below(@shape.cores)) else @threads[@rng.below(@threads.size)]
}

fn Pair.spawn_process(edit self) -> ProcessId {
  process = @fast.spawn_process()
  expect @plain.spawn_process().number() == process.number()
  for _ in 0..@rng.below(4) { @set_alarm(:process(process)) }
  process
}

fn Pair.exit_process(edit self, process: ProcessId) {
  expect @fast.exit_process(process) == @plain.exit_process(twin(process))
}

fn Pair.fill_idle_cores(edit self) {
  for core in 0..@shape.cores {
    expect @fast.thread_on(core)?.number() == @plain.thread_on(core)?.number()
    if @fast.thread_on(core) is not none { continue }
    process = @processes[@rng.below(@processes.size)]
    thread = @fast.spawn_thread(process)
    expect @plain.spawn_thread(twin(process)).number() == thread.number()
    @threads.push(thread)
    if @rng.below(4) == 0 { @set_alarm(:thread(thread)) }
    @wake(thread, core)
  }
}

fn Pair.wake(edit self, thread: ThreadId, core: Int) {
  expect refusal(() => @fast.wake(thread, core)) == refusal(() => @plain.wake(twin(thread), core))
}

fn Pair.move_thread(edit self) {
  thread = if @rng.below(4) == 0 { @threads[@rng.below(@threads.size)] } else { @any_thread() }
  process = @processes[@rng.below(@processes.size)]
  expect refusal(() => @fast.move_thread(thread, process))
    == refusal(() => @plain.move_thread(twin(thread), twin(process)))
}

fn Pair.set_alarm(edit self, target: Target) {
  width = if target is :thread(_) { 1 } else { @shape.cores.ceil_div(@shape.jobs) }
  longest = @shape.scale * width
  tolerance: Ticks? = if @rng.below(4) < @own_in_four {
    any_tolerance(edit @rng, longest)
  } else {
    none
  }

  if @rng.below(5) == 0 {
    @add_limit(target, after: @rng.between(1, 8 * longest), tolerance)
  } else {
    // The plain kernel's time follows the number of periods, so a run only has a few dozen.
    after = @rng.between(1, longest)
    period: Int? = if @rng.below(3) == 0 {
      none
    } else {
      1 + longest / @rng.between(1, 1 << @rng.below(6))
    }

    @add_alarm(target, after, period, tolerance)
  }
}

fn Pair.limit_each_thread(edit self, most: Int) {
  for thread in copy @threads {
    @add_limit(:thread(thread), after: @rng.between(1, most), tolerance: none)
  }
}

fn Pair.add_limit(edit self, target: Target, after: Int, tolerance: Ticks?) {
  limit: AlarmId? = @fast.set_limit(target, after, tolerance) catch _ { none }
  other: plain.AlarmId? = @plain.set_limit(twin_target(target), after, tolerance) catch _ { none }
  if limit is some(id) { @limits.push(id) }
  @add_twins(limit, other)
}

fn Pair.add_alarm(edit self, target: Target, after: Int, period: Int?, tolerance: Ticks?) {
  alarm: AlarmId? = @fast.set_alarm(target, after, period, tolerance) catch _ { none }
  other: plain.AlarmId? = @plain.set_alarm(twin_target(target), after, period, tolerance) catch _ {
    none
  }

  @add_twins(alarm, other)
}

fn Pair.add_twins(edit self, alarm: AlarmId?, other: plain.AlarmId?) {
  expect (alarm is none) == (other is none) and (@has_let_go or alarm?.number() == other?.number())
  if alarm is some(id) and other is some(same) {
    @alarms.push(id)
    @twins[id] = same
  }
}

fn Pair.extend(edit self) {
  due = @limits.filter(limit => @fast.time_left(limit) is some(left) and left <= 0)
  choices = [due, due, copy @limits.last_items(8), copy @alarms][@rng.below(4)]
  limit = @rng.choice(choices) else return
  amount = @rng.between(1, [3, @shape.scale, @shape.scale, max_ticks][@rng.below(4)])
  expect extension(() => @fast.extend(limit, amount))
    == extension(() => @plain.extend(@twins[limit], amount))
  if due.has(limit) and @fast.time_left(limit) is some(left) and left > 0 { @has_let_go = true }
}

fn Pair.cancel(edit self) {
  alarm = @rng.choice(@alarms.last_items(4 * @shape.jobs)) else return
  expect @fast.cancel(alarm) == @plain.cancel(@twins[alarm])
}

fn Pair.take_firings(edit self) {
  expect @plain.take_firings() == @fast.take_firings().map(firing => plain.Firing {
    alarm: @twins[firing.alarm],
    target: twin_target(firing.target),
    action: if firing.action is :stop { :stop } else { :notify },
    due: firing.due,
    used: firing.used,
    overruns: firing.overruns,
  })
}

// Returns the plain kernel's id for the same thing.
fn twin<Fast, Plain>(id: Id<Fast>) -> Id<Plain> { Id.from_number(id.number()) }

fn twin_target(target: Target) -> plain.Target {
  match target {
    :thread(id) => :thread(twin(id))
    :process(id) => :process(twin(id))
  }
}

// Each kernel has its own type of refusal, so they're compared as text.
fn answer(call: fn() -> Int fails cpualarm.Refusal | plain.Refusal) -> Text {
  number = call() catch reason { return "{reason}" }
  "{number}"
}

fn refusal(call: fn() fails cpualarm.Refusal | plain.Refusal) -> Text? {
  call() catch reason { return "{reason}" }
  none
}

fn extension(call: fn() fails cpualarm.ExtensionRefusal | plain.ExtensionRefusal) -> Text? {
  call() catch reason {
    return match reason {
      cpualarm.ExtensionRefusal(fast) => fast.name
      plain.ExtensionRefusal(slow) => slow.name
    }
  }

  none
}
