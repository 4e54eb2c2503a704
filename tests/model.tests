// Runs random schedules on the kernel and on a plain model, which adds every tick to a total for
// its thread and one for its process, and has no allowances.
//
// The spec lets an alarm fire anywhere in its tolerance, so the model judges the kernel's firings
// and doesn't predict them.

import cpualarm { Action, AlarmId, Firing, Kernel, ProcessId, Target, ThreadId, Ticks }
import random { Rng }

type Cores = Int where 1 <= it <= 9
type Tolerance = Int where 0 <= it <= 60

type PlainAlarm {
  target: Target,
  action: Action,
  first: Int,
  period: Int?,
  tolerance: Int,
  serial: Int,
  reported: Int = 0,  // A limit that lets go starts again from 0, with `first` as its new deadline.
}

fn PlainAlarm.is_holding(self) -> Bool { @action is :stop and @reported > 0 }

fn PlainAlarm.time_left(self, used: Int) -> Int? {
  if @action is :notify and @period is none and @reported > 0 { return none }
  @first + @reported * (@period else 0) - used
}

fn PlainAlarm.expiries(self, used: Int) -> Int {
  if used < @first { return 0 }
  if @period is some(period) { 1 + (used - @first) / period } else { 1 }
}

type World {
  kernel: Kernel,
  rng: Rng,
  jobs: Int,
  tolerance: Int,
  own_in_four: Int,  // How many alarms in four are given a tolerance.
  limit_one_in: Int,
  running: List<ThreadId?>,
  processes: List<ProcessId> = [],
  owners: Map<ThreadId, ProcessId> = Map(),
  used: Map<Target, Int> = Map(),
  alarms: Map<AlarmId, PlainAlarm> = Map(),
  alarms_set: Int = 0,
  waiting: List<Firing> = [],  // The firings that have been judged, but not taken.
}

test "the kernel keeps every rule, whatever its threads do" (
  seed: u32,
  cores: Cores,
  tolerance: Tolerance,
) {
  var world = World.new(random.new(seed), cores, jobs: 2, tolerance)
  world.play(steps: 500)
}

// The timers come in blocks of 64 cores, and an instant has another bit after each power of two.
const edge_sizes = [16, 17, 63, 64, 65, 128, 129, 257]

test "it keeps them on many busy cores, with wide jobs or many narrow ones" (seed: u32) {
  set_time_limit(120s)
  var rng = random.new(seed)
  cores = edge_sizes.get(rng.below(2 * edge_sizes.size)) else rng.between(10, 300)
  jobs = min(cores, 1 << rng.below(9))
  tolerance = [0, rng.below(10), rng.below(20 * cores / jobs)][rng.below(3)]
  var world = World.new(rng, cores, jobs, tolerance)
  for _ in 0..4 {
    world.fill_idle_cores()
    world.play(steps: 20)
  }
}

fn World.new(take rng: Rng, cores: Int, jobs: Int, tolerance: Int) -> World {
  kernel = Kernel.new(cores, tolerance)
  own_in_four = [0, 1, 3][rng.below(3)]
  limit_one_in = [2, 8][rng.below(2)]
  World {
    kernel,
    rng,
    jobs,
    tolerance,
    own_in_four,
    limit_one_in,
    running: List.filled(cores, none),
  }
}

fn World.play(edit self, steps: Int) {
  steps_per_take = [1, 4, 40][@rng.below(3)]
  for _ in 0..steps {
    @step()
    @judge(@peek_firings())
    if @rng.below(steps_per_take) == 0 { @take_firings() }
  }
}

// This only sets alarms on targets that haven't run, so it has no firings to judge.
fn World.fill_idle_cores(edit self) {
  while @processes.size < @jobs {
    process = @spawn_process()
    for _ in 0..@rng.below(4) { @set_alarm(:process(process)) }
  }

  for core in 0..@running.size {
    if @running[core] is not none { continue }
    thread = @spawn_thread()
    if @rng.below(4) == 0 { @set_alarm(:thread(thread)) }
    @wake(thread, core)
  }
}

fn World.step(edit self) {
  while @processes.size < @jobs { @spawn_process() }
  while @owners.size < @running.size + 2 { @spawn_thread() }
  thread = @owners.key_at(@rng.below(@owners.size))
  process = @owners[thread]
  target: Target = if @rng.below(4) == 0 { :thread(thread) } else { :process(process) }
  match @rng.below(118) {
    0..=34 => @wake(thread, @rng.below(@running.size))
    35..=74 => @run()
    75..=84 => @sleep(thread)
    85..=91 => {
      @set_alarm(target)
      @expect_checked(target)
    }
    92..=93 => @cancel()
    94..=95 => @check(target)
    96..=98 => @exit_thread(thread)
    99 => @exit_process(process)
    100..=107 => @extend()
    else => @move_thread(thread, @processes[@rng.below(@processes.size)])
  }
}

fn World.spawn_process(edit self) -> ignorable ProcessId {
  process = @kernel.spawn_process()
  @processes.push(process)
  @used[:process(process)] = 0
  process
}

fn World.spawn_thread(edit self) -> ignorable ThreadId {
  process = @processes[@rng.below(@processes.size)]
  thread = @kernel.spawn_thread(process)
  @owners[thread] = process
  @used[:thread(thread)] = 0
  thread
}

fn World.wake(edit self, thread: ThreadId, core: Int) {
  if @charged_for(thread).any(target => @is_held(target)) {
    expect @kernel.wake(thread, core) fails :stopped
  } else if @running.has(thread) {
    expect @kernel.wake(thread, core) fails :already_running
  } else if @running[core] is not none {
    expect @kernel.wake(thread, core) fails :core_busy
  } else {
    @kernel.wake(thread, core)
    @running[core] = thread
  }
}

fn World.sleep(edit self, thread: ThreadId) {
  sums = @kernel.sums
  @kernel.sleep(thread)
  @take_off_cores(:thread(thread))
  expect @kernel.sums == sums
}

// The thread's time, its alarms and its core aren't touched here, so `judge` expects them to stay.
fn World.move_thread(edit self, thread: ThreadId, process: ProcessId) {
  if @running.has(thread) and @is_held(:process(process)) {
    expect @kernel.move_thread(thread, process) fails :stopped
    return
  }

  sums = @kernel.sums
  @kernel.move_thread(thread, process)
  @owners[thread] = process
  expect @kernel.sums == sums
}

fn World.run(edit self) {
  ticks = @rng.below(if @rng.below(4) == 0 { 100 } else { 5 })
  all_cores = List.filled_by(@running.size, core => core)
  match @rng.below(4) {
    0 => {
      @kernel.run(ticks)
      @follow_run(all_cores, ticks)
    }
    1 => {
      was_waiting = not @waiting.is_empty()
      ran = @kernel.run_until_firing(ticks)
      first_firing = @follow_run(all_cores, ran)
      expect ran <= ticks and ran == if was_waiting { 0 } else { first_firing else ticks }
    }
    else => {
      core = @rng.below(@running.size)
      @kernel.run_core(core, ticks)
      @follow_run([core], ticks)
    }
  }
}

// Counts each tick of a run that the kernel has made. Returns the round of its first new firing.
fn World.follow_run(edit self, cores: [Int], rounds: Int) -> ignorable Int? {
  firings = @peek_firings()
  fresh = firings[@waiting.size..]
  stops = Set.of(fresh.filter(firing => firing.action is :stop).map(time_of))
  var reached = Map<(Target, Int), (Int, Int)>()  // The round and the core of each target's ticks.
  for round in 1..=rounds {
    for core in cores {
      thread = @running[core] else continue
      for target in @charged_for(thread) {
        @used[target] += 1
        reached[(target, @used[target])] = (round, core)
        if stops.has((target, @used[target])) { @take_off_cores(target) }
      }
    }
  }

  // The firings are in the order of their ticks, and on one tick a thread's come first.
  order = fresh.map(firing => (reached[time_of(firing)], firing.target is :process(_)))
  expect order.is_sorted()
  @judge(firings)
  fresh.first().map(firing => reached[time_of(firing)].0)
}

fn time_of(firing: Firing) -> (Target, Int) { (firing.target, firing.used) }

fn World.set_alarm(edit self, target: Target) {
  width = if target is :thread(_) { 1 } else { @running.size.ceil_div(@jobs) }
  after = 1 + @rng.below([20, 1000, 100 * width][@rng.below(3)])
  action: Action = if @rng.below(@limit_one_in) == 0 { :stop } else { :notify }
  period: Int? = if action is :notify and @rng.below(2) == 0 { 1 + @rng.below(after) } else { none }
  given: Ticks? = if @rng.below(4) < @own_in_four {
    @rng.below([1, 10, 200 * width][@rng.below(3)])
  } else {
    none
  }

  id = match action {
    :stop => @kernel.set_limit(target, after, given)
    :notify => @kernel.set_alarm(target, after, period, given)
  }

  first = @used[target] + after
  tolerance = if target is :thread(_) { 0 } else { given else @tolerance }
  @alarms[id] = PlainAlarm { target, action, first, period, tolerance, serial: @alarms_set }
  @alarms_set += 1
}

fn World.cancel(edit self) {
  if @alarms.is_empty() { return }
  id = @alarms.key_at(@rng.below(@alarms.size))
  expect @kernel.cancel(id) == (@alarms[id].period is not none or @alarms[id].reported == 0)
  if @alarms[id].is_holding() { return }
  @alarms.swap_remove(id)
  expect @kernel.time_left(id) is none
}

fn World.extend(edit self) {
  holders = @alarms.filter_map((id, alarm) => if alarm.is_holding() { id } else { none })
  id = @rng.choice(if holders.is_empty() or @rng.below(3) == 0 { @alarms.keys() } else { holders })
    else return
  amount = 1 + @rng.below([3, 30, 1000][@rng.below(3)])
  edit alarm = @alarms[id]
  if alarm.action is :notify {
    expect @kernel.extend(id, amount) fails :no_such_limit
    return
  }

  @kernel.extend(id, amount)
  alarm.first += amount
  if alarm.first > @used[alarm.target] { alarm.reported = 0 }
  @expect_checked(alarm.target)
}

fn World.check(edit self, target: Target) {
  expect @kernel.check(target) == @used[target]
  @expect_checked(target)
}

fn World.exit_thread(edit self, thread: ThreadId) {
  expect @kernel.exit_thread(thread) == @used[:thread(thread)]
  @take_off_cores(:thread(thread))
  @owners.swap_remove(thread)
  @expect_ended([:thread(thread)])
}

fn World.exit_process(edit self, process: ProcessId) {
  expect @kernel.exit_process(process) == @used[:process(process)]
  @take_off_cores(:process(process))
  threads = @owners.filter((_, owner) => owner == process).map((id, _) => Target.thread(id))
  @owners.retain((_, owner) => owner != process)
  @processes.retain(other => other != process)
  @expect_ended(threads + [:process(process)])
}

fn World.charged_for(self, thread: ThreadId) -> [Target; 2] {
  [:thread(thread), :process(@owners[thread])]
}

fn World.is_held(self, target: Target) -> Bool {
  @alarms.any((_, alarm) => alarm.target == target and alarm.is_holding())
}

fn World.has_exited(self, target: Target) -> Bool {
  match target {
    :thread(thread) => not @owners.has(thread)
    :process(process) => not @processes.has(process)
  }
}

fn World.take_off_cores(edit self, target: Target) {
  for core in 0..@running.size {
    if @running[core] is some(thread) and @charged_for(thread).has(target) { @running[core] = none }
  }
}

// Only a process that's running may be behind with its alarms.
fn World.allowed_lag(self, alarm: PlainAlarm) -> Int {
  :process(process) = alarm.target else return 0
  is_running = @running.any(on => on is some(thread) and @owners[thread] == process)
  if is_running { alarm.tolerance } else { 0 }
}

// Returns the firings that are waiting, and leaves them there.
fn World.peek_firings(self) -> List<Firing> {
  var twin = copy @kernel
  twin.take_firings()
}

fn World.take_firings(edit self) {
  expect @kernel.take_firings() == @waiting.take()
  expect @peek_firings().is_empty()
}

fn World.judge(edit self, firings: [Firing]) {
  // A firing that waits keeps its place, and only gains overruns. Its alarm makes no other,
  // unless it's a limit, which has one for each stop.
  warnings = firings.filter(firing => firing.action is :notify)
  expect Set.of(warnings.map(firing => firing.alarm)).size == warnings.size
  expect firings.all(firing => firing.action is :notify or firing.overruns == 0)
  for place, before in @waiting {
    gained = firings[place].overruns - before.overruns
    expect gained >= 0 and before == Firing { ..firings[place], overruns: before.overruns }
    if gained > 0 { @alarms[before.alarm].reported += gained }
  }

  // A target's alarms fire by deadline, and then in the order they were set.
  fresh = firings[@waiting.size..]
  for _, own in fresh.group_by(firing => firing.target) {
    expect own.map(firing => (firing.due, @alarms[firing.alarm].serial)).is_sorted()
  }

  for firing in fresh {
    edit alarm = @alarms[firing.alarm]
    expect firing.target == alarm.target and firing.action == alarm.action
    expect firing.due == alarm.first + alarm.reported * (alarm.period else 0)
    expect firing.due <= firing.used <= @used[alarm.target]
    expect firing.used - firing.due <= alarm.tolerance
    expect firing.overruns >= 0
    alarm.reported += 1 + firing.overruns
    if firing.action is :stop {
      expect @used[firing.target] == firing.used
      @take_off_cores(firing.target)
    }
  }

  @waiting = copy firings
  for id, alarm in @alarms {
    used = @used[alarm.target]
    expect @kernel.time_left(id)
      == if @has_exited(alarm.target) { none } else { alarm.time_left(used) }
    expect alarm.reported <= alarm.expiries(used)
    expect alarm.reported >= alarm.expiries(used - @allowed_lag(alarm))
  }

  for id in @processes { expect @kernel.used(:process(id)) == @used[:process(id)] }
  for id, _ in @owners { expect @kernel.used(:thread(id)) == @used[:thread(id)] }
  for core, thread in @running { expect @kernel.thread_on(core) == thread }
}

fn World.expect_checked(edit self, target: Target) {
  @judge(@peek_firings())
  for _, alarm in @alarms {
    if alarm.target == target { expect alarm.reported == alarm.expiries(@used[target]) }
  }
}

fn World.expect_ended(edit self, targets: [Target]) {
  @judge(@peek_firings())
  for id, alarm in @alarms {
    if targets.has(alarm.target) { expect not @kernel.cancel(id) }
  }

  @alarms.retain((_, alarm) => not targets.has(alarm.target))
}
