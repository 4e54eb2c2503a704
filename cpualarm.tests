// Worked cases of each call, by topic. The tests in tests/ draw random schedules instead.

// ---- Helpers ----

// Starts a process with a thread on each of the first few cores.
fn Kernel.start_job(edit self, width: Size) -> (ProcessId, List<ThreadId>) {
  job = @spawn_process()
  var threads = List<ThreadId>()
  for core in 0..width {
    threads.push(@spawn_thread(job))
    @wake(threads[core], core)
  }

  (job, threads)
}

// Makes a kernel of one core, with two processes. The first has a thread, which is awake.
fn with_one_worker(tolerance: Ticks = 0) -> (Kernel, ProcessId, ProcessId, ThreadId) {
  var kernel = Kernel.new(cores: 1, tolerance)
  (p, threads) = kernel.start_job(1)
  q = kernel.spawn_process()
  (kernel, p, q, threads[0])
}

// Takes the firings, and returns each one's deadline, time and overruns.
fn Kernel.take_times(edit self) -> List<(Int, Int, Int)> {
  @take_firings().map(firing => (firing.due, firing.used, firing.overruns))
}

// Takes firings that all have to be stops, and returns each one's limit, deadline and time.
fn Kernel.take_stops(edit self) -> List<(AlarmId, Int, Int)> {
  firings = @take_firings()
  expect firings.all(firing => firing.action is :stop and firing.overruns == 0)
  firings.map(firing => (firing.alarm, firing.due, firing.used))
}

// Returns the time used by each of two processes, and by a thread.
fn Kernel.times_of(self, p: ProcessId, q: ProcessId, thread: ThreadId) -> (Int, Int, Int) {
  (@used(:process(p)), @used(:process(q)), @used(:thread(thread)))
}

// ---- Threads, processes and their times ----

test "a thread is charged on each core that it runs on, and not while it sleeps" {
  var kernel = Kernel.new(cores: 2)
  (job, threads) = kernel.start_job(1)
  kernel.run_core(0, 5)
  kernel.sleep(threads[0])
  for core in 0..2 { kernel.run_core(core, 1000) }
  kernel.wake(threads[0], 1)
  kernel.run_core(1, 7)
  expect kernel.used(:thread(threads[0])) == 12 and kernel.used(:process(job)) == 12
}

test "an exited thread's ticks stay in its process's total, once" {
  var kernel = Kernel.new(cores: 3)
  (job, threads) = kernel.start_job(3)
  for core, ticks in [1, 20, 300] { kernel.run_core(core, ticks) }
  expect kernel.exit_thread(threads[0]) == 1
  expect kernel.exit_thread(threads[0]) fails :no_such_thread
  kernel.sleep(threads[2])
  expect kernel.exit_thread(threads[2]) == 300
  expect kernel.used(:process(job)) == 321
  expect kernel.exit_process(job) == 321
  expect kernel.thread_on(1) is none
}

test "the ids of what has exited don't find what takes its place" {
  var kernel = Kernel.new(cores: 1)
  (job, threads) = kernel.start_job(1)
  kernel.exit_process(job)
  _ = kernel.start_job(1)
  expect kernel.sleep(threads[0]) fails :no_such_thread
  expect kernel.wake(threads[0], 0) fails :no_such_thread
  expect kernel.used(:thread(threads[0])) fails :no_such_thread
  expect kernel.used(:process(job)) fails :no_such_process
  expect kernel.spawn_thread(job) fails :no_such_process
  expect kernel.exit_process(job) fails :no_such_process
}

test "a core runs one thread, and a thread runs on one core" {
  var kernel = Kernel.new(cores: 2)
  (job, threads) = kernel.start_job(1)
  other = kernel.spawn_thread(job)
  expect kernel.wake(other, 0) fails :core_busy
  expect kernel.wake(threads[0], 1) fails :already_running
  expect kernel.wake(other, each(-1, 2)) fails :no_such_core
  expect kernel.thread_on(each(-1, 2)) fails :no_such_core
  expect kernel.run_core(each(-1, 2), 1) fails :no_such_core
}

// ---- Runs and the room ----

test "a run can end at the first firing" {
  var kernel = Kernel.new(cores: 4)
  (job, _) = kernel.start_job(4)
  kernel.set_alarm(:process(job), after: 102)
  expect kernel.run_until_firing(1000) == 26
  expect kernel.run_until_firing(1000) == 0
  expect kernel.take_times() == [(102, 102, 0)]
  expect kernel.run_until_firing(1000) == 1000
}

test "a core refuses to run past what it can count" {
  var kernel = Kernel.new(cores: 2)
  (job, _) = kernel.start_job(2)
  for core in 0..2 { kernel.run_core(core, max_ticks / 2) }
  expect kernel.run_core(0, 1) fails :counter_full
  expect kernel.used(:process(job)) == max_ticks
}

test "no core runs if one of them is too full" {
  var kernel = Kernel.new(cores: 2)
  (job, _) = kernel.start_job(1)
  kernel.run_core(1, max_ticks / 2 - 5)
  expect kernel.run(6) fails :counter_full
  expect kernel.run_until_firing(6) fails :counter_full
  kernel.run(5)
  expect kernel.used(:process(job)) == 5
}

test "the room says when an idle kernel's counters will be full" {
  var kernel = Kernel.new(cores: 256)
  expect kernel.room() == 9_007_199_254_740_992
  for _ in 0..104 { kernel.run(86_400_000_000_000) }
  expect kernel.room() == 21_599_254_740_992
  expect kernel.run(21_599_254_740_993) fails :counter_full
  expect kernel.room() == 21_599_254_740_992
  kernel.run(21_599_254_740_992)
  expect kernel.room() == 0
  kernel.run(0)
  expect kernel.run(1) fails :counter_full
}

test "the room goes by the fullest core, and can bound a run until a firing" {
  var kernel = Kernel.new(cores: 3)
  first = 768_614_336_404_564_650
  expect kernel.room() == first
  kernel.run(10)
  kernel.run_core(1, 5)
  kernel.run_core(2, 3)
  expect kernel.room() == first - 15

  (job, _) = kernel.start_job(1)
  kernel.set_alarm(:process(job), after: 100)
  expect kernel.run_until_firing(kernel.room()) == 100
  expect kernel.take_times() == [(100, 100, 0)] and kernel.room() == first - 115
}

test "a core with room of its own can run past the room, which bounds a run that would end sooner" {
  var kernel = Kernel.new(cores: 2)
  (job, _) = kernel.start_job(1)
  kernel.run_core(1, (1 << 60) - 5)
  expect kernel.room() == 5
  kernel.run_core(0, 1000)
  expect kernel.room() == 5

  kernel.set_alarm(:process(job), after: 3)
  expect kernel.run_until_firing(6) fails :counter_full
  expect kernel.run_until_firing(5) == 3
  expect kernel.take_times() == [(1003, 1003, 0)] and kernel.room() == 2
}

// ---- Threads' alarms ----

test "a thread's alarm fires once, on the exact tick, though the thread sleeps and changes cores" {
  var kernel = Kernel.new(cores: 2)
  (_, threads) = kernel.start_job(1)
  target = Target.thread(threads[0])
  kernel.run_core(0, 5)
  alarm = kernel.set_alarm(target, after: 10)
  kernel.run_core(0, 9)
  kernel.sleep(threads[0])
  for core in 0..2 { kernel.run_core(core, 1000) }
  expect kernel.take_firings().is_empty()

  kernel.wake(threads[0], 1)
  kernel.run_core(1, 1000)
  expect kernel.take_firings()
    == [Firing { alarm, target, action: :notify, due: 15, used: 15, overruns: 0 }]
  expect not kernel.cancel(alarm)
}

test "a thread's alarms are exact, whatever tolerance they're given" {
  var kernel = Kernel.new(cores: 1)
  (_, threads) = kernel.start_job(1)
  kernel.set_alarm(:thread(threads[0]), after: 10, tolerance: max_ticks)
  kernel.set_limit(:thread(threads[0]), after: 20, tolerance: 500)
  kernel.run(1000)
  expect kernel.take_times() == [(10, 10, 0), (20, 20, 0)]
}

test "periods that end while a firing waits to be taken are its overruns" {
  var kernel = Kernel.new(cores: 1)
  (_, threads) = kernel.start_job(1)
  kernel.set_alarm(:thread(threads[0]), after: 3, period: 10)
  kernel.run_core(0, 42)
  expect kernel.take_times() == [(3, 3, 3)]
  kernel.run_core(0, 1)
  expect kernel.take_times() == [(43, 43, 0)]
}

test "a long run doesn't take a step for each overrun of a thread's alarm" {
  (millisecond, day) = (1_000_000, 86_400_000_000_000)
  var kernel = Kernel.new(cores: 256, tolerance: each(0, 1000 * millisecond))
  (_, threads) = kernel.start_job(256)
  for thread in threads {
    kernel.set_alarm(:thread(thread), millisecond, period: millisecond)
  }

  kernel.run(day)
  expect kernel.take_times() == List.filled(256, (millisecond, millisecond, day / millisecond - 1))
}

test "alarms fire by deadline, and then in the order they were set" {
  var kernel = Kernel.new(cores: 1)
  (_, threads) = kernel.start_job(1)
  var set = List<AlarmId>()
  for after in [7, 3, 7, 5] { set.push(kernel.set_alarm(:thread(threads[0]), after)) }
  expect kernel.cancel(set[1]) and not kernel.cancel(set[1])
  kernel.run_core(0, 7)
  expect kernel.take_firings().map(firing => firing.alarm) == [set[3], set[0], set[2]]
}

test "any number of alarms stay in order, as some fire and others are canceled" (
  plans: List<(u8, u8?)>,
) {
  var kernel = Kernel.new(cores: 1), set = List<AlarmId>(), expected = List<AlarmId>()
  (_, threads) = kernel.start_job(1)
  for (tick, _) in plans {
    set.push(kernel.set_alarm(:thread(threads[0]), Int(tick) + 1))
  }

  for now in 0..256 {
    for index, (_, canceled) in plans {
      if canceled == u8(now) { kernel.cancel(set[index]) }
    }

    kernel.run(1)
    for index, (tick, canceled) in plans {
      if tick == now and not (canceled is some(at) and at <= tick) { expected.push(set[index]) }
    }
  }

  expect kernel.take_firings().map(firing => firing.alarm) == expected
}

test "an exit ends a thread's alarms, and keeps their firings" {
  var kernel = Kernel.new(cores: 1)
  (_, threads) = kernel.start_job(1)
  alarm = kernel.set_alarm(:thread(threads[0]), after: 2, period: 2)
  kernel.run_core(0, 3)
  kernel.exit_thread(threads[0])
  expect not kernel.cancel(alarm)
  expect kernel.take_times() == [(2, 2, 0)]
  expect kernel.set_alarm(:thread(threads[0]), after: 1) fails :no_such_thread
}

test "a canceled alarm's firing is still delivered, and gets no more overruns" {
  var kernel = Kernel.new(cores: 1)
  (_, threads) = kernel.start_job(1)
  alarm = kernel.set_alarm(:thread(threads[0]), after: 5, period: 5)
  kernel.run(12)
  expect kernel.cancel(alarm)
  kernel.run(100)
  expect kernel.take_times() == [(5, 5, 1)]
}

// ---- Processes' alarms ----

test "a check reports every whole period of a process" {
  var kernel = Kernel.new(cores: 2, tolerance: 1000)
  (job, _) = kernel.start_job(2)
  kernel.set_alarm(:process(job), after: 10, period: 10)
  for core in 0..2 { kernel.run_core(core, 17) }
  expect kernel.check(:process(job)) == 34
  expect kernel.take_times() == [(10, 34, 2)]
}

test "with no tolerance, a process's alarm fires on the exact tick, however the ticks are spread" {
  var kernel = Kernel.new(cores: 3)
  (job, _) = kernel.start_job(3)
  kernel.set_alarm(:process(job), after: 25)
  for core in 0..2 { kernel.run_core(core, each(0..13)) }
  kernel.run_core(2, 25)
  expect kernel.take_times() == [(25, 25, 0)]
}

test "periods that end within the tolerance are overruns, and later deadlines don't drift" {
  var kernel = Kernel.new(cores: 1, tolerance: 25)
  (job, _) = kernel.start_job(1)
  kernel.set_alarm(:process(job), after: 10, period: 10)
  kernel.run_core(0, 35)
  expect kernel.take_times() == [(10, 35, 2)]
  kernel.run_core(0, 30)
  expect kernel.take_times() == [(40, 65, 2)]
}

test "an alarm that's due fires as its process's last thread leaves its core" {
  var kernel = Kernel.new(cores: 1, tolerance: 100)
  (job, threads) = kernel.start_job(1)
  kernel.set_alarm(:process(job), after: 10)
  kernel.set_alarm(:process(job), after: 11)
  kernel.run_core(0, 10)
  match each(0..3) {
    0 => kernel.sleep(threads[0])
    1 => _ = kernel.exit_thread(threads[0])
    else => _ = kernel.exit_process(job)
  }

  expect kernel.take_times() == [(10, 10, 0)]
}

test "an alarm that's looser than the kernel still fires as the last thread leaves" {
  var kernel = Kernel.new(cores: 1)
  (job, threads) = kernel.start_job(1)
  kernel.set_alarm(:process(job), after: 10, tolerance: each(100, max_ticks))
  kernel.run(20)
  kernel.sleep(threads[0])
  expect kernel.take_times() == [(10, 20, 0)]
}

test "the largest amounts, periods and tolerances don't overflow" {
  var kernel = Kernel.new(cores: 1, tolerance: each(0, max_ticks))
  (job, threads) = kernel.start_job(1)
  target = each(Target.process(job), Target.thread(threads[0]))
  kernel.set_alarm(target, after: max_ticks, period: max_ticks)
  kernel.run_core(0, max_ticks)
  kernel.set_alarm(target, after: max_ticks, period: max_ticks)
  expect kernel.exit_process(job) == max_ticks
  expect kernel.take_times() == [(max_ticks, max_ticks, 0)]
}

// ---- Sums ----

test "threads that sleep, wake and exit hand their allowances on without a sum" {
  var kernel = Kernel.new(cores: 4)
  (job, threads) = kernel.start_job(4)
  kernel.set_alarm(:process(job), after: 10_000)
  kernel.sleep(threads[0])
  for _ in 0..1000 {
    worker = kernel.spawn_thread(job)
    kernel.wake(worker, 0)
    kernel.run_core(0, 3)
    kernel.exit_thread(worker)
  }

  expect kernel.sums == 1  // Setting the alarm took that one.
  expect kernel.used(:process(job)) == 3000
}

test "one busy core among many that hold allowances takes a sum for each halving" {
  var kernel = Kernel.new(cores: 256, tolerance: 1 << 10)
  (job, _) = kernel.start_job(256)
  kernel.set_alarm(:process(job), after: 1 << 40)
  kernel.run_core(7, (1 << 40) + (1 << 10))
  expect kernel.take_firings().size == 1
  expect kernel.sums == 1 + 30
}

test "a process with no alarm takes no sums, and a canceled alarm takes one more at most" {
  var kernel = Kernel.new(cores: 2)
  (job, _) = kernel.start_job(2)
  kernel.run_core(0, 1 << 40)
  expect kernel.sums == 0 and kernel.refills == 0
  alarm = kernel.set_alarm(:process(job), after: 5, period: 5)
  kernel.cancel(alarm)
  kernel.run_core(0, 1 << 40)
  expect kernel.sums == 2 and kernel.take_firings().is_empty()
}

// ---- Limits ----

test "a limit stops all of a process's threads, and nobody else's" {
  var kernel = Kernel.new(cores: 3)
  (job, threads) = kernel.start_job(2)
  bystander = kernel.spawn_thread(kernel.spawn_process())
  kernel.wake(bystander, 2)
  alarm = kernel.set_limit(:process(job), after: 100)
  for core in 0..3 { kernel.run_core(core, 70) }

  expect kernel.take_firings()
    == [Firing { alarm, target: :process(job), action: :stop, due: 100, used: 100, overruns: 0 }]
  expect kernel.thread_on(0) is none and kernel.thread_on(2) == bystander
  expect kernel.wake(threads[0], 0) fails :stopped
  latecomer = kernel.spawn_thread(job)
  expect kernel.wake(latecomer, 0) fails :stopped
  expect kernel.exit_process(job) == 100
}

test "a thread's limit stops only that thread" {
  var kernel = Kernel.new(cores: 2, tolerance: 50)
  (job, threads) = kernel.start_job(2)
  kernel.set_limit(:thread(threads[0]), after: 10)
  for core in 0..2 { kernel.run_core(core, 100) }
  expect kernel.used(:process(job)) == 110
  expect kernel.wake(threads[0], 0) fails :stopped
}

test "a thread's limit, its process's limit and an alarm can all fall on one tick" {
  var kernel = Kernel.new(cores: 2)
  (job, threads) = kernel.start_job(2)
  kernel.set_limit(:thread(threads[0]), after: 10)
  kernel.set_limit(:process(job), after: 10)
  kernel.set_alarm(:process(job), after: 10)
  kernel.run_core(0, 100)
  expect kernel.take_times() == [(10, 10, 0), (10, 10, 0), (10, 10, 0)]
  expect kernel.used(:process(job)) == 10
}

test "a limit stops a job partway through a tick of many cores" {
  var kernel = Kernel.new(cores: 64)
  (job, _) = kernel.start_job(64)
  kernel.set_limit(:process(job), after: 1_000_003)
  kernel.run(1_000_000)
  expect kernel.used(:process(job)) == 1_000_003
  expect kernel.sums == 3
}

test "a check stops a job whose limit is due, though the tolerance isn't up" {
  var kernel = Kernel.new(cores: 2, tolerance: 100)
  (job, _) = kernel.start_job(2)
  kernel.set_limit(:process(job), after: 10)
  kernel.run(6)
  expect kernel.check(:process(job)) == 12
  expect kernel.take_times() == [(10, 12, 0)] and kernel.thread_on(0) is none
}

test "a limit that's due but within its tolerance can be canceled, and never fires" {
  var kernel = Kernel.new(cores: 1, tolerance: 100)
  (job, _) = kernel.start_job(1)
  limit = kernel.set_limit(:process(job), after: 10)
  kernel.run(60)
  expect kernel.cancel(limit)
  kernel.run(1000)
  expect kernel.take_firings().is_empty() and kernel.used(:process(job)) == 1060
}

test "setting an alarm fires a limit that's due, and the alarm waits while the job is stopped" {
  var kernel = Kernel.new(cores: 1, tolerance: 100)
  (job, _) = kernel.start_job(1)
  limit = kernel.set_limit(:process(job), after: 10)
  kernel.run(60)
  alarm = kernel.set_alarm(:process(job), after: 5)
  expect kernel.take_stops() == [(limit, 10, 60)]
  expect kernel.time_left(limit) == -50 and kernel.time_left(alarm) == 5
  kernel.run(1000)
  expect kernel.take_firings().is_empty() and kernel.used(:process(job)) == 60
}

test "a wide job's threads are stopped one by one, until its own limit stops the rest" {
  var kernel = Kernel.new(cores: 64), expected = List<Firing>()
  (job, threads) = kernel.start_job(64)
  for core, thread in threads {
    (target, due) = (Target.thread(thread), 100 * (core + 1))
    alarm = kernel.set_limit(target, after: due)
    if core <= 17 {
      expected.push(Firing { alarm, target, action: :stop, due, used: due, overruns: 0 })
    }
  }

  target = Target.process(job)
  alarm = kernel.set_alarm(target, after: 6400, period: 6400)
  limit = kernel.set_limit(target, after: 100_000)
  expected.insert(1, Firing { alarm, target, action: :notify, due: 6400, used: 6400, overruns: 14 })
  expected.push(Firing {
    alarm: limit,
    target,
    action: :stop,
    due: 100_000,
    used: 100_000,
    overruns: 0,
  })

  kernel.run(6400)
  expect kernel.take_firings() == expected
  for core in 18..=25 { expect kernel.used(:thread(threads[core])) == 1803 }
  for core in 26..=63 { expect kernel.used(:thread(threads[core])) == 1802 }
  expect (kernel.sums, kernel.refills) == (56, 3400)
}

// ---- Loose and tight alarms on one process ----

test "a tight warning and a tight limit are on time in a loose kernel" {
  var kernel = Kernel.new(cores: 8, tolerance: 10_000)
  (job, _) = kernel.start_job(8)
  alarm = kernel.set_alarm(:process(job), after: 4000, tolerance: 0)
  limit = kernel.set_limit(:process(job), after: 5000, tolerance: 0)
  expect kernel.run_until_firing(1_000_000) == 500
  expect kernel.take_times() == [(4000, 4000, 0)]
  expect kernel.time_left(alarm) is none and kernel.time_left(limit) == 1000
  expect kernel.run_until_firing(1_000_000) == 125
  expect kernel.take_times() == [(5000, 5000, 0)]
  expect kernel.time_left(limit) == 0
}

test "a loose alarm doesn't delay a tight limit that comes after it" {
  var kernel = Kernel.new(cores: 1)
  (job, _) = kernel.start_job(1)
  target = Target.process(job)
  alarm = kernel.set_alarm(target, after: 100, tolerance: 1000)
  limit = kernel.set_limit(target, after: 150)
  kernel.run(2000)
  [warning, stop] = kernel.take_firings() else panic("there are two firings")
  expect warning.alarm == alarm and warning.due == 100 and 100 <= warning.used <= 150
  expect stop == Firing { alarm: limit, target, action: :stop, due: 150, used: 150, overruns: 0 }
  expect kernel.used(target) == 150
}

test "a loose alarm stays cheap until an exact limit is near" {
  var kernel = Kernel.new(cores: 256)
  (job, _) = kernel.start_job(256)
  (million, trillion) = (1_000_000, 1_000_000_000_000)
  kernel.set_alarm(:process(job), after: million, period: million, tolerance: 1000 * million)
  kernel.set_limit(:process(job), after: trillion)
  kernel.run(10_000 * million)
  [warning, stop] = kernel.take_firings() else panic("there are two firings")
  expect (warning.action, warning.due, warning.overruns) == (:notify, million, 999_999)
  expect (stop.action, stop.due, stop.used, stop.overruns) == (:stop, trillion, trillion, 0)
  expect kernel.sums < 5000
}

test "a loose alarm gathers overruns at a tight one's sums, up to a stop" {
  var kernel = Kernel.new(cores: 1)
  (job, threads) = kernel.start_job(1)
  target = Target.process(job)
  tight = kernel.set_alarm(target, after: 100, period: 100)
  loose = kernel.set_alarm(target, after: 100, period: 100, tolerance: 1_000_000_000)
  limit = kernel.set_limit(target, after: 1050)
  kernel.run(2000)
  expect kernel.take_firings() == [
    Firing { alarm: tight, target, action: :notify, due: 100, used: 100, overruns: 9 },
    Firing { alarm: loose, target, action: :notify, due: 100, used: 100, overruns: 9 },
    Firing { alarm: limit, target, action: :stop, due: 1050, used: 1050, overruns: 0 },
  ]

  expect kernel.time_left(loose) == 50
  kernel.extend(limit, 1000)
  kernel.wake(threads[0], 0)
  kernel.run(100)
  expect kernel.take_firings() == [
    Firing { alarm: tight, target, action: :notify, due: 1100, used: 1100, overruns: 0 },
    Firing { alarm: loose, target, action: :notify, due: 1100, used: 1100, overruns: 0 },
  ]
}

test "a thread's alarm and its process's loose one both catch up when the thread is stopped" {
  var kernel = Kernel.new(cores: 1)
  (job, threads) = kernel.start_job(1)
  (process, thread) = (Target.process(job), Target.thread(threads[0]))
  tight = kernel.set_alarm(process, after: 100, period: 100)
  loose = kernel.set_alarm(process, after: 100, period: 30, tolerance: 1_000_000_000)
  own = kernel.set_alarm(thread, after: 7, period: 7)
  limit = kernel.set_limit(thread, after: 1050)
  if each(false, true) { kernel.run_core(0, 2000) } else { kernel.run(2000) }
  expect kernel.take_firings() == [
    Firing { alarm: own, target: thread, action: :notify, due: 7, used: 7, overruns: 149 },
    Firing { alarm: tight, target: process, action: :notify, due: 100, used: 100, overruns: 9 },
    Firing { alarm: loose, target: process, action: :notify, due: 100, used: 100, overruns: 31 },
    Firing { alarm: limit, target: thread, action: :stop, due: 1050, used: 1050, overruns: 0 },
  ]

  expect (kernel.time_left(tight), kernel.time_left(loose), kernel.time_left(own)) == (50, 10, 7)
  expect (kernel.sums, kernel.refills) == (12, 11)
}

// ---- Time left ----

test "time left goes by the next deadline, and asking fires nothing and takes no sum" {
  var kernel = Kernel.new(cores: 2, tolerance: 100)
  (job, threads) = kernel.start_job(2)
  shared = kernel.set_alarm(:process(job), after: 10, period: 50)
  own = kernel.set_alarm(:thread(threads[0]), after: 10, period: 7)
  kernel.run(15)
  expect kernel.time_left(shared) == -20 and kernel.time_left(own) == 2
  expect kernel.sums == 1 and kernel.take_times() == [(10, 10, 0)]
  kernel.check(:process(job))
  expect kernel.time_left(shared) == 30
  kernel.cancel(shared)
  kernel.exit_thread(threads[0])
  expect kernel.time_left(shared) is none and kernel.time_left(own) is none
}

test "a limit that has fired has time left until its target exits, whatever is set after it" {
  var kernel = Kernel.new(cores: 1)
  (job, threads) = kernel.start_job(1)
  target = each(Target.process(job), Target.thread(threads[0]))
  limit = kernel.set_limit(target, after: 10)
  kernel.run(100)
  later = kernel.set_limit(target, after: 5)
  expect kernel.time_left(limit) == 0 and kernel.time_left(later) == 5
  kernel.exit_process(job)
  _ = kernel.start_job(1)
  expect kernel.time_left(limit) is none and kernel.time_left(later) is none
}

// ---- Extensions and holds ----

test "a limit can be extended before and after it fires, and each stop has its own firing" {
  var kernel = Kernel.new(cores: 4)
  (job, _) = kernel.start_job(4)
  target = Target.process(job)
  limit = kernel.set_limit(target, after: 1000)
  kernel.run(100)
  expect kernel.time_left(limit) == 600
  kernel.extend(limit, 200)
  expect kernel.time_left(limit) == 800
  kernel.run(1000)
  expect kernel.used(target) == 1200

  fifth = kernel.spawn_thread(job)
  expect kernel.wake(fifth, 0) fails :stopped
  kernel.extend(limit, 300)
  kernel.run(50)
  for core in 0..4 { expect kernel.thread_on(core) is none }
  expect kernel.time_left(limit) == 300

  kernel.wake(fifth, 0)
  kernel.run(1000)
  expect kernel.take_firings() == [
    Firing { alarm: limit, target, action: :stop, due: 1200, used: 1200, overruns: 0 },
    Firing { alarm: limit, target, action: :stop, due: 1500, used: 1500, overruns: 0 },
  ]
}

test "ticks past the deadline are paid from extensions, and the limit holds until they're paid" {
  var kernel = Kernel.new(cores: 1, tolerance: 100)
  (job, threads) = kernel.start_job(1)
  limit = kernel.set_limit(:process(job), after: 10)
  kernel.run(60)
  kernel.check(:process(job))
  expect kernel.take_times() == [(10, 60, 0)] and kernel.time_left(limit) == -50
  for (amount, left) in [(20, -30), (30, 0)] {
    kernel.extend(limit, amount)
    expect kernel.time_left(limit) == left
    expect kernel.wake(threads[0], 0) fails :stopped
    expect kernel.take_firings().is_empty()
  }

  kernel.extend(limit, 1)
  expect kernel.time_left(limit) == 1
  kernel.wake(threads[0], 0)
  kernel.run(1000)
  [stop] = kernel.take_firings() else panic("there is one firing")
  expect (stop.action, stop.due, stop.overruns) == (:stop, 61, 0) and 61 <= stop.used <= 161
}

test "extending adds to the deadline first, and then checks the target" {
  var kernel = Kernel.new(cores: 1, tolerance: 100)
  (job, threads) = kernel.start_job(1)
  limit = kernel.set_limit(:process(job), after: 10)
  kernel.run(60)
  expect kernel.take_firings().is_empty() and kernel.time_left(limit) == -50
  if each(true, false) {
    kernel.extend(limit, 100)
    expect kernel.take_firings().is_empty() and kernel.thread_on(0) == threads[0]
    expect kernel.time_left(limit) == 50
  } else {
    kernel.extend(limit, 20)
    expect kernel.take_times() == [(30, 60, 0)] and kernel.thread_on(0) is none
    expect kernel.time_left(limit) == -30
  }
}

test "a thread can be woken once no limit holds it or its process" {
  var kernel = Kernel.new(cores: 2)
  (job, threads) = kernel.start_job(2)
  (a, b) = (threads[0], threads[1])
  own = kernel.set_limit(:thread(a), after: 30, tolerance: 500)
  p = kernel.set_limit(:process(job), after: 100)
  q = kernel.set_limit(:process(job), after: 100)
  kernel.run(1000)
  expect kernel.take_stops() == [(own, 30, 30), (p, 100, 100), (q, 100, 100)]

  kernel.extend(p, 50)
  expect kernel.wake(b, 1) fails :stopped
  expect not kernel.cancel(q)
  expect kernel.wake(b, 1) fails :stopped
  kernel.extend(q, 20)
  kernel.wake(b, 1)
  expect kernel.wake(a, 0) fails :stopped

  kernel.extend(own, 5)
  kernel.wake(a, 0)
  kernel.run(1000)
  expect kernel.take_stops() == [(own, 35, 35), (q, 120, 120)]
  expect kernel.used(:thread(b)) == 85 and kernel.time_left(p) == 30
}

test "a wake is refused for the thread's state before it's refused for the core's" {
  var kernel = Kernel.new(cores: 2)
  (_, threads) = kernel.start_job(2)
  (a, b) = (threads[0], threads[1])
  limit = kernel.set_limit(:thread(a), after: 10)
  kernel.run(20)
  for core in [1, 7] { expect kernel.wake(a, core) fails :stopped }
  expect kernel.wake(b, 7) fails :already_running

  kernel.extend(limit, 1)
  expect kernel.wake(a, 7) fails :no_such_core
  expect kernel.wake(a, 1) fails :core_busy
  kernel.wake(a, 0)
  expect kernel.thread_on(0) == a
}

test "an extended limit keeps its place among ties, and its tolerance" {
  var kernel = Kernel.new(cores: 1, tolerance: 1000)
  (job, threads) = kernel.start_job(1)
  before = kernel.set_alarm(:process(job), after: 30)
  limit = kernel.set_limit(:process(job), after: 10, tolerance: 0)
  after = kernel.set_alarm(:process(job), after: 30)
  kernel.run(each(5, 100))
  _ = kernel.take_firings()
  kernel.extend(limit, 20)
  kernel.sleep(threads[0])
  kernel.wake(threads[0], 0)
  kernel.run(5000)
  expect kernel.take_firings().map(firing => (firing.alarm, firing.used))
    == [(before, 30), (limit, 30), (after, 30)]
}

test "only a limit that hasn't ended can be extended" {
  var kernel = Kernel.new(cores: 1)
  (job, threads) = kernel.start_job(1)
  alarm = kernel.set_alarm(:process(job), after: 100)
  canceled = kernel.set_limit(:process(job), after: 10)
  exited = kernel.set_limit(:thread(threads[0]), after: 10)

  // They end before they fire, or after they have fired and one has let go.
  if each(false, true) {
    kernel.run(10)
    kernel.extend(canceled, 1)
  }

  expect kernel.cancel(canceled)
  kernel.exit_thread(threads[0])
  for id in [alarm, canceled, exited] { expect kernel.extend(id, 1) fails :no_such_limit }
  expect kernel.time_left(canceled) is none and kernel.time_left(exited) is none
}

test "the id of a limit that let go and was canceled doesn't find the limits set after it" {
  var kernel = Kernel.new(cores: 1)
  (job, threads) = kernel.start_job(1)
  canceled = kernel.set_limit(:process(job), after: 10)
  kernel.run(20)
  kernel.extend(canceled, 5)
  expect kernel.cancel(canceled)
  sooner = kernel.set_limit(:process(job), after: 7)
  later = kernel.set_limit(:process(job), after: 9)
  expect not kernel.cancel(canceled)
  expect kernel.extend(canceled, 1) fails :no_such_limit

  kernel.wake(threads[0], 0)
  kernel.run(20)
  expect kernel.take_stops() == [(canceled, 10, 10), (sooner, 17, 17)]
  expect kernel.time_left(later) == 2
}

test "an extension can't leave more than the largest amount to go" {
  var kernel = Kernel.new(cores: 1, tolerance: each(0, max_ticks))
  (job, threads) = kernel.start_job(1)
  limit = kernel.set_limit(each(Target.process(job), Target.thread(threads[0])), after: max_ticks)
  expect kernel.extend(limit, 1) fails :too_much_time
  kernel.run(5)
  expect kernel.extend(limit, 6) fails :too_much_time
  kernel.extend(limit, 5)
  expect kernel.time_left(limit) == 1 << 61

  kernel.run(max_ticks - 5)
  kernel.extend(limit, max_ticks - 5)
  expect kernel.time_left(limit) == max_ticks and kernel.take_firings().is_empty()
}

// ---- Moving a thread to another process ----

test "a running thread that's moved carries on, and its ticks count in its new process" {
  var (kernel, p, q, worker) = with_one_worker()
  kernel.run(30)
  kernel.move_thread(worker, q)
  kernel.run(20)
  expect kernel.thread_on(0) == worker and kernel.times_of(p, q, worker) == (30, 20, 50)
}

test "a sleeping thread that's moved stays asleep" {
  var (kernel, p, q, worker) = with_one_worker()
  kernel.run(10)
  kernel.sleep(worker)
  kernel.move_thread(worker, q)
  kernel.run(10)
  expect kernel.thread_on(0) is none and kernel.used(:process(q)) == 0
  kernel.wake(worker, 0)
  kernel.run(5)
  expect kernel.times_of(p, q, worker) == (10, 5, 15)
}

test "a thread takes its alarms, its limits and their waiting firings with it" {
  var (kernel, p, q, worker) = with_one_worker()
  target = Target.thread(worker)
  alarm = kernel.set_alarm(target, after: 25, period: 25)
  limit = kernel.set_limit(target, after: 70)
  kernel.run(30)
  kernel.move_thread(worker, q)
  expect kernel.time_left(alarm) == 20 and kernel.time_left(limit) == 40
  kernel.run(100)
  expect kernel.take_firings() == [
    Firing { alarm, target, action: :notify, due: 25, used: 25, overruns: 1 },
    Firing { alarm: limit, target, action: :stop, due: 70, used: 70, overruns: 0 },
  ]

  expect kernel.times_of(p, q, worker) == (30, 40, 70)
}

test "a process's alarms stay with it, and are on time as threads come and go" {
  var kernel = Kernel.new(cores: 2)
  (p, threads) = kernel.start_job(2)
  q = kernel.spawn_process()
  alarms = [kernel.set_alarm(:process(p), after: 100), kernel.set_alarm(:process(q), after: 100)]
  kernel.run(20)
  kernel.move_thread(threads[1], q)
  for (ticks, alarm, job) in [(60, alarms[0], p), (40, alarms[1], q)] {
    expect kernel.run_until_firing(1000) == ticks
    expect kernel.take_firings() == [
      Firing { alarm, target: :process(job), action: :notify, due: 100, used: 100, overruns: 0 },
    ]
  }

  expect kernel.used(:process(p)) == 140
}

test "a thread that's moved ends with its new process, and not with its old one" {
  var (kernel, p, q, worker) = with_one_worker()
  kernel.run(30)
  kernel.move_thread(worker, q)
  expect kernel.exit_process(p) == 30 and kernel.thread_on(0) == worker
  kernel.run(10)
  expect kernel.exit_process(q) == 10 and kernel.thread_on(0) is none
  expect kernel.used(:thread(worker)) fails :no_such_thread
}

test "a move is refused if the thread or the process has exited" {
  var (kernel, p, q, worker) = with_one_worker()
  kernel.run(5)
  kernel.move_thread(worker, p)
  kernel.exit_process(q)
  expect kernel.move_thread(worker, q) fails :no_such_process
  kernel.run(5)
  expect kernel.thread_on(0) == worker and kernel.used(:process(p)) == 10
  kernel.exit_thread(worker)
  expect kernel.move_thread(worker, each(p, q)) fails :no_such_thread
}

test "a thread can be moved back and forth" {
  var (kernel, p, q, worker) = with_one_worker()
  for _ in 0..1000 {
    kernel.run(1)
    kernel.move_thread(worker, q)
    kernel.run(2)
    kernel.move_thread(worker, p)
  }

  expect kernel.times_of(p, q, worker) == (1000, 2000, 3000)
}

test "what's due fires as a process's last running thread moves away, and doesn't stop it" {
  var (kernel, p, q, worker) = with_one_worker(tolerance: 100)
  limit = kernel.set_limit(:process(p), after: 10)
  own = kernel.set_limit(:thread(worker), after: 50)
  kernel.run(20)

  // A move to its own process isn't leaving it.
  kernel.move_thread(worker, p)
  expect kernel.take_firings().is_empty()

  kernel.move_thread(worker, q)
  expect kernel.take_stops() == [(limit, 10, 20)] and kernel.sums == 1
  expect kernel.time_left(own) == 30
  kernel.run(5)
  expect kernel.times_of(p, q, worker) == (20, 5, 25)
}

test "a thread can leave a stopped process, and can only join one while it's asleep" {
  var (kernel, p, q, worker) = with_one_worker()
  limit = kernel.set_limit(:process(p), after: 10)
  kernel.run(100)
  kernel.move_thread(worker, p)
  kernel.move_thread(worker, q)
  kernel.wake(worker, 0)
  expect kernel.move_thread(worker, p) fails :stopped
  kernel.run(5)
  expect kernel.times_of(p, q, worker) == (10, 5, 15)

  kernel.sleep(worker)
  kernel.move_thread(worker, p)
  expect kernel.wake(worker, 0) fails :stopped
  kernel.extend(limit, 7)
  kernel.wake(worker, 0)
  kernel.run(100)
  expect kernel.times_of(p, q, worker) == (17, 5, 22)
}

test "after a refused move, a thread runs at its old process's cost until it's put to sleep" {
  var kernel = Kernel.new(cores: 2)
  (p, threads) = kernel.start_job(1)
  (q, worker) = (kernel.spawn_process(), threads[0])
  kernel.wake(kernel.spawn_thread(q), 1)
  kernel.set_limit(:process(q), after: 10)
  kernel.run(20)
  expect kernel.move_thread(worker, q) fails :stopped
  kernel.run(100)
  expect kernel.times_of(p, q, worker) == (120, 10, 120)

  kernel.sleep(worker)
  kernel.move_thread(worker, q)
  kernel.run(100)
  expect kernel.times_of(p, q, worker) == (120, 10, 120)
}

test "a thread that its own limit holds is still held in its new process" {
  var (kernel, p, q, worker) = with_one_worker()
  limit = kernel.set_limit(:thread(worker), after: 10)
  kernel.run(100)
  kernel.move_thread(worker, q)
  expect kernel.exit_process(p) == 10 and kernel.time_left(limit) == 0
  expect kernel.wake(worker, 0) fails :stopped
  kernel.extend(limit, 5)
  kernel.wake(worker, 0)
  kernel.run(100)
  expect kernel.take_stops() == [(limit, 10, 10), (limit, 15, 15)]
  expect kernel.used(:process(q)) == 5
}
