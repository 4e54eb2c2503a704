// Times the kernel under a busy reporting server, with 2,000 jobs on 256 cores.
//
// The time goes to standard error. Standard output gets a digest of every answer, so that
// `stet profile OLD NEW` also checks that two builds agree.
import cpualarm { AlarmId, Firing, Kernel, ProcessId, ThreadId }
import random { Rng }

const cores = 256
const job_count = 2000
const watchdog_ticks = 50_000

// A job finishes at the first alarm that finds its work done, unless its limit stops it first.
type Job { work: Int, exits_left: Int }

type Worker { thread: ThreadId, process: ProcessId, watchdog: AlarmId?, is_in_wide_job: Bool }

type Server {
  kernel: Kernel = Kernel.new(cores, tolerance: 1000),
  rng: Rng = random.new(1),
  jobs: Map<ProcessId, Job> = Map(),
  running: List<Worker?> = List.filled(cores, none),
  // The workers of a job that has exited are dropped as they're drawn.
  sleeping: List<Worker> = [],
  wakes: Int = 0,
  firings: Int = 0,
  digest: Int = 0,
}

fn main() {
  wakes = Env.args().first()?.to_int() else 50_000_000
  var server = Server {}
  start = Clock.monotonic()
  for _ in 0..job_count { server.start_job() }
  server.fill_idle_cores()
  while server.wakes < wakes { server.step() }

  Log.line("{Clock.monotonic() - start}")
  Console.print("{server.wakes} wakes, {server.firings} firings, {server.kernel.sums} sums")
  Console.print("{server.kernel.refills} refills, digest {server.digest}")
}

fn Server.step(edit self) {
  ticks = @rng.between(100, 4000)
  if @rng.below(2) == 0 { @kernel.run(ticks) } else { @note(@kernel.run_until_firing(ticks)) }
  for _ in 0..4 { @kernel.run_core(@rng.below(cores), @rng.between(1, 100)) }
  for firing in @kernel.take_firings() { @respond(firing) }
  for _ in 0..cores / 10 { @swap(@rng.below(cores)) }

  if @rng.below(4) == 0 {
    job = @jobs.key_at(@rng.below(@jobs.size))
    is_check = @rng.below(2) == 0
    @note(if is_check { @kernel.check(:process(job)) } else { @kernel.used(:process(job)) })
  }
}

fn Server.note(edit self, answer: Int) { @digest = @digest *% 1_000_003 +% answer }

fn Server.respond(edit self, firing: Firing) {
  @firings += 1
  @note(Int.wrap(firing.alarm.number()) +% firing.due +% 3 * firing.used +% 7 * firing.overruns)
  :process(process) = firing.target else return
  job = @jobs.get(process) else return
  if firing.action is :stop or firing.used >= job.work { @replace_job(process) }
}

fn Server.replace_job(edit self, process: ProcessId) {
  @note(@kernel.exit_process(process))
  @jobs.swap_remove(process)
  for core in 0..cores {
    if @running[core]?.process == process { @wake_a_sleeper(core) }
  }

  @start_job()
}

fn Server.start_job(edit self) {
  process = @kernel.spawn_process()
  limit = @rng.between(100_000, 10_000_000)
  period = @rng.between(10_000, 100_000)
  @kernel.set_alarm(:process(process), after: limit / 2)
  @kernel.set_alarm(:process(process), period, period)
  @kernel.set_limit(:process(process), limit)

  is_wide = @rng.below(50) == 0
  threads = if is_wide { @rng.between(64, 256) } else { @rng.between(1, 8) }
  @jobs[process] = Job { work: @rng.between(limit / 4, 2 * limit), exits_left: threads - 1 }

  first_core = @rng.below(cores)
  for index in 0..threads {
    worker = @spawn_worker(process, is_wide)
    if is_wide {
      core = (first_core + index) % cores
      @clear(core)
      @wake(worker, core)
    } else {
      @sleeping.push(worker)
    }
  }
}

fn Server.spawn_worker(edit self, process: ProcessId, is_in_wide_job: Bool) -> Worker {
  thread = @kernel.spawn_thread(process)
  var worker = Worker { thread, process, watchdog: none, is_in_wide_job }
  period = @rng.between(10_000, 100_000)
  match @rng.below(8) {
    0 => _ = @kernel.set_alarm(:thread(thread), period, period)
    1 => worker.watchdog = @kernel.set_alarm(:thread(thread), watchdog_ticks)
    else => {}
  }

  worker
}

fn Server.fill_idle_cores(edit self) {
  for core in 0..cores {
    if @running[core] is none { @wake_a_sleeper(core) }
  }
}

fn Server.swap(edit self, core: Int) {
  @clear(core)
  @wake_a_sleeper(core)
}

// Takes a core's worker off it. All but one of a wide job's workers exit after their first turn.
fn Server.clear(edit self, core: Int) {
  worker = @running[core] else return
  if worker.is_in_wide_job and @jobs[worker.process].exits_left > 0 {
    @jobs[worker.process].exits_left -= 1
    @note(@kernel.exit_thread(worker.thread))
  } else {
    @kernel.sleep(worker.thread)
    @sleeping.push(worker)
  }
}

fn Server.wake_a_sleeper(edit self, core: Int) {
  loop {
    worker = @sleeping.swap_remove(@rng.below(@sleeping.size))
    @wake(worker, core) catch refusal {
      if refusal is :no_such_thread | :stopped { continue }
      fail refusal
    }

    return
  }
}

fn Server.wake(edit self, take worker: Worker, core: Int) {
  @kernel.wake(worker.thread, core)
  @wakes += 1
  if worker.watchdog is some(alarm) {
    @kernel.cancel(alarm)
    worker.watchdog = @kernel.set_alarm(:thread(worker.thread), watchdog_ticks)
  }

  @running[core] = worker
}
