// A reporting server with 16 cores runs two jobs. Each gets a warning after 2 seconds of computing,
// another for every second after that, and is stopped at 4.5. A tick is a microsecond.
import cpualarm { Kernel, ProcessId, ThreadId }

const millisecond = 1000
const second = 1000 * millisecond
const cores_per_job = 8

// The job computes for `busy_ms` of every 100 ms, and waits for its database for the rest.
data Job { name: Text, busy_ms: Int, first_core: Int, process: ProcessId, threads: List<ThreadId> }

fn start_job(edit kernel: Kernel, name: Str, busy_ms: Int, first_core: Int) -> Job {
  process = kernel.spawn_process()
  kernel.set_alarm(:process(process), after: 2 * second, period: second)
  kernel.set_limit(:process(process), after: 4500 * millisecond)

  var threads = List<ThreadId>()
  for _ in 0..cores_per_job { threads.push(kernel.spawn_thread(process)) }
  Job { name, busy_ms, first_core, process, threads }
}

fn Job.schedule(self, edit kernel: Kernel, now_ms: Int) {
  for index, thread in @threads {
    if now_ms % 100 == 0 { kernel.wake(thread, @first_core + index) }
    if now_ms % 100 == @busy_ms { kernel.sleep(thread) }
  }
}

fn main() {
  var kernel = Kernel.new(cores: 2 * cores_per_job, tolerance: 500), jobs = List<Job>()
  jobs.push(start_job(edit kernel, "forecast", busy_ms: 90, first_core: 0))
  jobs.push(start_job(edit kernel, "invoices", busy_ms: 10, first_core: cores_per_job))

  for now_ms in 0..3000 {
    for job in jobs { job.schedule(edit kernel, now_ms) }
    kernel.run(millisecond)

    for firing in kernel.take_firings() {
      at = jobs.find_where(job => firing.target == :process(job.process)) else continue
      verb = if firing.action is :stop { "stopped" } else { "warned" }
      Console.print("{now_ms} ms: {verb} {jobs[at].name} at {firing.used.with_commas()} ticks")
      if firing.action is :stop { kernel.exit_process(jobs.remove(at).process) }
    }
  }

  for job in jobs {
    used = kernel.exit_process(job.process)
    Console.print("{job.name} finished in {used.with_commas()} ticks")
  }

  Console.print("{kernel.sums} sums in all")
}
