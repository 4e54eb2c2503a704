# cpualarm
Alarms and limits on the processor time that a thread or a whole process uses, in a simulated kernel with any number of cores. Use it to warn or stop a job after some amount of computing, however long it spent waiting.

You are the scheduler: you put threads on cores and let the cores run. Time is in ticks, of whatever length you like.

Add the package with `stet add PATH/TO/THIS/FOLDER local/cpualarm`, and then:

```stet
import local/cpualarm { Kernel }

fn main() {
  var kernel = Kernel.new(cores: 8, tolerance: 100)
  job = kernel.spawn_process()
  for core in 0..8 { kernel.wake(kernel.spawn_thread(job), core) }

  kernel.set_alarm(:process(job), after: 300_000, period: 300_000)
  kernel.set_limit(:process(job), after: 1_000_000)
  kernel.run(500_000)

  for firing in kernel.take_firings() {
    Console.print("{firing.action} at {firing.used}, with {firing.overruns} overruns")
  }

  Console.print("{kernel.used(:process(job))} ticks took {kernel.sums} sums")
}
```
```text
notify at 300072, with 2 overruns
stop at 1000100, with 0 overruns
1000100 ticks took 6 sums
```

demo/main.stet is a small reporting server. Run it with `stet build demo/main.stet -o tmp/demo && tmp/demo`.

## Calls
A target is `:thread(id)` or `:process(id)`. A call that can't be done fails with a `Refusal`, and changes nothing.

| Call | What it does |
|-|-|
| `spawn_process()`, `spawn_thread(process)` | Makes an empty process, or a sleeping thread. |
| `wake(thread, core)`, `sleep(thread)`, `thread_on(core)` | Puts a thread on an idle core, takes it off, or says who's there. |
| `exit_thread(thread)`, `exit_process(process)` | Ends it and its alarms, and returns its final time. |
| `run(ticks)`, `run_core(core, ticks)` | Lets all the cores run, or just one. |
| `run_until_firing(ticks)` | Like `run`, but ends at the first firing, and returns how long it ran. |
| `set_alarm(target, after, period)` | Fires after that many more ticks, and repeats if there's a period. |
| `set_limit(target, after)` | Fires once, and takes the target off its cores for good. |
| `cancel(alarm)` | Cancels an alarm or a limit. |
| `take_firings()` | Returns the firings since the last call, oldest first. |
| `check(target)` | Fires whatever is due now, and returns the exact time used. |
| `used(target)` | Returns the exact time used, and changes nothing. |
| `sums`, `refills` | How many sums the kernel has needed, and how many allowances it renewed without one. |

A thread's alarm fires on its exact tick. A process's alarm may fire up to `tolerance` ticks late, and while the process keeps running it usually takes nearly all of that. The default is 0, which is exact and costs more sums.

An *overrun* is a period that got no firing of its own, because it ended within the tolerance, or while the alarm's last firing was still waiting to be taken.

## How sums stay rare
A tick only moves its own core's counter. At each sum, half the time that's left until a process's next deadline (plus the tolerance) is split into allowances for its running cores, and half is kept in reserve. A core that runs out, or a thread that wakes, draws on the reserve. A thread that sleeps or exits gives back what it didn't use. The next sum comes when a core runs out and the reserve is empty.

So an alarm takes at worst about 2 + log2(amount / (tolerance + 1)) sums, including the one that sets it, and usually two or three if its cores run evenly. A process that spreads onto more cores than before can take extra ones.

## Speed
bench/server.stet is a busy reporting server, with 2,000 jobs on 256 cores. Its 50 million sleeps and wakes, with 16 million firings, take 6 to 7 seconds and 1.6 MB, including its own scheduler.

bench/main.stet times simpler and more unusual loads. These have an alarm every million ticks and a tolerance of 10,000:

| | 4 cores | 1,024 cores |
|-|-:|-:|
| Sums in 200 million ticks | 200 | 353 |
| A tick by `run_core` | 3 ns | 3 ns |
| A tick, if each one took a sum | 9 ns | 39 ns |
| A short run, a sleep and a wake | 28 ns | 30 ns |

A run's cost follows its sums and firings, and not its ticks, so a tiny period with no tolerance makes a long run slow. Most refills aren't simulated one by one, though `refills` counts them all. src/timers.stet explains how for a process on one core, and src/gang.stet for one on several.

## What's proved, and what's tested
Proved of one alarm's schedule (src/schedule.stet), given the time used:
- It's due exactly when its amount, or another whole period, has been used.
- Each time it fires, the count that it reports brings its firings plus overruns to the whole periods consumed.

Proved of each call on one process's account (src/account.stet), while it has an alarm:
- A split shares out exactly the time that's left below the deadline plus the tolerance, and no more than half of it as allowances.
- Whatever a core gets as it joins or is refilled comes out of the reserve, and whatever it gives back goes into it.
- The ticks that a core reports as it leaves are banked once, and no other call changes the banked time.

The kernel that joins those parts is only tested: keeping each core's allowance, adding up totals, ordering interrupts, making refills in bulk, finding the next deadline, collecting firings and overruns, exits and limits. So the rules in NOTES.md, from end to end, are tested and not proved. tests/model.tests checks the first five after every step of random schedules, against a model that counts each tick, and tests/sums.tests checks the sixth.

tests/plain is a slower kernel that takes one interrupt at a time, and tests/same.tests checks that the package gives all the same answers on random calls. Three things are proved of that kernel's account alone: that moving between cores keeps its total, that no deadline passes its tolerance unnoticed, and that a sum halves the time left unless the process has spread to more cores.

Overflow, indexes and the conditions that the proved parts put on their callers are checked at run time.
