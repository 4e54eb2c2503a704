# cpualarm
This package sets alarms and limits on the processor time that a thread or a whole process uses, in a simulated kernel with any number of cores. Use it to warn or stop a job after some amount of computing, however long it spent waiting, and then to give it more. An *alarm* only tells you, and can repeat. A *limit* also stops its target.

You are the scheduler: you put threads on cores and let the cores run. Finding a process's time takes a *sum* over all of its cores, and the kernel keeps those rare. Time is in ticks, and you choose how long a tick is. Choose with care, since [a kernel only lasts for so many](#choosing-a-ticks-length).

## Warning and stopping a job
1. Make a program with `stet new myserver tool empty`, and go to its folder.
2. Add the package with `stet add PATH/TO/THIS/FOLDER local/cpualarm`.
3. Put the code below in src/main.stet, and run it with `stet build && tmp/main`.

It runs a job on eight cores, with a warning after every 300,000 ticks and a stop after a million. Either may come up to 100 ticks late.

```stet
import local/cpualarm { Kernel }

fn main() {
  var kernel = Kernel.new(cores: 8, tolerance: 100)
  job = kernel.spawn_process()
  for core in 0..8 { kernel.wake(kernel.spawn_thread(job), core) }

  kernel.set_alarm(:process(job), after: 300_000, period: 300_000)
  kernel.set_limit(:process(job), after: 1_000_000)
  kernel.run(500_000)

  for firing in kernel.take_firings() {
    Console.print("{firing.action} at {firing.used}, with {firing.overruns} overruns")
  }

  Console.print("{kernel.used(:process(job))} ticks took {kernel.sums} sums")
}
```
```text
notify at 300072, with 2 overruns
stop at 1000100, with 0 overruns
1000100 ticks took 6 sums
```

The job passed 300,000, 600,000 and 900,000 ticks before the program took its firings. So it got one warning, and the other two were counted as overruns.

`stet release` of such a program takes a few seconds, even the first time, and needs no grants. It doesn't prove the package's claims again. To do that, run `stet prove deps`. That takes one to three minutes on four cores, and so does the first release of a program whose own claims rest on the package's.

demo/main.stet is a small reporting server. Run it from this folder with `stet build demo/main.stet -o tmp/demo && tmp/demo`.

## What's proved, in short
These are proved, on any number of cores and after any series of calls:
- A process's total only changes in a run, so no sleep, wake, exit or move loses a tick or counts one twice. A run charges it for every tick, as long as it keeps all its cores.
- A process keeps to the ceiling that the kernel sets on its time, and is one tick above it at most when a run takes a sum. By each sum that the kernel takes by itself, the time left below that ceiling has at least halved, unless the process has spread to more cores.
- Given the time used, an alarm isn't early, and reports each period once.
- An extension grants just its amount, and a thread can't be woken while a limit [holds](#holds-and-extensions) it or its process.
- A move keeps the thread's own time.
- A run of all the cores is accepted exactly when it fits in `room()`, and a refused call changes nothing.

For alarms, the single steps are proved, but not the whole way from setting to firing. So **it's only tested that your alarm does fire in time, and that your limit does stop its target.** The counting of a thread's own ticks, the order of firings, the number of sums and the speed are only tested too. The proofs cover the calls that return, so they don't rule out a panic, an endless loop or a slow call.

[The last section](#proofs-and-tests-in-detail) says just how far each proof goes, and what each test checks.

## How alarms and limits behave
### Tolerance
A thread's alarm fires on its exact tick, whatever tolerance it's given. A process's alarm may fire up to its `tolerance` late, in ticks of the process's own time, added over all its cores. While the process keeps running, it usually takes nearly all of that.

An alarm or a limit that's given no tolerance has the kernel's. That's 0 by default, which is exact and costs more sums.

### Firings and overruns
Each time that an alarm or a limit fires, a *firing* waits until you call `take_firings`. It has the `alarm`, its `target` and its `action`, the target's time when it was `due`, and the time `used` when it fired.

It also counts `overruns`. An *overrun* is a period that got no firing of its own, because it ended within the tolerance, or while the alarm's last firing was still waiting to be taken. A limit has none, since each stop has its own firing, even if the last one is still waiting.

### Holds and extensions
A limit that fires takes its target off its cores, and then *holds* it. While a limit holds a thread or its process, you can't `wake` the thread, and you can't cancel that limit. You can exit the target, or `extend` the limit.

An *extension* adds to a limit's deadline, before or after it fires. Ticks that were used past the old deadline are paid from the extension. Once the deadline is beyond the time used, the limit lets go. It keeps its id, its tolerance and its place among ties, and will fire again unless you cancel it.

Once no limit holds a thread or its process, you can `wake` it. Nothing goes back on a core by itself.

## Choosing a tick's length
**A tick's length decides how long a kernel lasts.** Each core can count `max_ticks / cores` ticks, where `max_ticks` is 2^61. Idle time counts, and nothing resets it. A run that would go past that is refused as `counter_full`, and `room()` says how many ticks are left.

| A kernel lasts | 1 core | 256 cores | 4,096 cores |
|-|-:|-:|-:|
| If a tick is a nanosecond | 73 years | 104 days | 6.5 days |
| If a tick is a microsecond | 73,000 years | 285 years | 17 years |

So make a tick at least `lifetime × cores / 2^61` long. For ten years on 4,096 cores that's 561 nanoseconds, so a microsecond will do.

`run_until_firing(kernel.room())` runs to the next firing, however far off that is. If none comes, it uses up all the room for good, so give it a shorter bound unless something that's running has an alarm or a limit.

## Calls
A target is `:thread(id)` or `:process(id)`. A call that can't be done fails with a `Refusal` (for `extend`, an `ExtensionRefusal`), and changes nothing.

| Call | What it does |
|-|-|
| `Kernel.new(cores, tolerance)` | Makes a kernel whose cores are idle. They're numbered from 0. |
| `spawn_process()`, `spawn_thread(process)` | Makes an empty process, or a sleeping thread. |
| `wake(thread, core)`, `sleep(thread)`, `thread_on(core)` | Puts a thread on an idle core, takes it off, or says who's there. |
| `move_thread(thread, process)` | Hands a thread to another process, running or asleep. |
| `exit_thread(thread)`, `exit_process(process)` | Ends it and its alarms, and returns its final time. |
| `run(ticks)`, `run_core(core, ticks)` | Lets all the cores run, or just one. |
| `run_until_firing(ticks)` | Does what `run` does, but ends at the first firing, and returns how long it ran. That's 0 if a firing is already waiting. [Take care with its bound](#choosing-a-ticks-length). |
| `room()` | Returns the longest `run` or `run_until_firing` that would be accepted now. It changes nothing, takes no sum, and is as quick on any number of cores. |
| `set_alarm(target, after, period, tolerance)` | Fires after that many more ticks, and repeats if there's a period. |
| `set_limit(target, after, tolerance)` | Fires after that many more ticks, takes the target off its cores, and holds it. |
| `extend(limit, amount)` | Adds to a limit's deadline, before or after it fires, and then checks the target. |
| `time_left(alarm)` | Returns the next deadline minus the exact time used, and changes nothing. It's none for a one-shot alarm that has fired, for anything canceled, and once the target has exited. |
| `cancel(alarm)` | Cancels an alarm or a limit, and returns true. It returns false, and changes nothing, if that has already ended or is a limit that holds its target. |
| `take_firings()` | Returns the firings since the last call, oldest first. |
| `check(target)` | Fires whatever is due now, and returns the exact time used. |
| `used(target)` | Returns the exact time used, and changes nothing. |
| `sums`, `refills` | Give how many sums the kernel has needed, and how many allowances it renewed without one. |

## Topping up a limit
An extension of 0 or less panics, so only extend a limit that has less than you want. `top_up` leaves at least the time wanted, whether the limit has less, as much or more, or holds its target. It does nothing to a limit that has ended.

```stet
import local/cpualarm { AlarmId, Amount, Kernel, max_ticks }

fn top_up(edit kernel: Kernel, limit: AlarmId, wanted: Amount) {
  while kernel.time_left(limit) is some(left) and left < wanted {
    // An overdue limit can need more than `max_ticks`, which takes a second extension.
    kernel.extend(limit, min(wanted - left, max_ticks))
  }
}

fn main() {
  var kernel = Kernel.new(cores: 1)
  job = kernel.spawn_process()
  worker = kernel.spawn_thread(job)
  kernel.wake(worker, 0)
  limit = kernel.set_limit(:process(job), after: 1000)

  for ticks in [0, 500, 200, 1000] {
    kernel.run(ticks)
    for firing in kernel.take_firings() { Console.print("{firing.action} at {firing.used}") }
    top_up(edit kernel, limit, 500)
    if kernel.time_left(limit) is some(left) { Console.print("{left} left") }
  }

  kernel.wake(worker, 0)
}
```
```text
1000 left
500 left
500 left
stop at 1200
500 left
```

## Handing a worker to the next job
`move_thread` lends one thread to one job after another. The thread keeps its id, its own time, and its own alarms and limits, with any firings that are waiting. This worker's limit follows it:

```stet
import local/cpualarm { Kernel }

fn main() {
  var kernel = Kernel.new(cores: 1)
  (first, next) = (kernel.spawn_process(), kernel.spawn_process())
  worker = kernel.spawn_thread(first)
  kernel.set_limit(:thread(worker), after: 70)
  kernel.wake(worker, 0)
  kernel.run(30)

  kernel.move_thread(worker, next)
  kernel.run(100)

  Console.print("the jobs used {kernel.used(:process(first))} and {kernel.used(:process(next))}")
  Console.print("the worker was stopped at {kernel.used(:thread(worker))}")
}
```
```text
the jobs used 30 and 40
the worker was stopped at 70
```

To its old process, it's as if the thread had exited: that process keeps the ticks so far, and its own alarms and limits. Later ticks count in the new process, and the thread ends when that one exits. Moving a thread to the process that it's in does nothing.

A running thread carries on, on the same core, and a sleeping one stays asleep. So moving a running thread to a process that a limit holds is refused as `stopped`, and changes nothing. **The thread then keeps running at its old process's cost, until you put it to sleep.** Once it's asleep, or the limit has let go, the move is accepted.

A move takes no sum, and costs about as much as a sleep and a wake, however many threads and alarms there are.

## How sums stay rare
A tick only moves its own core's counter. An alarm's *cutoff* is its deadline plus its own tolerance. At each sum, half the time that's left until a process's earliest cutoff is split into allowances for its running cores, and half is kept in reserve. A core that runs out, or a thread that wakes, draws on the reserve. A thread that sleeps or exits gives back what it didn't use. The next sum comes when a core runs out and the reserve is empty.

So an alarm takes at worst about 2 + log2(amount / (tolerance + 1)) sums, including the one that sets it. If its cores run evenly, it usually takes far fewer: two or three on a few cores, and mostly three to five for an exact limit on 256 to 4,096. Each alarm goes by its own tolerance, and an extension counts as a new setting. A process that spreads onto more cores than before can take one more for each doubling of its cores.

## Speed
bench/server.stet is a busy reporting server, with 2,000 jobs on 256 cores. Its 50 million sleeps and wakes, with 16 million firings, take 4 to 7 seconds and 2.2 MB, including its own scheduler.

bench/main.stet times simpler and more unusual loads. These have an alarm every million ticks and a tolerance of 10,000:

| | 4 cores | 1,024 cores |
|-|-:|-:|
| Sums in 200 million ticks | 200 | 353 |
| A tick by `run_core` | 3 ns | 3 ns |
| A tick, if each one took a sum | 9 ns | 39 ns |
| A short run, a sleep and a wake | 28 ns | 30 ns |

A run's cost follows its sums and firings, and not its ticks. A thread's overruns cost nothing, but a process's repeating alarm takes sums in each period (or each tolerance, if that's longer), even while its firing waits. So a tiny period on a process, with little or no tolerance, makes a long run slow. Give that alarm a looser one.

That works beside a tight alarm too. Within a run, a loose alarm whose firing is waiting costs nothing at the tight one's sums: a thousand of them, through 100,000 periods, take 0.01 s. Each separate call that takes a sum still costs a step for every alarm that's due.

**Width isn't free.** Each call that takes a sum goes through the process's cores, so a wide job is cheap in long runs, and costly in short ones.
- In one long run, limits stop a job's 16,384 threads one by one, among 36,000 sums, in 0.03 s.
- bench/extending.stet runs until each firing, extends that thread's limit by up to a million, and wakes it. The job has an alarm every ten million ticks. A tolerance only helps once it's several periods long, since that's what makes sums rarer. 200,000 firings take:

| The job's alarm | 1,024 cores | 4,096 cores |
|-|-:|-:|
| Exact, or with a tolerance of a million | 2 to 3 s | 6 to 11 s |
| With a tolerance of 100 million | 0.1 s | 0.4 s |
| None | 0.1 s | 0.1 s |

Most refills aren't simulated one by one, though `refills` counts them all. src/timers.stet explains how for a process on one core, and src/gang.stet for one on several. src/pauses.stet does the same for overruns.

## Proofs and tests in detail
### What's proved
The proofs are of the code that the package runs, and cover the calls that return. Each rule below is proved only as far as its points go, and [the rest is only tested](#whats-only-tested).

**A process's total is exact.**
- `used`, `check`, `exit_process` and every sum give its ticks on the cores that it has left, plus its ticks on those that it's on.
- Only a run changes it. Sleeping, waking, exiting and moving don't. When a thread leaves a core, it and its process keep the same ticks from there.
- `run_core` charges that core's process and no other, for every tick unless its thread leaves the core.
- `run` and `run_until_firing` charge a process for every tick on each of its cores, if it keeps them all.

**A process's alarm isn't late.** The kernel gives a process a *ceiling*, which is meant to be one tick below its earliest cutoff. The proved part is that it keeps to that ceiling.
- Between calls, the total isn't above the ceiling. When a run takes a sum, it's one tick above at most.
- A sum fires alarms until the first in line isn't due. That the next ceiling's alarm isn't due either is checked at every sum.

**Sums are rare.**
- By each sum that the kernel takes by itself, at most half of the time that the last check left below the ceiling remains. If the process has spread to k times as many cores as any check has found it on, that's k times as much.

**An alarm reports each period once, and not early,** given the time used.
- Its deadline is the time that its target has used, plus its amount. It has the period and the tolerance that you asked for. Without a tolerance it has the kernel's, and a thread's is 0.
- It's due exactly when its amount, or another whole period, has been used. A sum judges a process's alarms by the total that it found.
- When it fires, its firings plus overruns grow by just the periods that it hadn't reported. A firing that's waiting keeps its place, and only its overruns change.

**An extension grants just its amount.**
- It's accepted exactly when the id finds a limit, which would then have no more than `max_ticks` left.
- The deadline moves by the amount, and a process gets a new ceiling. The limit keeps its id, its tolerance and its place among ties, both then and when it fires.
- A limit that has fired lets go exactly when an extension puts its deadline beyond the time used.
- `time_left` is the deadline minus the time used.

**A stopped target stays stopped.**
- Each stop adds its own firing, and leaves its target held.
- `wake` is refused as `stopped` exactly when the thread or its process is held.
- Canceling a limit that holds its target changes nothing.

**A move keeps the thread's own time.**
- It's accepted exactly when the thread and the process are both there, unless it would bring a running thread into a process that's held. A move to the thread's own process changes nothing.
- The thread is then in the new process, and no other thread has changed process. Every thread keeps its id, its time used, and its core or its sleep. `sums` doesn't change.
- The thread keeps its alarms and limits, their time left and their waiting firings. This is proved unless an alarm of the old process is due.

**A run of all the cores is accepted exactly when it's no longer than `room()`.**

**A refused call changes nothing.**

The claims on the public calls are in cpualarm.stet. proofs/books.stet defines their terms, and proofs/theorems.stet has `no_alarm_is_missed` and `each_sum_halves_the_time_left`. To read a file without its proofs, run `stet doc FILE --code`.

### What's only tested
These are only tested, so the rules in NOTES.md aren't proved from end to end.

Alarms and limits:
- That each is put on the target that you named, and stays there until it ends. That includes a process's own when a thread moves in or out, and a moved thread's when an alarm of its old process is due.
- That a target's alarms are in line by deadline, and that a process's ceiling really is one tick below its earliest cutoff.
- That what's due fires when you check or set an alarm on a process, and when its last thread leaves its core.
- That a thread's alarm fires on its exact tick, and that a run counts all its overruns.
- That an alarm that a run has paused catches up in time, and that a process's does so with the total of its last check.
- That `cancel` removes just its own alarm.

Stops:
- That `set_limit` makes a limit, and `set_alarm` doesn't.
- That a limit takes its target off its cores, and that nothing else does during a run.
- That a target stays held until the last of its limits lets go, and no longer.
- That a limit's id still finds it after it has fired, until it's canceled or its target exits.

Firings:
- A firing's `due` and `action`, and the order of firings.
- That `take_firings` hands over every one, that an alarm other than a limit has only one waiting, and that `run_until_firing` ends at the first.

Times and counts:
- That a thread's own time, as `used`, `check`, `time_left` and `exit_thread` give it, counts each of its ticks.
- What a run charges in all to a process that loses a core, as when a limit stops it or one of its threads.
- That `room()` is what the fullest core has left of `max_ticks / cores`.
- The counts in `sums` and `refills`, and the bound on all of an alarm's sums.

Calls and ids:
- That a call other than `run`, `run_until_firing`, `extend` or `move_thread` is only refused when it can't be done, and that `wake` and `sleep` do as they're asked.
- That a process's threads and alarms end with it, including a thread that has moved in, and not one that has moved out.
- That ids aren't reused.

### What each test checks
`stet test --scripts` runs all of these but the last.

| Test | What it checks |
|-|-|
| cpualarm.tests | Worked cases of each call, by topic. |
| tests/model.tests | That no alarm or limit is early or late, that totals are exact, that every period is reported, that a stopped target uses nothing, and that a move keeps a thread's own time. It checks those after every step of random schedules on up to 300 cores, against a model that counts each tick. It also judges firings that wait, their order, and where `run_until_firing` ends. |
| tests/sums.tests | That sums stay within their bound, for one-shot and repeating alarms, their own tolerances, extensions, moves, processes that spread, and each way to run the cores. |
| tests/long.tests | That threads' alarms report every period, however short, on runs too long to take a step for each. |
| tests/room.tests | That a run is accepted exactly when it fits in the room, and that the room itself is right, against a count of each core's ticks as kernels wear out. |
| tests/same.tests | That every answer is the same as that of tests/plain, a slower kernel that takes one interrupt at a time. Alarms' ids are only compared until a limit first lets go. |
| src/alarms.tests, src/roster.tests | The queues, and a gang's cores, against plain lists. |
| test/readme.sh, test/programs.sh, test/large.sh | That you can use the package as this page says, with no changes and no grants. New programs outside the project add the package, and are built, released and run: the examples above, the demo and four more. One has a million limits, threads and extensions, and one makes three million moves. |
| test/recipe.sh | `top_up`, as it's written above, on limits in every state and with the largest amounts. |
| test/speed.sh | That long runs stay quick: those of wide jobs whose threads are stopped one by one, on up to 200,000 cores, and those with up to 10,000 loose alarms beside tight ones. |
| slow/claims.sh | That the package's claims can be proved in such a program, with no saved proofs, both by `stet prove deps` and by a release. |

slow/claims.sh takes two to six minutes, so the gate doesn't run it. Run it by hand from the project's top after you change the code or its proofs, or run `stet prove --prune`. A proof that passes in the project can still fail in a user's release.

### What's checked at run time
Overflow, indexes and each `require` are checked at run time. So are five things about the lists that the proofs don't follow:
- An alarm that's resumed as a thread's is a thread's.
- An alarm that fires hasn't ended.
- A slot that's reused is vacant.
- A thread that wakes has a live process.
- A process that exits is on no core.
