# Notes

## Open questions
1. Should a process's repeating alarm go on taking sums while its firing waits to be taken? It does,
   so a minute of nanosecond ticks on 256 cores, with a period of 1 ms and no tolerance, takes 46
   million sums and 4 seconds for one firing. One sum as the run ends could count the overruns, as a
   thread's are counted, but `sums` would then depend on how often the caller takes firings.
2. Should `cancel` first fire what's already due? It doesn't, so with a tolerance of 100, a limit of
   10 can be canceled at 100 ticks, and the job runs on with no firing. A repeating alarm loses its
   last periods the same way. Firing them would cost a sum for each cancel. A caller who wants that
   can call `check` first.
3. Should `run_until_firing` accept more ticks than the counters have left? It doesn't, so on two or
   more cores `run_until_firing(max_ticks)` is always refused, and no call says how many are left. With
   nanosecond ticks, 1,024 cores are full after 26 days, busy or idle. It could run until a firing,
   or until the counters are full.
4. Should an id from another kernel be refused? It isn't: it can name this kernel's own process, which
   `exit_process` then ends. Refusing it would take a name for each kernel, which the caller supplies.

## Rules that must always hold
1. My alarm never fires before its amount has been used. Time spent waiting doesn't count.
2. My alarm never fires later than the tolerance, however my threads sleep, wake, move or exit.
3. My process's total has every tick of its threads exactly once, including those that have exited.
4. At each check, my alarm's firings plus its overruns equal the whole periods that were consumed.
5. A limit stops its target for good. It never uses another tick, and can't be given more time.
6. Sums are rare: their number follows the logarithm of an alarm's amount, and not the ticks or the
   sleeps and wakes.
7. My own program can add the package as README.md says, build with it and be released. I change
   nothing in the package, and grant or trust nothing extra.

## Other rules
- The caller states one tolerance for the whole kernel. It's in ticks of a process's own time, added
  over all its cores.
- The caller is the scheduler: it decides which thread runs on which core, and exits what a limit has
  stopped.
- Setting an alarm or a limit checks its target, so it can fire others that are due.
- A process is checked when its last running thread sleeps or exits, if an alarm is due. That takes no sum.
- `sums` counts the checks of a process that's on at least one core. It doesn't count calls of `used`.
- A target's alarms fire by deadline, and then in the order they were set. On one tick, a thread's
  alarms fire before its process's, and in `run` the cores tick in the order of their numbers.
- A firing is still delivered after its alarm is canceled or its target exits. An alarm that's due but
  still within its tolerance can be canceled, and then doesn't fire.
- A process outlives its threads, until `exit_process`. Putting a sleeping thread to sleep does nothing.
- Amounts and periods are from 1 to `max_ticks` (2^61), and runs and tolerances from 0. Others panic, so
  test a number from outside with `Amount.of` or `Ticks.of`.
- Each core can count `max_ticks / cores` ticks, busy or idle, so that no total overflows. A run that
  asks for more is refused with `counter_full`, even if a firing would have ended it sooner.
- An id only means something to the kernel that made it.
