# Notes

## Rules that must always hold
1. My alarm never fires before its amount has been used. Time spent waiting doesn't count.
2. My alarm never fires later than the tolerance, however my threads sleep, wake, move or exit.
3. My process's total has every tick of its threads exactly once, including those that have exited.
4. At each check, my alarm's firings plus its overruns equal the whole periods that were consumed.
5. A limit stops its target for good. It never uses another tick, and can't be given more time.
6. Sums are rare: their number follows the logarithm of an alarm's amount, and not the ticks or the
   sleeps and wakes.
7. My own program can add the package as README.md says, build with it and be released. I change
   nothing in the package, and grant or trust nothing extra.

## Other rules
- The caller states one tolerance for the whole kernel. It's in ticks of a process's own time, added
  over all its cores.
- The caller is the scheduler: it decides which thread runs on which core, and exits what a limit has
  stopped.
- Setting an alarm or a limit checks its target, so it can fire others that are due.
- A process is checked when its last running thread sleeps or exits, if an alarm is due. That takes no sum.
- `sums` counts the checks of a process that's on at least one core. It doesn't count calls of `used`.
- A target's alarms fire by deadline, and then in the order they were set. On one tick, a thread's
  alarms fire before its process's, and in `run` the cores tick in the order of their numbers.
- A firing is still delivered after its alarm is canceled or its target exits. An alarm that's due but
  still within its tolerance can be canceled, and then doesn't fire.
- A process outlives its threads, until `exit_process`. Putting a sleeping thread to sleep does nothing.
- Amounts and periods are from 1 to `max_ticks` (2^61), and runs and tolerances from 0. Others panic, so
  test a number from outside with `Amount.of` or `Ticks.of`.
- Each core can count `max_ticks / cores` ticks, busy or idle, so that no total overflows. A run that
  asks for more is refused with `counter_full`, even if a firing would have ended it sooner.
- An id only means something to the kernel that made it.
