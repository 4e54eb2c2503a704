# Notes

## Rules that must always hold
1. My alarm or limit never fires before its amount, and every extension that I've granted, has been used.
   Time spent waiting doesn't count.
2. It never fires later than its own tolerance, whatever else is set on its target, and however my threads
   sleep, wake, move or exit. So however often I extend a limit, its target never uses more than all that
   I've granted plus that tolerance.
3. My process's total has every tick that its threads used while they were its own, exactly once,
   including those that have exited or moved to another process.
4. At each check, my alarm's firings plus its overruns equal the whole periods that were consumed.
5. A stopped thread or process uses no tick until every limit that holds it has let go.
6. Sums are rare: their number follows the logarithm of an alarm's amount, and not the ticks or the
   sleeps, wakes and moves. Each alarm goes by its own tolerance, and an extension counts as a new setting.
7. My own program can add the package as README.md says, build with it and be released. I change
   nothing in the package, and grant or trust nothing extra.
8. Moving a thread never changes its own time used, or the time left on its own alarms and limits.
9. My run of all the cores is accepted exactly when it's no longer than `room` says, even if a firing
   would have ended it sooner.

## Other rules
- Setting an alarm or a limit checks its target, so it can fire others that are due, however loose.
- A process is checked when its last running thread sleeps, exits or moves away, if an alarm is due. A limit
  that fires then doesn't stop the thread that has moved.
- A move doesn't check the new process. A running thread joins it as one that wakes does.
- `sums` counts just the checks of a process that's on at least one core. So it doesn't count the check as
  a last thread leaves, or calls of `used` or `time_left`.
- A target's alarms fire by deadline, and then in the order they were set. On one tick, a thread's
  alarms fire before its process's, and in `run` the cores tick in the order of their numbers.
- A firing is still delivered after its alarm is canceled or its target exits. An alarm that's due but
  still within its tolerance can be canceled, and then doesn't fire: canceling fires nothing first.
- A sleeping thread can move out of a process that a limit holds. Only its new process's limits, and its
  own, then decide whether it can wake.
- If both the thread and the process have exited, a move is refused as `no_such_thread`.
- Extending is refused for an alarm that isn't a limit, a canceled limit, a target that has exited, or an
  amount that would leave more than `max_ticks` to go.
- A process outlives its threads, until `exit_process`. Putting a sleeping thread to sleep does nothing.
- Amounts, periods and extensions are from 1 to `max_ticks`, and runs and tolerances from 0. Others
  panic, so test a number from outside with `Amount.of` or `Ticks.of`.
- `run_core` goes by its own core's count, so it can be accepted for longer than the room.
- An id only means something to the kernel that made it. Another kernel's ids aren't detected.
