# Notes

## Rules that must always hold
1. My alarm never fires before its amount has been used. Time spent waiting doesn't count.
2. My alarm never fires later than its own tolerance, whatever else is set on its target, and however my
   threads sleep, wake, move or exit.
3. My process's total has every tick that its threads used while they were its own, exactly once,
   including those that have exited or moved to another process.
4. At each check, my alarm's firings plus its overruns equal the whole periods that were consumed.
5. A stopped thread or process uses no tick until every limit that holds it has let go.
6. Sums are rare: their number follows the logarithm of an alarm's amount, and not the ticks or the
   sleeps, wakes and moves. Each alarm goes by its own tolerance, and an extension counts as a new setting.
7. My own program can add the package as README.md says, build with it and be released. I change
   nothing in the package, and grant or trust nothing extra.
8. However often I extend a limit, it never fires before all that I've granted is used, and its target
   never uses more than that plus the limit's tolerance.
9. Moving a thread never changes its own time used, or the time left on its own alarms and limits.
10. My run of all the cores is accepted exactly when it's no longer than `room` says.

## Other rules
- A tolerance is in ticks of a process's own time, added over all its cores. An alarm or a limit that's
  given none has the kernel's. A thread's are exact, whatever they're given.
- The caller is the scheduler: it decides which thread runs on which core, and exits or extends what a
  limit has stopped. Nothing goes back on a core by itself.
- Setting an alarm or a limit checks its target, so it can fire others that are due. Extending a limit
  moves its deadline first, and then checks. A check fires all that's due, however loose.
- A limit that has fired holds its target until its deadline is beyond the time used. Canceling it
  meanwhile answers false and changes nothing. Once it has let go, it can be canceled.
- An extended limit keeps its id, its tolerance and its place among ties. Each stop has its own firing,
  with no overruns, even if the last one is still waiting.
- Extending is refused for an alarm that isn't a limit, a canceled limit, a target that has exited, or an
  amount that would leave more than `max_ticks` to go. The reason isn't a `Refusal`, since a new case
  would break a program that matches them all.
- Time left is the next deadline minus the exact time used. It's none for a one-shot alarm that has
  fired, for anything canceled, and once the target has exited.
- A process is checked when its last running thread sleeps, exits or moves away, if an alarm is due. That
  takes no sum, and a limit that fires then doesn't stop the thread that has moved.
- A move doesn't check the new process. A running thread joins it as one that wakes does.
- A sleeping thread can move into or out of a process that a limit holds. Only its new process's limits,
  and its own, then decide whether it can wake.
- If both the thread and the process have exited, a move is refused as `no_such_thread`.
- `sums` counts the checks of a process that's on at least one core. It doesn't count calls of `used`
  or `time_left`.
- A process's repeating alarm goes on taking sums while its firing waits. A looser tolerance is the cure.
- A target's alarms fire by deadline, and then in the order they were set. On one tick, a thread's
  alarms fire before its process's, and in `run` the cores tick in the order of their numbers.
- A firing is still delivered after its alarm is canceled or its target exits. An alarm that's due but
  still within its tolerance can be canceled, and then doesn't fire: canceling fires nothing first.
- A process outlives its threads, until `exit_process`. Putting a sleeping thread to sleep does nothing.
- Amounts, periods and extensions are from 1 to `max_ticks` (2^61), and runs and tolerances from 0. Others
  panic, so test a number from outside with `Amount.of` or `Ticks.of`.
- A run that's longer than the room is refused even if a firing would have ended it sooner. `run_core`
  goes by its own core's count, so it can be accepted for longer than the room.
- An id only means something to the kernel that made it. Another kernel's ids aren't detected.
