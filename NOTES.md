# Notes

## Open questions
- SPEC.md speaks of "the stated tolerance" but states none. Here the caller states it for the whole
  kernel, in ticks of the process's own time, added over all its cores. Should each alarm have its own?
- SPEC.md doesn't say what it is to "stop a job". Here a limit takes the job off its cores for good,
  and the caller then exits it. Should a stopped job be able to get more time?
- SPEC.md names no scheduler. Here the caller decides which thread runs on which core.

## Rules that must always hold
1. My alarm never fires before its amount has been used. Time spent waiting doesn't count.
2. My alarm never fires later than the tolerance, however my threads sleep, wake, move or exit.
3. My process's total has every tick of its threads exactly once, including those that have exited.
4. At each check, my alarm's firings plus its overruns equal the whole periods that were consumed.
5. A job that its limit has stopped never uses another tick.
6. Sums are rare: their number follows the logarithm of an alarm's amount, and not the ticks or the
   sleeps and wakes.
