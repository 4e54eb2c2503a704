# Reviews

## 2027-01-08, after `move_thread` (daa0ddb)
**I found no bug.**

### What I tried
All of it was from programs outside the project, which add the package as README.md says.
- 302,000 random schedules of 600 steps, on 1 to 130 cores, against a new model. They mixed every call, with
  amounts and tolerances from tiny to 2^61, full counters, ties and stale ids. That made 31 million calls
  of `move_thread`, 29 million firings and 7 million stops. Every time, firing, refusal and time left was right.
- Each of those runs again, cut in two or made a tick at a time. The firings, sums and refills were the same.
- One worker through a million jobs, a pool of 65,536 going back and forth, a million tied alarms with
  mixed tolerances, and a million limits on a moving thread. Each took under 4 seconds.
- Four deliberate slips in a scratch copy: a move that drops the old process's alarms, a `set_limit` that makes
  a plain alarm, a firing whose `due` is always 0, and a sum that plans for no alarm. `stet prove` passed with
  all four in, and cpualarm.tests caught each one. README.md should call those things tested, and not proved.

### Gaps that could hurt a user, for the owner to decide
1. **A running thread can't move into a held process** (NOTES.md's open question). With Q stopped by its limit,
   moving P's running thread to Q is refused as `stopped`. The thread stays on its core, and after a run of 100,
   P had been charged 100 more. A pool that only logs the refusal goes on billing the old job.
2. **A looser tolerance doesn't cure a short period if a tight alarm shares the process.** Every sum fires all
   that's due. On 4 cores, an exact alarm every 1,000 ticks takes 11 ms for `run(25_000_000)`. Add 1,000 alarms
   with that period and a tolerance of 10^9, and it takes 6 s, for about the same sums and 1,001 firings.
3. **A job on very many cores is far slower than README.md's figures suggest.** I gave one process a thread on
   each core, and an exact alarm every 10^7 ticks. Each thread had a limit of up to 10^6, which was extended as
   it fired. A million firings took 0.8 s on 64 cores, 10 s on 1,024 and 40 s on 4,096, with about 200,000 sums each.
4. **README.md's `extend(limit, more - left)` panics if `left` is `more` or above,** as with 1,000 left and 500
   wanted. It's given for a limit that holds its target, where that can't happen, but it reads as a general recipe.

The owner has already settled these four, and they still behave as described:
- Another kernel's id isn't detected. A thread that I moved to such a process went to one of this kernel's, and
  ended with it.
- A limit that's 50 ticks overdue, but within its tolerance, can be canceled, and never fires.
- `run_until_firing(max_ticks)` is refused as `counter_full` on two cores.
- An exact alarm with a period of 1 on a process takes a sum for each tick: 17 s for `run(100_000_000)` on 4 cores.

## 2027-01-08, a second look at the same code (26fa2f5)
**I found no bug.** I looked where the review above didn't, again from programs outside the project.

### What I tried
- **Wider kernels.** 8,000 random schedules on 191 to 4,097 cores, with moves, extensions and mixed tolerances.
  None of their 10 million firings was early, late or missed. Each schedule gave the same firings, times, sums
  and refills when its runs were made by `run_core`, a tick at a time.
- **Other builds.** A release agreed with `stet build` on all of those, and a `--dev` build on the first 800.
  slow/claims.sh, which the gate doesn't run, passed in under three minutes.
- **The package before moves** (1680d5c). On 8,000 schedules with no move, on 1 to 1,025 cores, it gave the same
  ids, firings, times, sums and refills as today's, as the ticket requires.
- **A hostile scheduler.** In 5,000 trials it moved workers in just after each sum, only to soak up the reserve.
  It reached README.md's bound on sums, and never passed it.
- **Long lives.** Over 2^32 threads made and ended one at a time, as many alarms, and as many firings. Neither the
  first id nor the latest was given again, and every period was reported. Ten million jobs through one pool of
  workers stayed within 13 MB.
- **Odd ids and heaps.** A million held limits whose ids differ only in their high bits took under a second. A million
  limits, extended among alarms of other tolerances, took 2 s. Made-up ids and core numbers were all refused.
- **README.md's figures.** Both benchmarks gave its counts of sums, and about its times.

### Gaps that could hurt a user, for the owner to decide
1. **A kernel wears out, even while idle, and README.md doesn't say so.** It says that ticks are "of whatever length
   you like", and only NOTES.md gives the limit of `max_ticks / cores`. With ticks of a nanosecond, a day's `run` of an
   empty kernel was refused as `counter_full` on day 105 with 256 cores, and on day 7 with 4,096. Once the counters
   were full, a new thread couldn't run one tick, by `run` or `run_core`. No call resets them or says how much is left.
2. **One job's cost grows with the square of its cores when its threads' limits fire one by one.** This is a simpler
   form of gap 3 above, with no extensions. Give one process a thread on each of n cores, a limit after
   1,000 × (core + 1) on each thread, and an exact alarm every 1,000 × n. Then `run(1000 * n)` took 0.65 s on 4,096
   cores, and 12 s on 16,384, for only 36,179 sums. Without the process's alarm, 4,096 cores took under 10 ms.
