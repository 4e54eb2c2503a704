#!/bin/sh
# Long runs give their answers in time. The limits are on processor time, so a busy machine passes.
. tests/user/helpers.sh

# Gives a program so many seconds to print what's on standard input.
try_within() (
  cat > "$work/expected"
  stet build "$2" -o "$work/program"
  cd "$work"
  ulimit -t "$1"
  expect_output ./program expected
)

try_within 2 tests/speed/fixed_wide_job.stet <<'END'
(16384000, 16384000) with 8191 overruns
each thread stopped at its limit, in order: true
134225920000 ticks, 36179 sums, 686952896 refills
END

try_within 30 tests/speed/drawn_wide_jobs.stet <<'END'
36 jobs
END

try_within 1 tests/speed/fixed_loose_alarms.stet <<'END'
1001 firings, as expected: true
201001 sums, 600000 refills
1001 firings, as expected: true
201001 sums, 600000 refills
END

try_within 20 tests/speed/drawn_loose_alarms.stet <<'END'
18 jobs
END
