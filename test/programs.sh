#!/bin/sh
# Programs give the same answers outside the project as they do inside it, built or released.
. tests/user/helpers.sh

try_program demo/main.stet <<'END'
270 ms: warned forecast at 2,000,496 ticks
415 ms: warned forecast at 3,000,497 ticks
550 ms: warned forecast at 4,000,498 ticks
622 ms: stopped forecast at 4,500,497 ticks
2410 ms: warned invoices at 2,000,000 ticks
invoices finished in 2,400,000 ticks
14 sums in all
END

try_program tests/user/sleeper.stet <<'END'
0 firings while it slept
due at 10, fired at 10, with 2 overruns
the thread used 35
END

try_program tests/user/limit.stet <<'END'
the second thread exited with 30
stop due at 100, fired at 100
the process used 100
the first thread used 70
waking it is refused as stopped
END
