#!/bin/sh
# Programs give the same answers outside the project as they do inside it, built or released.
. tests/user/helpers.sh

# Tries the program in a file, which has to print what's on standard input.
try_program() (
  name=$(basename "$1" .stet)
  cat > "$work/$name.expected"

  stet build "$1" -o "$work/$name.inside"
  copy_program "$name" "$1"
  expect_output "$work/$name.inside" "$work/$name.expected"
  stet build
  expect_output tmp/main "$work/$name.expected"
  release_without_proofs
  expect_output out/main "$work/$name.expected"
)

try_program demo/main.stet <<'END'
270 ms: warned forecast at 2,000,496 ticks
415 ms: warned forecast at 3,000,497 ticks
550 ms: warned forecast at 4,000,498 ticks
622 ms: stopped forecast at 4,500,497 ticks
2410 ms: warned invoices at 2,000,000 ticks
invoices finished in 2,400,000 ticks
14 sums in all
END

try_program tests/user/sleeper.stet <<'END'
0 firings while it slept
due at 10, fired at 10, with 2 overruns
the thread used 35
END

try_program tests/user/limit.stet <<'END'
the second thread exited with 30
stop due at 100, fired at 100
the process used 100
the first thread used 70
waking it is refused as stopped
END

try_program tests/user/extensions.stet <<'END'
1000000 stops at 101
the last one still holds it
1000000 more stops, and 10000101 ticks
END
