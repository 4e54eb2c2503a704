#!/bin/sh
# A new program that follows README.md builds, prints what it shows, and can be released.
. tests/user/helpers.sh

# Tries an example, given a name and some words of its code. It has to print standard input.
try_example() (
  cat > "$work/expected"
  readme_example text "$2" | diff "$work/expected" -

  readme_example stet "$2" > "$work/example.stet"
  new_program "$1" < "$work/example.stet"
  stet build
  expect_output tmp/main "$work/expected"

  release_without_proofs
  expect_output out/main "$work/expected"
)

try_example warn_and_stop 'kernel.set_alarm' <<'END'
notify at 300072, with 2 overruns
stop at 1000100, with 0 overruns
1000100 ticks took 6 sums
END

try_example top_up 'fn top_up' <<'END'
1000 left
500 left
500 left
stop at 1200
500 left
END

try_example next_job 'kernel.move_thread' <<'END'
the jobs used 30 and 40
the worker was stopped at 70
END
