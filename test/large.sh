#!/bin/sh
# Like programs.sh, for the programs that make millions of calls.
. tests/user/helpers.sh

try_program tests/user/extensions.stet <<'END'
1000000 stops at 101
the last one still holds it
1000000 more stops, and 10000101 ticks
END

try_program tests/user/moves.stet <<'END'
the first job exited with 1000000
1000001 firings at 4000000
the second job exited with 3000000
1000000 threads ended with it
END
