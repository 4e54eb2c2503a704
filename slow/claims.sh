#!/bin/sh
# The package's claims can be proved in a user's program, with no results kept from earlier runs. A
# release has to prove them if that program has claims of its own. Run this from the project's top.
. tests/user/helpers.sh

cat > "$work/expected" <<'END'
1 firing, and idle: true
1000, 1000 and 1000 ticks
END

copy_program claims tests/user/claims.stet
stet prove deps --fresh
stet release --fresh
expect_output out/main "$work/expected"
