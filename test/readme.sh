#!/bin/sh
# A new program that follows README.md builds, prints what it shows, and can be released.
. tests/user/helpers.sh

cat > "$work/expected" <<'END'
notify at 300072, with 2 overruns
stop at 1000100, with 0 overruns
1000100 ticks took 6 sums
END
readme_block text | diff "$work/expected" -

readme_block stet > "$work/example.stet"
new_program example < "$work/example.stet"
stet build
expect_output tmp/main "$work/expected"

release_without_proofs
expect_output out/main "$work/expected"
