#!/bin/sh
# README.md's own `top_up` leaves the time wanted, or what the limit had if that's more, whatever
# state the limit is in.
. tests/user/helpers.sh

readme_example stet 'fn top_up' > "$work/example.stet"
sed '/^fn main/,$d' "$work/example.stet" | cat - tests/user/top_ups.txt > "$work/recipe.stet"
new_program recipe < "$work/recipe.stet"
stet build
echo '6144 top-ups' > expected
expect_output tmp/main expected
