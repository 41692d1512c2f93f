#!/bin/sh
# Checks that a key's stays cost next to nothing for the time when it was absent. Asking about all
# of time should take about as many calls as asking about just the spells when it was present.
set -eu
program=absences
. test/counting.sh

for story in weekly comebacks; do
  in_each=$(calls "$story" stays_in_each)
  expect_at_most $((in_each * 150 / 100)) calls "$story" stays
  expect_at_most $((in_each * 150 / 100)) calls "$story" longest_stay
done

# A quiet spell takes just one look at the top, and the absence after it may cost as much again.
for story in busy_top quiet_top; do
  in_each=$(calls "$story" stays_in_each)
  expect_at_most $((in_each * 2)) calls "$story" stays
done

# Scanning past a brief absence is far cheaper than looking at the top again after it.
in_each=$(calls flickering stays_in_each)
expect_at_most $((in_each * 5 / 100)) calls flickering stays
