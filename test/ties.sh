#!/bin/sh
# Checks that a question about a list of periods pays for a huge tie about once if few changes lie
# between them, as one about the whole stretch of time does. However many lie between them, it
# should cost no more than asking about each.
set -eu
program=ties
. test/counting.sh

whole=$(calls idle_servers ever_in_top)
for call in ever_during mostly_during always_during; do
  expect_at_most $((whole * 2)) calls idle_servers "$call"
done

whole=$(calls wavering_tie ever_in_top)
expect_at_most $((whole * 2)) calls wavering_tie ever_during

for story in busy_gaps rising_scores; do
  in_each=$(calls "$story" ever_in_each)
  expect_at_most "$in_each" calls "$story" ever_during
done
