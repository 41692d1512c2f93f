#!/bin/sh
# Checks that a question about a list of periods skips the changes between them, and so reads no
# more than asking about each does.
set -eu
program=long_past
. test/counting.sh

for story in last_sinks leader_climbs; do
  in_each=$(calls "$story" ever_in_each "$reads_of_the_past")
  for call in ever_during mostly_during always_during; do
    expect_at_most "$in_each" calls "$story" "$call" "$reads_of_the_past"
  done
done
