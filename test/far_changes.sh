#!/bin/sh
# Checks that a question about a period skips the changes that are far from its rows. The limits are
# for the 8 rankings that each story is told of.
set -eu
program=long_past
. test/counting.sh

check() {
  story=$1
  shift
  for call in "$@"; do
    expect_at_most $((8 * 10)) calls "$story" "$call" "$lookups"
    expect_at_most $((8 * 1000)) calls "$story" "$call" "$tree_steps"
  done
}

check last_sinks history stays ever_in_top
check last_flickers history stays ever_in_top
check chasers_swap history stays ever_in_top
check one_upset history stays ever_in_top
check leader_climbs history
check asked_key_left history stays
