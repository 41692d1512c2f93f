#!/bin/sh
# Checks that a correction leaves the earlier past alone, and does about the work of taking the later
# batches back and recording them again.
set -eu
program=long_past
. test/counting.sh

again=$(calls last_sinks record_again "$moves_made")
expect_at_most "$again" calls last_sinks correct "$moves_made"

again=$(calls last_sinks record_again "$uses_of_a_series")
expect_at_most $((again * 2)) calls last_sinks correct "$uses_of_a_series"

again=$(calls last_sinks record_again)
expect_at_most $((again * 2)) calls last_sinks correct
