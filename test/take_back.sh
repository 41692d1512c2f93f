#!/bin/sh
# Checks that taking back a batch leaves the other keys' pasts alone. The limits are for the 8
# rankings that the story is told of.
set -eu
program=long_past
. test/counting.sh

expect_at_most $((8 * 10)) calls last_sinks take_back "$lookups"

# It may take no steps in a tree at all, so the lookups show that something was counted.
expect_at_most $((8 * 1000)) calls last_sinks take_back "$lookups|$tree_steps"
