#!/bin/sh
# Checks that changes which were overridden at their own moment cost little. Each story is told
# twice: in full, and with just the changes that count.
set -eu
program=overridden
. test/counting.sh

# This runs the program that counting has built.
peak_kilobytes() { tmp/main "$1" nothing 2> log; }

for story in replaced replaced_at_once stamped drawn; do
  lean=$(calls "lean_$story" questions)
  expect_at_most $((lean * 110 / 100)) calls "$story" questions

  lean=$(peak_kilobytes "lean_$story")
  expect_at_most $((lean + 4000)) peak_kilobytes "$story"
done

# Recording a whole chart again takes only a few times as much if it first removes every key.
for story in replaced replaced_at_once; do
  lean=$(all_calls "lean_$story" nothing)
  expect_at_most $((lean * 4)) all_calls "$story" nothing
done
