#!/bin/sh
# Runs the built program, $PROGRAM, on 30,000 steps of each shape but the assets. slow/million.sh
# tries a million of each.
set -eu
top=$(cd "$(dirname "$0")/.." && pwd)
. "$top/test/checks.inc"

# Sorted by name, the lines aren't in a dependency order.
steps_are_estimated_in_the_order_of_their_lines() {
  make_graph tangle 30000 | sort > graph
  "$PROGRAM" graph chosen --cores 16 --runs 1 > report
  expect_same_results report
  expect_true_choice graph 16 chosen report
  expect_build_time report steps graph 16
}

# These steps are too long to merge, and the cores are never all busy.
long_steps_win_as_they_are() {
  make_graph grid 30000 | lengthen_steps > graph
  sort graph > sorted
  "$PROGRAM" sorted chosen --cores 200 --no-run > report
  [ "$(winner_in report)" = steps ]
  expect_true_choice sorted 200 chosen report
  expect_valid_bundles graph chosen 1000 0
}

# Most of them are asleep at any time.
threads_may_far_outnumber_the_cores() {
  make_graph grid 30000 > graph
  "$PROGRAM" graph bundles --threads 256 --runs 1 > report
  expect_same_results report
}

check shape_is_bundled layers 30000 5400
check shape_is_bundled grid 30000 1500
check shape_is_bundled tangle 30000 2800
check shape_is_bundled tree 30000 1000
check shape_is_bundled chain 30000 1
check shape_is_bundled fan 30000 8100
check first_only_moves_bundles layers 30000 s20000
check first_only_moves_bundles tangle 30000 s20000
check steps_are_estimated_in_the_order_of_their_lines
check long_steps_win_as_they_are
check threads_may_far_outnumber_the_cores
