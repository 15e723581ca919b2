#!/bin/sh
# Runs the built program, $PROGRAM, on the million assets that README.md describes.
set -eu
top=$(cd "$(dirname "$0")/.." && pwd)
. "$top/test/checks.inc"

make_assets() { make_graph assets 1000000; }

# A graph and its options have to give the same bundles on every machine, however the work is split
# among the cores, and README.md gives figures for these. The other checks would pass with any valid
# bundles. If you mean to change what's merged, update this sum and those figures together.
bundles_are_the_known_ones() {
  make_assets > graph
  "$PROGRAM" graph bundles --no-run > report
  [ "$(cksum < bundles)" = "3931634701 12143004" ]
}

archive_goes_below_just_the_432_bundles_it_waits_for() {
  make_assets > graph
  "$PROGRAM" graph moved --first pack.90000 --no-run > report
  sed -n 433p moved | grep -q ' pack\.90000\( \|$\)'
}

# The same plan wins with --first as without it, but moving it changes its time.
winner_is_moved_and_timed_again() {
  make_assets > graph
  "$PROGRAM" graph chosen --cores 4 --no-run > report
  "$PROGRAM" graph moved --cores 4 --first pack.90000 --no-run > moved-report
  expect_moved pack.90000 chosen moved
  expect_build_time moved-report "$(winner_in report)" moved 4
}

# That's 28 hours of slack, for a second's work.
huge_slack_is_never_blamed() {
  make_assets > graph
  "$PROGRAM" graph bundles --slack 100000000000000 --no-run > report
  grep -q '^refused: could exceed the slack  *0$' report
}

real_pipe_gets_just_the_bundles() {
  make_assets > graph
  "$PROGRAM" graph bundles --handoff 1000 --slack 10% --threads 4 --runs 1 > report
  "$PROGRAM" graph /dev/stdout --runs 1 2> piped-report | cmp bundles -
  expect_same_results piped-report
}

comments_and_line_endings_change_nothing() {
  make_assets > graph
  "$PROGRAM" graph bundles --no-run > report
  for ending in '\r' '\r\n'; do
    awk -v ORS="$ending" '{ print $0, "# a note" }' graph > other
    "$PROGRAM" other same --no-run > report
    cmp bundles same
  done
}

lines_may_go_backward_and_times_may_need_64_bits() {
  make_assets | lengthen_steps > graph
  awk '{ line[NR] = $0 } END { for (i = NR; i > 0; i--) print line[i] }' graph > backward
  "$PROGRAM" backward bundles --handoff 100000000 --no-run > report
  expect_valid_bundles graph bundles 100000000 10
}

check shape_is_bundled assets 1000000 25000
check bundles_are_the_known_ones
check choice_is_as_reported assets 1000000 4
check first_only_moves_bundles assets 1000000 pack.90000
check archive_goes_below_just_the_432_bundles_it_waits_for
check winner_is_moved_and_timed_again
check huge_slack_is_never_blamed
check real_pipe_gets_just_the_bundles
check comments_and_line_endings_change_nothing
check lines_may_go_backward_and_times_may_need_64_bits
