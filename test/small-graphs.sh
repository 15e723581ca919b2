#!/bin/sh
# Runs the built program, $PROGRAM, on small graphs, for what a simulated machine can't show.
set -eu
top=$(cd "$(dirname "$0")/.." && pwd)
. "$top/test/checks.inc"

# Only the times and the number of threads may differ from what README.md shows.
readme_example_runs_as_shown() {
  "$PROGRAM" "$top/examples/five-steps.txt" bundles --handoff 100 --slack 10% > report
  expect_same_results report
  sed '/best of/,/^One thread/d' report | cat "$top/examples/five-steps.txt" bundles - > untimed
  sed 's/^    //' "$top/README.md" > shown
  [ -z "$(grep -vxF -f shown untimed)" ]
}

default_options_work() {
  printf 'a 5\nb 7 a\n' > graph
  "$PROGRAM" graph bundles > report
  grep -qx '0 cost 12 after steps a b' bundles
}

# slow/speedup.sh checks this graph's times.
order_of_the_runs_leaves_the_checksum_alone() {
  printf '%s\n' 'music 200000000' 'film 200000000' 'scan 1000000' 'bake 400000000 scan' \
    'icon 1000000 scan' > graph
  "$PROGRAM" graph /dev/stdout --threads 2 --runs 1 --first bake > bundles 2> report
  grep -q 'checksum f2deaeeb1314e3ed' report
  cmp bundles - << END
0 cost 1000000 after steps scan
1 cost 400000000 after 0 steps bake
2 cost 200000000 after steps music
3 cost 200000000 after steps film
4 cost 1000000 after 0 steps icon
END
}

# This name is a character that's used to escape bytes in arguments. Bytes that aren't UTF-8 name no
# step. --first may also come before the files.
first_matches_a_name_byte_for_byte() {
  odd=$(printf '\364\217\273\277')
  printf 'a 900000\n%s 800000\n' "$odd" > graph
  "$PROGRAM" --first "$odd" graph bundles --no-run > report
  grep -qx "0 cost 800000 after steps $odd" bundles
  [ "$("$PROGRAM" graph bundles --first "$(printf '\377')" 2> report || echo $?)" = 2 ]
}

lost_report_gives_exit_code_3_on_either_stream() {
  printf 'a 5\nb 7 a\n' > graph
  [ "$("$PROGRAM" graph bundles > /dev/full 2> report || echo $?)" = 3 ]
  [ "$("$PROGRAM" graph /dev/stdout > bundles 2> /dev/full || echo $?)" = 3 ]
}

check readme_example_runs_as_shown
check default_options_work
check order_of_the_runs_leaves_the_checksum_alone
check first_matches_a_name_byte_for_byte
if [ -w /dev/full ]; then check lost_report_gives_exit_code_3_on_either_stream; fi
