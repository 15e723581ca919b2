#!/bin/sh
# Runs the built program, $PROGRAM, on a million steps, and on a smaller graph of each other shape.
# The most bundles allowed are a little over what merging gives today.
set -eu
top=$(dirname "$0")/..
. "$top/test/try-shape.inc"

try_shape assets 1000000 25000

# They end in a single step, so the rule for steps that nothing needs mustn't change their bundles.
[ "$(cksum < bundles)" = "3931634701 12143004" ]
try_cores graph 4

# One archive first. It waits for 432 bundles. The same plan wins, but moving it changes its time.
try_first pack.90000
sed -n 433p moved | grep -q ' pack\.90000\( \|$\)'
"$PROGRAM" graph moved --cores 4 --first pack.90000 --no-run > report
awk -v name=pack.90000 -f "$top/test/move-first.awk" chosen | cmp moved -
expect_build_time "$winner" moved 4

# 28 hours of slack, for a second's work, is never the reason for a refusal.
"$PROGRAM" graph roomy --slack 100000000000000 --no-run > report
grep -q '^refused: could exceed the slack  *0$' report

# A real pipe gets the same bundles, and nothing else.
"$PROGRAM" graph /dev/stdout --runs 1 2> report | cmp bundles -
grep -q '^Every step had the same result in every run' report

# The same million steps, with a comment on each line, and each of the other line endings.
for ending in '\r' '\r\n'; do
  awk -v ORS="$ending" '{ print $0, "# a note" }' graph > other
  "$PROGRAM" other same --no-run > report
  cmp bundles same
done

# The same million steps, from the last line to the first, and with times that need 64 bits.
awk '{ $2 = $2 "00000"; print }' graph > slow
awk '{ line[NR] = $0 } END { for (i = NR; i > 0; i--) print line[i] }' slow > backward
"$PROGRAM" backward bundles --handoff 100000000 --no-run > report
awk -v handoff=100000000 -v percent=10 -f "$top/test/check-bundles.awk" slow bundles

try_shape layers 30000 5400
try_first s20000
try_shape grid 30000 1500
try_shape tangle 30000 2800
try_first s20000
try_shape tree 30000 1000
try_shape chain 30000 1
try_shape fan 30000 8100

# Steps start in the file's order, which here isn't a dependency order.
sh "$top/examples/make-graph.sh" tangle 30000 | sort > sorted
try_cores sorted 16
expect_build_time steps sorted 16

# These steps are too long to merge, and the cores are never all busy, so they win as they are.
sh "$top/examples/make-graph.sh" grid 30000 | awk '{ $2 = $2 "00000"; print }' > graph
sort graph > sorted
try_cores sorted 200 --no-run
[ "$winner" = steps ]
awk -v handoff=1000 -v percent=0 -f "$top/test/check-bundles.awk" graph chosen

# Far more threads than cores, and most of them asleep at any time.
sh "$top/examples/make-graph.sh" grid 30000 > graph
"$PROGRAM" graph bundles --threads 256 --runs 1 > report
grep -q '^Every step had the same result in every run' report

# The order of the runs doesn't affect the results. slow/speedup.sh checks this graph's times.
printf '%s\n' 'music 200000000' 'film 200000000' 'scan 1000000' 'bake 400000000 scan' \
  'icon 1000000 scan' > graph
"$PROGRAM" graph /dev/stdout --threads 2 --runs 1 --first bake > bundles 2> report
grep -q 'checksum f2deaeeb1314e3ed' report
cmp bundles - << END
0 cost 1000000 after steps scan
1 cost 400000000 after 0 steps bake
2 cost 200000000 after steps music
3 cost 200000000 after steps film
4 cost 1000000 after 0 steps icon
END

printf 'a 5\nb 7 a\n' > graph
"$PROGRAM" graph bundles > report
grep -qx '0 cost 12 after steps a b' bundles

# A name may hold a character that's used to escape bytes in arguments, and --first may come before
# the files. Bytes that aren't UTF-8 name no step.
odd=$(printf '\364\217\273\277')
printf 'a 900000\n%s 800000\n' "$odd" > graph
"$PROGRAM" --first "$odd" graph bundles --no-run > report
grep -qx "0 cost 800000 after steps $odd" bundles
[ "$("$PROGRAM" graph bundles --first "$(printf '\377')" 2> report || echo $?)" = 2 ]

# A report that can't be written gives exit code 3, whichever stream it was for.
if [ -w /dev/full ]; then
  [ "$("$PROGRAM" graph bundles > /dev/full 2> report || echo $?)" = 3 ]
  [ "$("$PROGRAM" graph /dev/stdout > bundles 2> /dev/full || echo $?)" = 3 ]
fi
