#!/bin/sh
# Runs the built program, $PROGRAM, on a small graph.
set -eu

printf 'a 5\nb 7 a\n' > graph
"$PROGRAM" graph bundles > report
grep -qx '0 cost 12 after steps a b' bundles
