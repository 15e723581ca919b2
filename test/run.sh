#!/bin/sh
# Runs the built program, $PROGRAM, on a small graph.
set -eu

printf 'a 5\nb 7 a\n' > graph
"$PROGRAM" graph --handoff 10 | grep -qx '2 steps, critical path 32 ns'
