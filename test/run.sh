#!/bin/sh
# Runs the built program, $PROGRAM, on a million steps, and on a smaller graph of each other shape.
# The most bundles allowed are a little over what merging gives today.
set -eu
top=$(dirname "$0")/..
. "$top/test/try-shape.inc"

try_shape assets 1000000 25000
try_shape layers 30000 5400
try_shape grid 30000 1500
try_shape tangle 30000 2800
try_shape tree 30000 1000
try_shape chain 30000 1
try_shape fan 30000 8100

printf 'a 5\nb 7 a\n' > graph
"$PROGRAM" graph bundles > report
grep -qx '0 cost 12 after steps a b' bundles
