#!/bin/sh
# Runs the built program on a million steps of each shape: plainly, with --first and with --cores.
# usage: million.sh PROGRAM
set -eu
top=$(cd "$(dirname "$0")/.." && pwd)
PROGRAM=$(realpath "$1")
. "$top/test/try-shape.inc"

scratch=$(mktemp -d)
trap 'rm -r "$scratch"' EXIT
cd "$scratch"

try_shape assets 1000000 25000
try_first pack.90000
try_cores graph 4
try_shape layers 1000000 170000
try_first s750000
try_cores graph 4
try_shape grid 1000000 60000
try_first s750000
try_cores graph 4
try_shape tangle 1000000 100000
try_first s750000
try_cores graph 4
try_shape tree 1000000 32000
try_first s750000
try_cores graph 4
try_shape chain 1000000 1
try_first s750000
try_cores graph 4
try_shape fan 1000000 270000
try_first s750000
try_cores graph 4
