#!/bin/sh
# Runs the built program on a million steps of each shape: plainly, with --first and with --cores.
# usage: million.sh PROGRAM
set -eu
top=$(cd "$(dirname "$0")/.." && pwd)
PROGRAM=$(realpath "$1")
. "$top/test/checks.inc"

# try_shape SHAPE MOST_BUNDLES FIRST_STEP
try_shape() {
  check shape_is_bundled "$1" 1000000 "$2"
  check first_only_moves_bundles "$1" 1000000 "$3"
  check choice_is_as_reported "$1" 1000000 4
}

try_shape assets 25000 pack.90000
try_shape layers 170000 s750000
try_shape grid 60000 s750000
try_shape tangle 100000 s750000
try_shape tree 32000 s750000
try_shape chain 1 s750000
try_shape fan 270000 s750000
