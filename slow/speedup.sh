#!/bin/sh
# Checks that the runs show what a good order gains. It takes real times, on two idle cores.
# usage: speedup.sh PROGRAM
set -eu

# On two threads, the steps take 600 ms in the file's order, and the bundles 400 ms by number.
printf 'music 200000000\nfilm 200000000\nscan 1000000\nbake 400000000 scan\nicon 1000000 scan\n' |
  "$1" /dev/stdin /dev/null --threads 2 --first bake |
  awk '/times as fast/ { print; ratio = $(NF - 3) } END { exit !(1.4 <= ratio && ratio <= 1.6) }'
