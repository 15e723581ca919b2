# For scripts that have set `top` to the project's folder, and PROGRAM to the built program.

# try_shape SHAPE COUNT MOST_BUNDLES
# Bundles a made-up graph, runs both versions on real threads, and checks what was written.
try_shape() {
  sh "$top/examples/make-graph.sh" "$1" "$2" > graph
  "$PROGRAM" graph bundles --handoff 1000 --slack 10% --threads 4 --runs 1 > report
  awk -v handoff=1000 -v percent=10 -f "$top/test/check-bundles.awk" graph bundles

  steps=$(wc -l < graph)
  bundles=$(wc -l < bundles)
  echo "$1: $steps steps in $bundles bundles"
  [ "$bundles" -le "$3" ]
  tr -d , < report | grep -q "^Bundling saved $((steps - bundles)) of $((steps)) handoffs"
  grep -q '^Every step had the same result in every run' report
}

# try_first NAME
# Checks that --first only moves the bundles of `graph`. They're left in `moved`.
try_first() {
  "$PROGRAM" graph bundles --threads 4 --runs 1 > report
  "$PROGRAM" graph moved --threads 4 --runs 1 --first "$1" > moved-report
  awk -v name="$1" -f "$top/test/move-first.awk" bundles | cmp moved -
  sed '/threads, best of/,/^One thread/d' report > untimed
  sed '/threads, best of/,/^One thread/d' moved-report | cmp untimed -
}

# try_cores GRAPH CORES [--no-run]
# Chooses a plan, and checks the winner's build time, and that its slack alone writes the same file.
# It leaves the winner's name in `winner`.
try_cores() {
  "$PROGRAM" "$1" chosen --cores "$2" --runs 1 ${3-} > report
  [ $# = 3 ] || grep -q '^Every step had the same result in every run' report
  winner=$(sed -n 's/^Chose \(.*\)\.$/\1/p' report)
  echo "$2 cores: chose $winner"
  expect_build_time "$winner" chosen "$2"
  if [ "$winner" != steps ]; then
    "$PROGRAM" "$1" same --slack "${winner#slack }" --no-run > /dev/null
    cmp chosen same
  fi
}

# expect_build_time ROW FILE CORES
expect_build_time() {
  estimate=$(awk -v handoff=1000 -v cores="$3" -f "$top/test/build-time.awk" "$2")
  tr -d , < report | grep -q "^$1  .* $estimate\$"
}
