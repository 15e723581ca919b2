# What the scripts here and in slow/ share. They set `top` to the full path of the project's folder,
# and PROGRAM to that of the built program.

graphs=$(mktemp -d)
trap 'rm -r "$graphs"' EXIT

# check FUNCTION [ARGUMENT...]
# Runs a check in an empty folder of its own, so that it can't rely on what another has left. If it
# fails, this says which it was, and `set -e` ends the script.
check() (
  title=$*
  scratch=$(mktemp -d)
  trap '[ $? = 0 ] || echo "FAILED: $title" >&2; rm -r "$scratch"' EXIT
  cd "$scratch"
  "$@"
)

# make_graph SHAPE COUNT
# Prints a made-up graph. A large one takes a while to make, so each is only made once.
make_graph() {
  [ -f "$graphs/$1-$2" ] || sh "$top/examples/make-graph.sh" "$1" "$2" > "$graphs/$1-$2"
  cat "$graphs/$1-$2"
}

# Copies a graph from standard input, with every cost 100,000 times as high.
lengthen_steps() { awk '{ $2 = $2 "00000"; print }'; }

# expect_valid_bundles GRAPH BUNDLES HANDOFF PERCENT
expect_valid_bundles() {
  awk -v handoff="$3" -v percent="$4" -f "$top/test/check-bundles.awk" "$1" "$2"
}

# expect_same_results REPORT
expect_same_results() { grep -q '^Every step had the same result in every run' "$1"; }

# expect_moved NAME BEFORE AFTER
expect_moved() { awk -v name="$1" -f "$top/test/move-first.awk" "$2" | cmp "$3" -; }

# expect_build_time REPORT ROW FILE CORES
expect_build_time() {
  estimate=$(awk -v handoff=1000 -v cores="$4" -f "$top/test/build-time.awk" "$3")
  tr -d , < "$1" | grep -q "^$2  .* $estimate\$"
}

# winner_in REPORT
winner_in() { sed -n 's/^Chose \(.*\)\.$/\1/p' "$1"; }

# expect_true_choice GRAPH CORES BUNDLES REPORT
# The bundles that --cores wrote have the winner's build time, and its slack alone writes the same.
expect_true_choice() {
  winner=$(winner_in "$4")
  echo "$2 cores: chose $winner"
  expect_build_time "$4" "$winner" "$3" "$2"
  if [ "$winner" != steps ]; then
    "$PROGRAM" "$1" by-slack --slack "${winner#slack }" --no-run > /dev/null
    cmp "$3" by-slack
  fi
}

# The rest are whole checks of a made-up graph, on real threads.

# shape_is_bundled SHAPE COUNT MOST_BUNDLES
# Give it a little over the number of bundles that merging makes today.
shape_is_bundled() {
  make_graph "$1" "$2" > graph
  "$PROGRAM" graph bundles --handoff 1000 --slack 10% --threads 4 --runs 1 > report
  expect_valid_bundles graph bundles 1000 10
  expect_same_results report

  steps=$(wc -l < graph)
  bundles=$(wc -l < bundles)
  echo "$1: $steps steps in $bundles bundles"
  [ "$bundles" -le "$3" ]
  tr -d , < report | grep -q "^Bundling saved $((steps - bundles)) of $((steps)) handoffs"
}

# first_only_moves_bundles SHAPE COUNT NAME
first_only_moves_bundles() {
  make_graph "$1" "$2" > graph
  "$PROGRAM" graph bundles --threads 4 --runs 1 > report
  "$PROGRAM" graph moved --threads 4 --runs 1 --first "$3" > moved-report
  expect_moved "$3" bundles moved
  sed '/threads, best of/,/^One thread/d' report > untimed
  sed '/threads, best of/,/^One thread/d' moved-report | cmp untimed -
}

# choice_is_as_reported SHAPE COUNT CORES
choice_is_as_reported() {
  make_graph "$1" "$2" > graph
  "$PROGRAM" graph chosen --cores "$3" --runs 1 > report
  expect_same_results report
  expect_true_choice graph "$3" chosen report
}
