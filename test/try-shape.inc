# For scripts that have set `top` to the project's folder, and PROGRAM to the built program.

# try_shape SHAPE COUNT MOST_BUNDLES
# Bundles a made-up graph, runs both versions on real threads, and checks what was written.
try_shape() {
  sh "$top/examples/make-graph.sh" "$1" "$2" > graph
  "$PROGRAM" graph bundles --handoff 1000 --slack 10% --threads 4 --runs 1 > report
  awk -v handoff=1000 -v percent=10 -f "$top/test/check-bundles.awk" graph bundles

  steps=$(wc -l < graph)
  bundles=$(wc -l < bundles)
  echo "$1: $steps steps in $bundles bundles"
  [ "$bundles" -le "$3" ]
  tr -d , < report | grep -q "^Bundling saved $((steps - bundles)) of $((steps)) handoffs"
  grep -q '^Every step had the same result in every run' report
}
