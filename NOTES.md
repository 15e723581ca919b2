# Notes

## Open questions
None.

## Rules that must always hold
1. Every step is in exactly one bundle.
2. The bundles never depend on each other in a circle.
3. No dependency is lost: a step never runs before one that it needs.
4. Merging never stretches the estimated critical path beyond the slack that I allowed. With
   `--cores`, a slack that I give is never exceeded, and if I give none, the limit is the chosen
   one.
5. Both runs give every step the same result.
6. A graph with a mistake in it is refused, and my files are left as they were.
7. A graph gives the same bundles, checksum and messages whichever of the three line endings it's
   saved with.
8. When I send the bundles to standard output, as `/dev/stdout` or `/dev/fd/1`, nothing else goes
   there.
9. Each version's reported time is the best of its own runs.
10. With `--cores`, the bundles written have the build time reported for the winner. That's never
    longer than the steps' own, or than that of the bundles I'd get without `--cores`. With
    `--first`, all of those are as moved.
11. Giving the chosen slack as `--slack`, without `--cores` but with the same `--first`, writes the
    very same bundles.
12. With `--first`, every bundle above the named step's is one that it waits for, directly or
    through others.
13. Moving a bundle never changes which steps it holds, or which bundles it waits for.
14. No merge holds up a step that nothing needs by more than 200 handoffs.
15. No run starts a job while an earlier one is ready and waiting.
16. Adding `--cores` to `--first` never causes a refusal or a slower estimated build.

## Other rules
- In the estimate of the critical path, a bundle takes one handoff plus its steps' costs. It starts
  when every bundle that it needs has ended, and there are as many threads as it takes. The path
  before merging is the same estimate, with each step as a bundle of its own.
- The slack is measured from the path before any merging, so many small stretches can't add up to
  more.
- No merge exceeds the slack in the hope that later ones will win it back. So two chains that need
  each other at every step aren't merged at all with `--slack 0`.
- Each job makes its own trip through one shared queue, since that trip is what the runs measure.
  The pool never hands out several at once.
- In the runs, a free thread takes the first ready job, as in the estimate: bundles by their written
  number, and steps by their order in the graph file, even with `--first`. The one thread with no
  pool has no jobs to choose from, and just works out each step after its needs.
- The check on a merge is cautious. It may refuse one that a search of the whole graph would allow,
  and a merge that's refused in several rounds is counted in each. One that could both close a
  circle and end too late is only counted as a circle.
- Steps are siblings if they need the same bundle, are needed by the same one, or have no needs or no
  users at all.
- Only small merges are made, so that a long step can still run beside other work. One that would
  hold a result up by more than 200 handoffs, or 100 for siblings, is left out even if there's slack
  for it. So is one that would need an input that much sooner. What passes only between the two
  parts doesn't count, so a plain chain is merged however long its steps are.
- The result of a step that nothing needs always counts, whatever else its bundle holds. Those
  limits are for each merge, so several merges together may hold it up by more.
- The same graph file and options always give the same bundles and the same checksum. Putting its
  lines or needs in another order may change both.
- A step's made-up work is one turn of a short loop for each nanosecond of its cost, so a run takes
  about as long as the costs say.
- A handoff is one job taken from the pool's queue, whichever thread takes it. The times include
  starting the threads, but not merging or laying out the jobs.
- LF, CR LF and a CR alone each end a comment too, and count as one ending in a message's line number.
- Any byte-order marks at the start of a line are ignored. Anywhere else, even after a space that
  begins the line, they're part of the word.
- A name is any UTF-8 without spaces or `#`. A need that's listed twice counts once. An empty graph
  has no bundles.
- The graph file has to be under 4 GiB. The total cost, the total of the handoffs and the slack can
  each be at most 2^60 nanoseconds, and a handoff is at least 1.
- The bundles file is replaced all at once, before the runs, and can't be the graph file. So
  `/dev/stdin /dev/stdout` is refused at a terminal, where both are the same device.
- A report that can't be written gives exit code 3, on standard error as on standard output.
- Only `/dev/stdout` and `/dev/fd/1`, spelled just so, move the report to standard error. With
  /proc/self/fd/1, or a link to /dev/stdout, the report still follows the bundles.
- In the estimate of the build time, a job holds one of the `--cores` for a handoff plus its cost.
  It's ready once all that it needs have ended. A free core takes the first ready job: steps go by
  their order in the graph file, and bundles by number. Jobs that end at the same moment all end
  before any starts. The build time is when the last ends, or 0 with no jobs.
- `--cores` leaves out any of its eight slacks that's over 2^60 nanoseconds. With `--slack`, it
  tries those whose longest allowed path is shorter than that slack's, and then that slack. Too
  large a `--slack` is refused, as it is without `--cores`.
- Of plans with the same build time, the one with the fewest jobs wins, and then the one tried
  first.
- If the unmerged steps win, each is a bundle of its own. They're numbered in the order that they
  start in the estimate, and those that start together in the graph file's order. Each lists its
  waits in rising order. The report counts no merges or refusals, and the longest allowed is their
  own critical path.
- With `--cores`, the report begins as it would with the winner's slack alone. What was tried comes
  next, before the runs. Slacks and the number of cores have no commas, so that I can paste them.
- Neither `--threads`, `--no-run` nor the machine that I plan on affects the choice.
- With `--cores`, a million steps take about as long as trying the eight slacks by hand, or less,
  and at most twice the memory of one try.
- `--first` moves the named step's bundle, and all that it waits for, to the top. Those that move
  keep their order, and so do the rest. All are numbered afresh from 0, and list their waits in
  rising order. It comes after merging, which takes no notice of it.
- With `--first` and `--cores`, every plan that's tried is moved, and then estimated. The unmerged
  steps are numbered as above before they're moved. Ties go the same way as without `--first`.
- The name after `--first` has to match a step's byte for byte, and may begin with a dash. Any other
  gives exit code 2 and writes nothing, but a mistake in the graph is reported first.
- With `--first`, a million steps take little longer.
