# Notes

## Rules that must always hold
1. Every step is in exactly one bundle.
2. The bundles never depend on each other in a circle.
3. No dependency is lost: a step never runs before one that it needs.
4. Merging never stretches the estimated critical path beyond the slack that I allowed. With
   `--cores`, a slack that I give is never exceeded, and if I give none, the limit is the chosen
   one.
5. Whatever the slack, no merge holds up a step that nothing needs by more than 200 handoffs, or 100
   for siblings. Nor does one hold up another result by more, or need an input that much sooner,
   though along an edge those two may be up to a handoff over. What passes only between the two
   parts doesn't count, so a plain chain is merged however long its steps are. The limits are for
   each merge, and several may add up to more.
6. A graph with a mistake in it is refused, and my files are left as they were.
7. A graph gives the same bundles, checksum and messages whichever of the three line endings it's
   saved with.
8. When I send the bundles to standard output, as `/dev/stdout` or `/dev/fd/1`, nothing else goes
   there.
9. With `--cores`, the bundles written have the build time reported for the winner. That's never
   longer than the steps' own, or than that of the bundles I'd get without `--cores`. With
   `--first`, all of those are as moved, and adding `--cores` never causes a refusal.
10. Giving the chosen slack as `--slack`, without `--cores` but with the same `--first`, writes the
    very same bundles.
11. With `--first`, every bundle above the named step's is one that it waits for, directly or
    through others.
12. Moving a bundle never changes which steps it holds, or which bundles it waits for.
13. Both runs give every step the same result.
14. No run on the pool starts a job while an earlier one is ready and waiting. Bundles go by their
    written number, and steps by their order in the graph file, even with `--first`.
15. Each version's reported time is the best of its own runs.

## Other rules

### The files
- A name is any UTF-8 without spaces or `#`. A need that's listed twice counts once. An empty graph
  has no bundles.
- LF, CR LF and a CR alone each end a comment, and count as one ending in a message's line number.
- A byte-order mark that isn't at the start of a line is part of a word, even after a space that
  begins the line.
- The graph file has to be under 4 GiB. The total cost, the total of the handoffs and the slack can
  each be at most 2^60 nanoseconds, and a handoff is at least 1.
- The bundles file is replaced all at once, before the runs, and can't be the graph file. So
  `/dev/stdin /dev/stdout` is refused at a terminal, where both are the same device.
- Only `/dev/stdout` and `/dev/fd/1`, spelled just so, move the report to standard error.
  /proc/self/fd/1 and links to /dev/stdout don't.
- A report that can't be written gives exit code 3, whichever stream it was for.

### Merging
- No merge exceeds the slack in the hope that later ones will win it back. So two chains that need
  each other at every step aren't merged at all with `--slack 0`.
- Steps are siblings if they need the same bundle, are needed by the same one, or have no needs or
  no users at all.
- The check on a merge is cautious. It may refuse one that a search of the whole graph would allow,
  and a merge that's refused in several rounds is counted in each. One that could both close a
  circle and end too late is only counted as a circle.
- The same graph file and options always give the same bundles and the same checksum, whatever the
  machine, `--threads` or `--no-run`. Putting its lines or needs in another order may change both.

### `--cores`
- In the estimate of the build time, a job holds one of the cores for a handoff plus its cost. It's
  ready once all that it needs have ended, and a free core takes the first ready job, in the order
  of rule 14. Jobs that end at the same moment all end before any starts. The build time is when the
  last ends, or 0 with no jobs.
- Any of the eight slacks that's over 2^60 nanoseconds is left out. With `--slack`, those whose
  longest allowed path is shorter than that slack's are tried, and then that slack.
- As bundles, the unmerged steps are numbered in the order that they start in the estimate, and
  those that start together in the graph file's order. Any move comes after that. Each lists its
  waits in rising order. If they win, the report counts no merges or refusals, and the longest
  allowed is their own critical path.
- The report begins as it would with the winner's slack alone. What was tried comes next, before the
  runs. Slacks and the number of cores have no commas, so that I can paste them.
- A million steps take about as long as trying the eight slacks by hand, or less, and at most twice
  the memory of one try.

### `--first`
- The name may begin with a dash. If it isn't a step's and the graph also has a mistake, it's the
  mistake that's reported.
- The move adds little to the time that a million steps take.

### The runs
- A step's made-up work is one turn of a short loop for each nanosecond of its cost, so a run takes
  about as long as the costs say.
- Each job makes its own trip through one shared queue, and that counts as one handoff, whichever
  thread takes it. The pool never hands out several at once, since that trip is what's measured.
- The times include starting the threads, but not merging or laying out the jobs.
- The one thread with no pool has no jobs to choose from, and just works out each step after its
  needs.
