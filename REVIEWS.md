# Reviews

The bugs in both reviews below have been fixed, and the owner has answered their questions. NOTES.md
has the rules that came of them.

## 2027-01-09, second review, of commit f4d888f
This looked where the review below didn't: at the runs, the report's figures, and interruptions. I
found no wrong bundles file and no lost data, but two parts of the report mislead.

### Bug 1: the runs don't start the bundles in the order that's written, so their time is wrong
With `--cores 2 --first bake --threads 2 --runs 5`, this graph

    music 200000000
    film 200000000
    scan 1000000
    bake 400000000 scan
    icon 1000000 scan

becomes the following, which is right. The report estimates 601 ms for the steps and 401 ms for it.

    0 cost 1000000 after steps scan
    1 cost 400000000 after 0 steps bake
    2 cost 200000000 after steps music
    3 cost 200000000 after steps film
    4 cost 1000000 after 0 steps icon

**The right answer** is a run of about 400 ms for the bundles, 1.5 times as fast as the steps. The
ticket for `--first` says that the build starts ready bundles by number, and that "the runs use the
bundles as they're written". A separate pool that goes by number, with the same made-up work, ran
this file in 396 ms, and the steps in 596 ms.

**The program** reported 588 ms for the steps and 586 ms for the bundles, and "ran 1.00 times as
fast". That's how long it takes if `bake` has to wait for `music` or `film`. Either option alone
also gives about 1.00. So the runs seem to show that the chosen plan gains nothing, and neither
README.md nor NOTES.md warns that they use another order. The gap can be wider:

    awk 'BEGIN { print "c0 10000000"
      for (i = 1; i < 20; i++) { print "c" i, 10000000, "c" i-1; print "x" i, 1000000, "c" i-1 }
      for (i = 0; i < 600; i++) print "w" i, 1000000 }'

With `--cores 4 --first c19 --threads 4`, the estimate is 205 ms and the separate pool took 203 ms,
but the report gave 489 ms, where one thread took 1,014.

### Bug 2: the report blames the slack for refusals that no slack could have caused
With `--slack 1000000000 --no-run`, this graph

    load 100
    mesh 100 load
    skin 100 load

gives `refused: could exceed the slack  1`. **The right answer** is 0. All three steps and their
handoffs come to 3,300 ns, so no merge could come near the 1,000,002,200 that's allowed. NOTES.md
says that the check is cautious, and counts a refusal in each round, which explains a count that's
too high. It doesn't explain naming a limit that can't be reached.

On the million assets of README.md, `--slack 100000000000000` (28 hours, for 1.1 seconds of work)
still reports 1,456,106 such refusals. So do `--slack 2000000000` and `--slack 10000%`. Someone who
wants fewer bundles is told to raise a slack that makes no difference. It happened in 58% of 4,000
random graphs of three to six steps, given a slack of 1,000 seconds. The bundles are right.

### For the owner to decide
1. **Should a byte-order mark be ignored at the start of any line?** It's only dropped at the start
   of the file, so it matters when two files that have one are joined with `cat`. If the second
   begins with `b 2`, a step that needs `b` gets "there is no step named b". If both begin with a
   step `a`, the repeat is accepted, as two steps whose names look the same. NOTES.md allows this,
   since a name is any UTF-8.
2. **Should a graph that's typed at a terminal be accepted?** There, `/dev/stdin /dev/stdout` exits
   with 2 and "the bundles would overwrite the graph", though nothing would be lost. Pipes work.

### What else was tried, and found right
- Three commands writing one bundles file at once, 150 kills at random moments, a limit on the
  file's size, a graph replaced as the command starts, and a slow pipe that doesn't block. The file
  was always the old one or a whole new one. A signal during the runs ends them at once.
- The pool on 800 random graphs, 20 runs each, with up to 40 threads held to 1, 2 or 4 cores. Also
  20,000 repeats, and 256 threads with only 20 files allowed open. Nothing hung or disagreed.
- The million assets give the same bundles and report with `STET_CORES` from 1 to 64.
- In 30,000 random graphs, the merges counted add up to the jobs saved, and no two bundles were
  left as a plain chain.
- A million steps in 12 more shapes, each with all eight slacks, `--cores` and `--first`. One merge
  took at most 3.4 seconds, and `--cores` kept to the time and memory in NOTES.md.
- Steps named `steps`, `after`, `--` and `--help`, control characters, a last line that's cut off
  before its cost, and badly written numbers.

## 2027-01-09, of commit 7a04431

### Bug: a tiny final result is held up by a long step that it doesn't need
With the default options, and also with `--slack 0` or `--cores 4`, this graph

    load 20
    bake 10000000000
    icon 20 load
    menu 50000 load bake
    level 10000000000 bake

becomes

    0 cost 10000000000 after steps bake
    1 cost 10000000000 after 0 steps level
    2 cost 50040 after 0 steps load icon menu

`icon` needs only `load`, and could be done in 2 microseconds. Now it can't start for 10 seconds,
which is ten million handoffs. `--first icon` doesn't help, since `bake` still has to come first.

**The right answer** has `icon` in a bundle that neither holds `bake` nor waits for it, as it does
if the line for `level` is left out. NOTES.md says that a merge which would hold a result up by more
than 200 handoffs is left out, even if there's slack for it. Its one exception is what passes only
between the two parts, and `icon` passes to nothing. The test "a long step isn't put in the way of
steps that don't need it" asks the same for a step that has no users.

The long step can also end up in the very same bundle:

    scan 1000
    load 200 scan
    icon 20 load
    movie 10000000000 load

becomes `0 cost 10000001220 after steps scan load icon movie`, so `icon`'s bundle takes 10 seconds.
With the last two lines swapped, `icon` gets a bundle of its own, which is right.

It happened in 7% of 25,000 random graphs that mix tiny and long steps. SPEC.md's rules still hold
in these plans: the harm is to whoever is waiting for the small result.

### For the owner to decide
1. **Should a merge be allowed to make work wait that could have run beside a long step?** NOTES.md
   allows it if the result "passes only between the two parts", but it can slow the whole build:

       awk 'BEGIN { print "bake 200000000"; print "level 200000000 bake"
         for (i = 0; i < 4000; i++) { print "tex" i, 150000; print "use" i, 150000, "tex" i, "bake" } }'

   Each `tex` joins its `use`, so nothing can run beside `bake`. On four threads the bundles took
   684 ms and the steps 497 ms, and `--slack 0` was no better. The runs show the loss, but with
   `--no-run` the report only shows an unchanged critical path. `--cores 4` keeps the steps unmerged.
2. **Should `--first` ever be refused because of `--cores`?** This is the open question in NOTES.md.
   The ticket says that `--first` works with every other option, but with `--cores 2 --first menu`,

       long 3000000
       a 1000000
       b 1000000
       menu 1000000 a b

   exits with 2 and writes nothing, since the build would take 4.0 ms and not 3.0. That's the price
   of having `menu` first, and `--first menu` alone pays it without a word. A script that passes both
   options will fail for some names and not others. It happened in 0.4% of the random graphs below,
   and in none of 48 tries on the million assets.

### What else was tried, and found right
- About 21,000 random graphs of up to 2,000 steps, and 700 dense or large ones of up to 70,000,
  against a separate model of the rules, the build time, the choice and the move. They had shuffled
  lines, mixed endings, odd names, ties, costs of 0, and times around 2^32 and up to 2^60.
- A million steps in 16 new shapes, also with 256 threads, and with `--cores` and `--first`
  together. The slowest took 10 seconds, for 30 million needs. On the shapes in
  examples/make-graph.sh, both options stayed within the time and memory that NOTES.md gives.
- The largest graph file that's accepted (2^32 - 4 bytes), and one byte more.
- Writing over the graph through a link, a hard link, standard input and `>>`; the bundles piped
  back in; a full disk, a closed output, bad paths, bad options, circles, and text that isn't UTF-8.
