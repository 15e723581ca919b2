# Reviews

## 2027-01-09, of commit 7a04431

### Bug: a tiny final result is held up by a long step that it doesn't need
With the default options, and also with `--slack 0` or `--cores 4`, this graph

    load 20
    bake 10000000000
    icon 20 load
    menu 50000 load bake
    level 10000000000 bake

becomes

    0 cost 10000000000 after steps bake
    1 cost 10000000000 after 0 steps level
    2 cost 50040 after 0 steps load icon menu

`icon` needs only `load`, and could be done in 2 microseconds. Now it can't start for 10 seconds,
which is ten million handoffs. `--first icon` doesn't help, since `bake` still has to come first.

**The right answer** has `icon` in a bundle that neither holds `bake` nor waits for it, as it does
if the line for `level` is left out. NOTES.md says that a merge which would hold a result up by more
than 200 handoffs is left out, even if there's slack for it. Its one exception is what passes only
between the two parts, and `icon` passes to nothing. The test "a long step isn't put in the way of
steps that don't need it" asks the same for a step that has no users.

The long step can also end up in the very same bundle:

    scan 1000
    load 200 scan
    icon 20 load
    movie 10000000000 load

becomes `0 cost 10000001220 after steps scan load icon movie`, so `icon`'s bundle takes 10 seconds.
With the last two lines swapped, `icon` gets a bundle of its own, which is right.

It happened in 7% of 25,000 random graphs that mix tiny and long steps. SPEC.md's rules still hold
in these plans: the harm is to whoever is waiting for the small result.

### For the owner to decide
1. **Should a merge be allowed to make work wait that could have run beside a long step?** NOTES.md
   allows it if the result "passes only between the two parts", but it can slow the whole build:

       awk 'BEGIN { print "bake 200000000"; print "level 200000000 bake"
         for (i = 0; i < 4000; i++) { print "tex" i, 150000; print "use" i, 150000, "tex" i, "bake" } }'

   Each `tex` joins its `use`, so nothing can run beside `bake`. On four threads the bundles took
   684 ms and the steps 497 ms, and `--slack 0` was no better. The runs show the loss, but with
   `--no-run` the report only shows an unchanged critical path. `--cores 4` keeps the steps unmerged.
2. **Should `--first` ever be refused because of `--cores`?** This is the open question in NOTES.md.
   The ticket says that `--first` works with every other option, but with `--cores 2 --first menu`,

       long 3000000
       a 1000000
       b 1000000
       menu 1000000 a b

   exits with 2 and writes nothing, since the build would take 4.0 ms and not 3.0. That's the price
   of having `menu` first, and `--first menu` alone pays it without a word. A script that passes both
   options will fail for some names and not others. It happened in 0.4% of the random graphs below,
   and in none of 48 tries on the million assets.

### What else was tried, and found right
- About 21,000 random graphs of up to 2,000 steps, and 700 dense or large ones of up to 70,000,
  against a separate model of the rules, the build time, the choice and the move. They had shuffled
  lines, mixed endings, odd names, ties, costs of 0, and times around 2^32 and up to 2^60.
- A million steps in 16 new shapes, also with 256 threads, and with `--cores` and `--first`
  together. The slowest took 10 seconds, for 30 million needs. On the shapes in
  examples/make-graph.sh, both options stayed within the time and memory that NOTES.md gives.
- The largest graph file that's accepted (2^32 - 4 bytes), and one byte more.
- Writing over the graph through a link, a hard link, standard input and `>>`; the bundles piped
  back in; a full disk, a closed output, bad paths, bad options, circles, and text that isn't UTF-8.
