# Checks a bundles file against its graph, sharing no code with the program.
# usage: awk -v handoff=NS -v percent=N -f check-bundles.awk GRAPH BUNDLES
# The graph has to be in dependency order, with no comments.

function refuse(why) { print FILENAME ":" FNR ": " why; failed = 1; exit 1 }

NR == FNR {
  start = 0
  for (i = 3; i <= NF; i++) if (step_end[$i] > start) start = step_end[$i]
  step_end[$1] = start + handoff + $2
  if (step_end[$1] > path_before) path_before = step_end[$1]
  line_of[$1] = $0
  unplaced++
  next
}

{
  bundle = FNR - 1
  if ($1 != bundle || $2 != "cost" || $4 != "after") refuse("not a bundle's line")

  start = 0
  for (i = 5; i <= NF && $i != "steps"; i++) {
    if ($i >= bundle) refuse("it waits for a later bundle, so there may be a circle")
    last_waiter[$i] = FNR
    if (bundle_end[$i] > start) start = bundle_end[$i]
  }

  if (i >= NF) refuse("it has no steps")
  cost = 0
  for (i++; i <= NF; i++) {
    if (!($i in line_of) || $i in home) refuse($i " is unknown, or in two places")
    words = split(line_of[$i], word, " ")
    cost += word[2]
    for (k = 3; k <= words; k++) {
      if (!(word[k] in home)) refuse($i " comes before " word[k])
      other = home[word[k]]
      if (other != bundle && last_waiter[other] != FNR) refuse($i " doesn't wait for " word[k])
    }
    home[$i] = bundle
    unplaced--
  }

  if (cost != $3) refuse("its cost is wrong")
  bundle_end[bundle] = start + handoff + cost
  if (100 * bundle_end[bundle] > (100 + percent) * path_before) refuse("it ends too late")
}

END { if (!failed && unplaced != 0) refuse(unplaced " steps are in no bundle") }
