# Prints the build time of a graph or a bundles file, sharing no code with the program.
# usage: awk -v handoff=NS -v cores=N -f build-time.awk FILE
# The file can have no comments or blank lines.

# `ready` is a binary heap of line numbers.
function add_ready(job,   at) {
  for (at = ++ready_count; at > 1 && ready[int(at / 2)] > job; at = int(at / 2))
    ready[at] = ready[int(at / 2)]
  ready[at] = job
}

function take_ready(   first, last, at, child) {
  first = ready[1]
  last = ready[ready_count--]
  for (at = 1; (child = 2 * at) <= ready_count; at = child) {
    if (child < ready_count && ready[child + 1] < ready[child]) child++
    if (ready[child] > last) break
    ready[at] = ready[child]
  }
  ready[at] = last
  return first
}

{
  is_bundle = $2 == "cost"
  name[NR] = $1
  cost[NR] = is_bundle ? $3 : $2
  for (i = is_bundle ? 5 : 3; i <= NF && !(is_bundle && $i == "steps"); i++) {
    user[$i, ++user_count[$i]] = NR
    unmet[NR]++
  }
  if (!unmet[NR]) add_ready(NR)
}

END {
  for (;;) {
    next_end = -1
    for (core = 1; core <= cores; core++) {
      if (!job[core] && ready_count) {
        job[core] = take_ready()
        end[core] = now + handoff + cost[job[core]]
      }
      if (job[core] && (next_end < 0 || end[core] < next_end)) next_end = end[core]
    }
    if (next_end < 0) break

    now = next_end
    for (core = 1; core <= cores; core++) {
      if (!job[core] || end[core] != now) continue
      ended = name[job[core]]
      for (i = 1; i <= user_count[ended]; i++)
        if (!--unmet[user[ended, i]]) add_ready(user[ended, i])
      job[core] = 0
    }
  }
  printf "%.0f\n", now
}
