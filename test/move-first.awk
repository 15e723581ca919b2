# Prints what --first should make of a bundles file, sharing no code with the program.
# usage: awk -v name=STEP -f move-first.awk BUNDLES

{
  bundle = NR - 1
  cost[bundle] = $3
  for (i = 5; $i != "steps"; i++) {
    wait[bundle, ++wait_count[bundle]] = $i
    user[$i, ++user_count[$i]] = bundle
  }
  steps[bundle] = substr($0, index($0, " steps"))
  if (index(steps[bundle] " ", " " name " ")) to_visit[left = 1] = bundle
}

END {
  while (left) {
    bundle = to_visit[left--]
    if (moves[bundle]++) continue
    for (i = 1; i <= wait_count[bundle]; i++) to_visit[++left] = wait[bundle, i]
  }

  for (bundle = 0; bundle < NR; bundle++) if (moves[bundle]) order[count++] = bundle
  for (bundle = 0; bundle < NR; bundle++) if (!moves[bundle]) order[count++] = bundle

  # Each bundle hands its new number to those that wait for it, so they get theirs in rising order.
  for (number = 0; number < NR; number++) {
    bundle = order[number]
    printf "%d cost %s after", number, cost[bundle]
    for (i = 1; i <= given[bundle]; i++) printf " %d", wait[bundle, i]
    print steps[bundle]
    for (i = 1; i <= user_count[bundle]; i++) {
      waiter = user[bundle, i]
      wait[waiter, ++given[waiter]] = number
    }
  }
}
