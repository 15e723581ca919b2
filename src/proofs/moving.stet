// Why moved bundles are the same ones, and why the wanted one waits for all that are above it.
part of moving

// Whether one of the bundles that move waits for this one.
spec fn is_needed(bundles: Dag, moves: [Bool], bundle: Int) -> Bool {
  any user in 0..moves.size {
    moves[user] and any need in bundles.needs.listed(user) { need == bundle }
  }
}

spec fn lists_each_once(order: [u32]) -> Bool {
  order.all_distinct(bundle => bundle)
    and (every bundle in order { bundle < order.size })
    and every bundle in 0..order.size { lists(order, bundle) }
}

spec fn lists(order: [u32], bundle: Int) -> Bool {
  any each in order { each == bundle }
}

// `unsorted` is the moved bundles before their waits are sorted.
proof fn keeps_waits(before: Dag, order: [u32], unsorted: Dag, move: Move) {
  require before.needs_come_first(), lists_each_once(order)
  require order.size == move.number_of.size == before.size() == unsorted.size()
  require every bundle in order { order.get(move.number_of[bundle]) == bundle }
  require move.bundles.costs == unsorted.costs
  require every at in 0..order.size { before.costs.get(order[at]) == unsorted.costs[at] }
  require every number in 0..order.size {
    (now, then) = (unsorted.needs.listed(number), before.needs.listed(order[number]))
    now.size == then.size and every at in 0..now.size {
      if then[at] < order.size { move.number_of[then[at]] == now[at] }
    }
  }

  require every number in 0..order.size {
    is_permutation(move.bundles.needs.listed(number), unsorted.needs.listed(number))
  }

  claim move.only_renumbers(before)

  prove every bundle, number in move.number_of {
    unsorted.needs.listed(number)
      == before.needs.listed(bundle).map(need => move.number_of.get(need) else 0)
  }
}

// Each bundle that moves is needed by a later one that does, so following those ends at `wanted`.
proof fn leads_to_wanted(before: Dag, moves: [Bool], wanted: Int, move: Move, bundle: Int) {
  require before.needs_come_first(), move.only_renumbers(before), moves.size == before.size()
  require 0 <= wanted < moves.size, 0 <= bundle < moves.size, moves[bundle], bundle != wanted
  require every other in 0..moves.size {
    if moves[other] and other != wanted { is_needed(before, moves, other) }
  }

  decreases moves.size - bundle
  claim waits_within(
    move.bundles,
    move.number_of[wanted],
    move.number_of[bundle],
    moves.size - bundle,
  )

  user = range_list(0, moves.size)
      .first_where(each => moves[each] and any need in before.needs.listed(each) { need == bundle })
    else 0
  prove bundle < user < moves.size and moves[user]
  if user != wanted { leads_to_wanted(before, moves, wanted, move, user) }
  waits_through(
    move.bundles,
    move.number_of[wanted],
    move.number_of[user],
    move.number_of[bundle],
    moves.size - bundle,
  )
}

// `waits_for`, by a chain of at most `most` bundles, so that there's known to be room for one more.
spec fn waits_within(graph: Dag, user: Int, need: Int, most: Int) -> Bool {
  any chain: [u32] { chain.size <= most and graph.links(chain, need, user) }
}

proof fn waits_through(graph: Dag, last: u32, user: u32, need: u32, most: Int) {
  require user < graph.size(), need < graph.size(), graph.needs.listed(user).has(need)
  require 2 <= most <= graph.size(), user == last or waits_within(graph, last, user, most - 1)
  claim waits_within(graph, last, need, most)

  if user == last { is_shown_by(graph, last, need, most, [need, user]) }
  prove every chain: [u32] {
    if chain.size < most and graph.links(chain, user, last) {
      waits_within(graph, last, need, most)
    }
  } by {
    is_shown_by(graph, last, need, most, [need] + chain)
  }
}

proof fn is_shown_by(graph: Dag, user: Int, need: Int, most: Int, chain: [u32]) {
  claim if chain.size <= most and graph.links(chain, need, user) {
    waits_within(graph, user, need, most)
  }
}

// A bundle lists its steps in rising order, so it's enough that it has the same ones.
proof fn keeps_members(before: Plan, after: Plan, number_of: [u32], bundle: Int) {
  require after.bundles.size() == number_of.size == before.bundles.size()
  require number_of.all_distinct(number => number), 0 <= bundle < number_of.size
  require number_of[bundle] < number_of.size, after.bundle_of.size == before.bundle_of.size
  require every step, own in before.bundle_of { after.bundle_of[step] == number_of[own] }
  claim after.members.listed(number_of[bundle]) == before.members.listed(bundle)

  (now, then) = (after.members.listed(number_of[bundle]), before.members.listed(bundle))

  // No step has joined the bundle, and none has left it.
  prove every step in now { then.has(step) }
  prove every step in then { now.has(step) }
  same_members_sorted(now, then, (a, b) => a < b)
}
