// Moves a step's bundle to the top, with all that it waits for, so that a build starts with them.
part proofs/moving

import ./dag { Dag }
import ./plan { Plan }
import ./rows

// The bundles in their new order, and the new number of each old one.
pub data Move { bundles: Dag, number_of: List<u32> }

// Whether each bundle has a number of its own, under which it has the same cost and the same waits.
pub spec fn Move.only_renumbers(self, before: Dag) -> Bool {
  @bundles.size() == @number_of.size == before.size()
    and @number_of.all_distinct(number => number)
    and every bundle, number in @number_of {
      (now, then) = (@bundles.needs.listed(number), before.needs.listed(bundle))
      number < before.size()
        and @bundles.costs[number] == before.costs[bundle]
        and is_permutation(now, then.map(need => @number_of.get(need) else 0))
    }
}

// Returns the same plan, with only the order and the numbers of its bundles changed.
pub fn with_first(take plan: Plan, step: u32) -> Plan {
  spec before = old plan
  spec move = to_top(before.bundles, before.bundle_of[step])
  claim identical(result.steps, before.steps) and identical(result.bundles, move.bundles)
  claim result.handoff == before.handoff and result.limit == before.limit

  // Every bundle above the step's is one that it waits for.
  claim every above in 0..result.bundle_of[step] {
    result.bundles.waits_for(result.bundle_of[step], above)
  }

  // Each bundle has the same steps, in the same order, and waits for the same bundles.
  claim move.only_renumbers(before.bundles)
  claim every bundle, number in move.number_of {
    result.members.listed(number) == before.members.listed(bundle)
  }

  Move { bundles, number_of } = to_top(plan.bundles, plan.bundle_of[step])
  bundle_of = plan.bundle_of.map(bundle => number_of[bundle])
  (handoff, limit) = (plan.handoff, plan.limit)
  after = Plan(plan.into_steps(), bundles, bundle_of, handoff, limit) catch flaw {
    panic("moving the bundles broke a rule: {flaw}")
  }

  prove every bundle, number in move.number_of {
    after.members.listed(number) == before.members.listed(bundle)
  } by {
    keeps_members(before, after, move.number_of, bundle)
  }

  after
}

// Moves bundle `wanted`, and all that it waits for.
pub fn to_top(bundles: Dag, wanted: u32) -> Move {
  claim if bundles.needs_come_first() {
    result.only_renumbers(bundles) and every above in 0..result.number_of[wanted] {
      result.bundles.waits_for(result.number_of[wanted], above)
    }
  }

  moves = which_move(bundles, wanted)
  order = movers_first(moves)
  number_of = rows.positions_in(order)
  move = Move { bundles: bundles.renumbered(order, number_of), number_of }
  prove if bundles.needs_come_first() { move.only_renumbers(bundles) } by {
    keeps_waits(bundles, order, bundles.reordered(order, move.number_of), move)
  }

  prove if bundles.needs_come_first() {
    every above in 0..move.number_of[wanted] {
      move.bundles.waits_for(move.number_of[wanted], above)
    }
  } by {
    prove every above in 0..move.number_of[wanted] {
      move.bundles.waits_for(move.number_of[wanted], above)
    } by {
      leads_to_wanted(bundles, moves, wanted, move, order[above])
    }
  }

  move
}

// Those that move keep their order, and so do the rest.
fn movers_first(moves: [Bool]) -> List<u32> {
  claim result.size == moves.size and lists_each_once(result)
  claim every later in 0..result.size {
    every at in 0..later {
      if moves[result[later]] { moves[result[at]] }
    }
  }

  all = List.filled_by(moves.size, bundle => u32(bundle))
  order = all.filter(bundle => moves[bundle]) + all.filter(bundle => not moves[bundle])
  proof permutation_partition(
    all,
    bundle => moves.get(bundle) == true,
    bundle => moves.get(bundle) != true,
  )
  order
}

// A bundle only waits for earlier ones, so one pass backward finds all that `wanted` waits for.
fn which_move(bundles: Dag, wanted: u32) -> List<Bool> {
  claim result.size == bundles.size() and wanted < result.size and result[wanted]
  claim every bundle in 0..result.size {
    if result[bundle] and bundle != wanted { is_needed(bundles, result, bundle) }
  }

  var moves = List.filled(bundles.size(), false)
  moves[wanted] = true
  for bundle in reverse 0..bundles.size() {
    if moves[bundle] {
      for need in bundles.needs.row(bundle) { moves[need] = true }
    }
  }

  moves
}
