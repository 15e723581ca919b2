// Moves a step's bundle to the top, with all that it waits for, so that a build starts with them.
import ./dag { Dag }
import ./plan { Plan }
import ./rows

// The bundles in their new order, and the new number of each old one.
pub data Move { bundles: Dag, number_of: List<u32> }

// Returns the same plan, with only the order and the numbers of its bundles changed.
pub fn with_first(take plan: Plan, step: u32) -> Plan {
  Move { bundles, number_of } = to_top(plan.bundles, plan.bundle_of[step])
  bundle_of = plan.bundle_of.map(bundle => number_of[bundle])
  (handoff, limit) = (plan.handoff, plan.limit)
  Plan(plan.into_steps(), bundles, bundle_of, handoff, limit) catch flaw {
    panic("moving the bundles broke a rule: {flaw}")
  }
}

// The bundles that move keep their order, and so do the rest.
pub fn to_top(bundles: Dag, wanted: u32) -> Move {
  moves = which_move(bundles, wanted)
  all = List.filled_by(bundles.size(), bundle => u32(bundle))
  order = all.filter(bundle => moves[bundle]) + all.filter(bundle => not moves[bundle])
  number_of = rows.positions_in(order)
  Move { bundles: bundles.renumbered(order, number_of), number_of }
}

// A bundle only waits for earlier ones, so one pass backward finds all that `wanted` waits for.
fn which_move(bundles: Dag, wanted: u32) -> List<Bool> {
  var moves = List.filled(bundles.size(), false)
  moves[wanted] = true
  for bundle in reverse 0..bundles.size() {
    if moves[bundle] {
      for need in bundles.needs.row(bundle) { moves[need] = true }
    }
  }

  moves
}
