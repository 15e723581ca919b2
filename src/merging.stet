// Merges steps into bundles, in rounds that each work on the last one's bundles.
//
// The slack is shared, and whatever is merged first would use it all. So each merge has a price,
// which grows with the delay that it causes. The first round only makes the free merges, and the
// price that's allowed then doubles. The rounds go forward and backward in turn, since a pass can
// only add a node to a bundle that's behind it.
import ./dag { Dag, Handoff }
import ./nodes
import ./plan { Plan }
import ./rows { Rows }
import ./sweep { Round, Rules, Tally }
import ./times { Time }
import ./turning { Turned }

pub data Merged { plan: Plan, tally: Tally }

// Bundles that haven't been checked yet, and which one each step is in.
pub data Proposal { bundles: Dag, bundle_of: List<u32>, tally: Tally }

// Merging stops after a round in each direction that saves less than one bundle in this many.
const worthwhile_share = 200

// Returns bundles whose critical path is at most `limit`, which the steps' own has to be too.
pub fn merge(take steps: Dag, handoff: Handoff, limit: Int) -> Merged {
  claim identical(result.plan.steps, old steps)
  claim result.plan.handoff == handoff and result.plan.limit == limit

  proposal = propose(steps, handoff, limit)
  proposal.checked(steps, handoff, limit)
}

pub fn Proposal.checked(take self, take steps: Dag, handoff: Handoff, limit: Int) -> Merged {
  claim identical(result.plan.steps, old steps) and identical(result.plan.bundles, old @bundles)
  claim result.plan.bundle_of == old @bundle_of
  claim result.plan.handoff == handoff and result.plan.limit == limit

  Proposal { bundles, bundle_of, tally } = take self
  plan = Plan(steps, bundles, bundle_of, handoff, limit) catch flaw {
    panic("merging broke a rule: {flaw}")
  }

  Merged { plan, tally }
}

// Makes each step a bundle of its own. `order` lists them all, each after those that it needs.
pub fn unmerged(steps: Dag, order: [u32]) -> Proposal {
  bundle_of = rows.positions_in(order)
  Proposal { bundles: steps.renumbered(order, bundle_of), bundle_of, tally: Tally {} }
}

// `merge` without the check. It only borrows the steps, so several limits can be tried on them.
pub fn propose(steps: Dag, handoff: Handoff, limit: Int) -> Proposal {
  if limit <= u32.max_value() {
    run_rounds<u32>(steps, handoff, limit)
  } else {
    run_rounds<Int>(steps, handoff, limit)
  }
}

fn run_rounds<T: Time>(steps: Dag, handoff: Handoff, limit: Int) -> Proposal {
  ahead = nodes.of_graph<T>(steps, handoff, limit)
  var rules = Rules { handoff, limit, max_price: 0, finals: nodes.without_users(ahead) }
  var tally = Tally {}, idle_rounds = 0
  first = sweep.run(ahead, steps.needs, rules, edit tally)
  _ = take ahead
  var graph = end_round(first, steps.needs, edit rules, edit idle_rounds)

  // The first round often saves the most, so it's quicker to follow its bundles than the steps.
  var bundle_of = graph.next_of.take()
  var latest_of = List.filled_by(graph.nodes.size, bundle => u32(bundle))
  while idle_rounds < 2 or rules.is_backward {
    round = sweep.run(graph.nodes.take(), graph.needs, rules, edit tally)
    graph = end_round(round, take graph.needs, edit rules, edit idle_rounds)
    rows.rename(edit latest_of, graph.next_of.take())
  }

  rows.rename(edit bundle_of, latest_of)
  costs = graph.nodes.map(node => node.cost.ns())
  Proposal { bundles: Dag { costs, needs: take graph.needs }, bundle_of, tally }
}

// Returns the next round's graph, and sets its rules.
fn end_round<T: Time>(
  take round: Round<T>,
  take needs: Rows,
  edit rules: Rules,
  edit idle_rounds: Int,
) -> Turned<T> {
  (before, after) = (round.bundle_of.size, round.slots.size - 1)
  is_idle = (before - after) * worthwhile_share <= before and round.next_price == rules.max_price
  idle_rounds = if is_idle { idle_rounds + 1 } else { 0 }
  rules.max_price = round.next_price
  rules.is_backward = not rules.is_backward
  turned = turning.turn(round, needs, rules)
  rows.rename(edit rules.finals, turned.next_of)
  turned
}
