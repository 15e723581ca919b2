// Merges steps into bundles, in rounds that each work on the last one's bundles.
//
// The slack is shared, and whatever is merged first would use it all. So each merge has a price,
// which grows with the delay that it causes. The first round only makes the free merges, and the
// price that's allowed then doubles. The rounds go forward and backward in turn, since a pass can
// only add a node to a bundle that's behind it.
import ./dag { Dag, Handoff }
import ./nodes
import ./plan { Plan }
import ./sweep { Round, Rules, Tally }
import ./times { Time }

pub data Merged { plan: Plan, tally: Tally }

// Merging stops after a round in each direction that saves less than one bundle in this many.
const worthwhile_share = 200

// Returns bundles whose critical path is at most `limit`, which the steps' own has to be too.
pub fn merge(take steps: Dag, handoff: Handoff, limit: Int) -> Merged {
  claim identical(result.plan.steps, old steps)
  claim result.plan.handoff == handoff and result.plan.limit == limit

  (bundle_of, tally) = if limit <= u32.max_value() {
    propose<u32>(steps, handoff, limit)
  } else {
    propose<Int>(steps, handoff, limit)
  }

  plan = Plan(steps, bundle_of, handoff, limit) catch flaw { panic("merging broke a rule: {flaw}") }
  Merged { plan, tally }
}

// Returns each step's bundle.
fn propose<T: Time>(steps: Dag, handoff: Handoff, limit: Int) -> (List<u32>, Tally) {
  var bundle_of = List.filled_by(steps.size(), step => u32(step)), graph = copy steps
  var rules = Rules { handoff, limit, max_price: 0 }, tally = Tally {}
  var is_backward = false, idle_rounds = 0
  while idle_rounds < 2 or is_backward {
    ahead = nodes.of_graph<T>(graph, handoff, limit)
    round = sweep.run(ahead, graph.needs, rules, edit tally)
    next_of = last_to_first(round)
    for edit bundle in bundle_of { bundle = next_of[bundle] }

    count = round.slots.size - 1
    max_price = round.next_price
    is_idle =
      (graph.size() - count) * worthwhile_share <= graph.size() and max_price == rules.max_price
    idle_rounds = if is_idle { idle_rounds + 1 } else { 0 }
    rules.max_price = max_price
    graph = graph.grouped(next_of, count)
    graph.needs = graph.needs.transposed()
    is_backward = not is_backward
  }

  (bundle_of, tally)
}

// Returns each node's bundle, with the bundles numbered from the last to end to the first. That's a
// dependency order for the next round, in which every edge is turned around.
fn last_to_first<T: Time>(round: Round<T>) -> List<u32> {
  var order =
    List.filled_by(round.slots.size - 1, at => (round.slots[at + 1].end.ns(), u32(at + 1)))
  order.sort_by_int(((end, _)) => end)
  var number_of = List<u32>.filled(order.size + 1, 0)
  for at, (_, bundle) in order { number_of[bundle] = u32(order.size - 1 - at) }
  round.bundle_of.map(bundle => number_of[bundle])
}
