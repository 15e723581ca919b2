// Merges steps into bundles, in rounds that each work on the last one's bundles.
//
// The slack is shared, and whatever is merged first would use it all. So each merge has a price,
// which grows with the delay that it causes. The first round only makes the free merges, and the
// price that's allowed then doubles. The rounds go forward and backward in turn, since a pass can
// only add a node to a bundle that's behind it.
import ./dag { Dag, Handoff }
import ./plan { Plan }
import ./sweep { Round, Rules, Tally }

pub data Merged { plan: Plan, tally: Tally }

// Merging stops after a round in each direction that saves less than one bundle in this many.
const worthwhile_share = 200

// Saving one handoff isn't worth a higher price than this, so large steps stay apart and can be
// spread over the threads.
const top_price_in_handoffs = 200

// Returns bundles whose critical path is at most `limit`, which the steps' own has to be too.
pub fn merge(take steps: Dag, handoff: Handoff, limit: Int) -> Merged {
  claim identical(result.plan.steps, old steps)
  claim result.plan.handoff == handoff and result.plan.limit == limit

  var bundle_of = List.filled_by(steps.size(), step => u32(step)), graph = copy steps
  var rules = Rules { handoff, limit, max_price: 0 }, tally = Tally {}
  var is_backward = false, idle_rounds = 0
  while idle_rounds < 2 or is_backward {
    round = sweep.run(graph, rules, edit tally)
    next_of = last_to_first(round)
    for edit bundle in bundle_of { bundle = next_of[bundle] }

    saved = graph.size() - round.ends.size
    max_price = next_max_price(rules, round.next_price)
    is_idle = saved * worthwhile_share <= graph.size() and max_price == rules.max_price
    idle_rounds = if is_idle { idle_rounds + 1 } else { 0 }
    rules.max_price = max_price
    graph = graph.grouped(next_of, round.ends.size)
    graph.needs = graph.needs.transposed()
    is_backward = not is_backward
  }

  plan = Plan(steps, bundle_of, handoff, limit) catch flaw { panic("merging broke a rule: {flaw}") }
  Merged { plan, tally }
}

// Skips ahead to a price that lets in another merge, if there's one that's worth making.
fn next_max_price(rules: Rules, next_price: i128?) -> i128 {
  ceiling = i128(rules.handoff) * top_price_in_handoffs
  match next_price {
    some(price) if price <= ceiling => min(max(price, 2 * rules.max_price), ceiling)
    else => rules.max_price
  }
}

// Returns each node's bundle, with the bundles numbered from the last to end to the first. That's a
// dependency order for the next round, in which every edge is turned around.
fn last_to_first(round: Round) -> List<u32> {
  var order = List.filled_by(round.ends.size, bundle => (round.ends[bundle], u32(bundle)))
  order.sort_by_int(((end, _)) => end)
  var number_of = List<u32>.filled(order.size, 0)
  for at, (_, bundle) in order { number_of[bundle] = u32(order.size - 1 - at) }
  round.bundle_of.map(bundle => number_of[bundle])
}
