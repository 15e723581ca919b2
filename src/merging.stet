// Merges steps into bundles, in rounds that each work on the last one's bundles.
//
// The slack is shared, and whatever is merged first would use it all. So each merge has a price,
// which grows with the delay that it causes. The first round only makes the free merges, and the
// price that's allowed then doubles. The rounds go forward and backward in turn, since a pass can
// only add a node to a bundle that's behind it.
import ./dag { Dag, Handoff }
import ./nodes
import ./plan { Plan }
import ./sweep { Rules, Tally }
import ./times { Time }
import ./turning

pub data Merged { plan: Plan, tally: Tally }

// Merging stops after a round in each direction that saves less than one bundle in this many.
const worthwhile_share = 200

// Returns bundles whose critical path is at most `limit`, which the steps' own has to be too.
pub fn merge(take steps: Dag, handoff: Handoff, limit: Int) -> Merged {
  claim identical(result.plan.steps, old steps)
  claim result.plan.handoff == handoff and result.plan.limit == limit

  (bundles, bundle_of, tally) = if limit <= u32.max_value() {
    propose<u32>(steps, handoff, limit)
  } else {
    propose<Int>(steps, handoff, limit)
  }

  plan = Plan(steps, bundles, bundle_of, handoff, limit) catch flaw {
    panic("merging broke a rule: {flaw}")
  }

  Merged { plan, tally }
}

// Returns the bundles, and which one each step is in.
fn propose<T: Time>(steps: Dag, handoff: Handoff, limit: Int) -> (Dag, List<u32>, Tally) {
  var bundle_of = List.filled_by(steps.size(), step => u32(step))
  var ahead = nodes.of_graph<T>(steps, handoff, limit), needs = copy steps.needs
  var rules = Rules { handoff, limit, max_price: 0 }, tally = Tally {}
  var is_backward = false, idle_rounds = 0
  while idle_rounds < 2 or is_backward {
    round = sweep.run(ahead.take(), needs, rules, edit tally)
    (before, after) = (round.bundle_of.size, round.slots.size - 1)
    is_idle = (before - after) * worthwhile_share <= before and round.next_price == rules.max_price
    idle_rounds = if is_idle { idle_rounds + 1 } else { 0 }
    rules.max_price = round.next_price

    turned = turning.turn(round, needs, rules)
    bundle_of.parallel_each((_, edit bundle) => { bundle = turned.next_of[bundle] })
    (ahead, needs) = (take turned.nodes, take turned.needs)
    is_backward = not is_backward
  }

  (Dag { costs: ahead.map(node => node.cost.ns()), needs }, bundle_of, tally)
}
