import ./dag { Dag }
import ./models { Sketch, dag_of, edges_of, grouped, longest_chain, needed_by_nothing }

// Returns each node's bundle, counted from 0, with a handoff of 100.
fn swept(graph: Dag, limit: Int, max_price: Int = 9999) -> (List<u32>, Tally) {
  var tally = Tally {}
  ahead = nodes.of_graph<u32>(graph, 100, limit)
  rules = Rules { handoff: 100, limit, max_price, finals: needed_by_nothing(graph) }
  round = run(ahead, graph.needs, rules, edit tally)
  (round.bundle_of.map(bundle => bundle - 1), tally)
}

test "a chain merges with no slack and no delay" {
  chain = Dag { costs: [5, 5, 5], needs: Rows.of([[], [0], [1]]) }
  expect swept(chain, 315, max_price: 0) == ([0, 0, 0], Tally { along_edges: 2 })
}

test "a merge may use the slack exactly, and no more" {
  // If 1 joins 0, then 2 starts 10 later.
  fork = Dag { costs: [5, 10, 500], needs: Rows.of([[], [0], [0]]) }
  expect swept(fork, 715, max_price: 10).0 == [0, 0, 1]
  expect swept(fork, 714, max_price: 10).0 == [0, 1, 2]
}

test "a node can't join a bundle that it also needs through another" {
  slot = Slot<Int> {
    start: 0,
    end: 105,
    deadline: Deadline { time: 9999, owner: nobody, otherwise: 9999 },
    next_start: 105,
    promised_end: 105,
    newest_user: 2,
  }

  arrival = Arrival {
    number: 2,
    node: Node { cost: 0, deadline: slot.deadline, user_count: 0 },
    own_end: 310,
    ready: 210,
    last_needed: 1,
    others_ready: 105,
  }

  verdict = judge(slot, arrival, arrival.ready)
  expect verdict.may_close_circle and verdict.end > verdict.latest_end
}

test "siblings are grouped until the slack is used up" {
  // Node 1 can't join 0, since that would hold up 5, but 2 and 3 can join 1.
  fan = Dag { costs: [0, 10, 10, 10, 10, 30], needs: Rows.of([[], [0], [0], [0], [0], [0]]) }
  (bundle_of, tally) = swept(fan, 230)
  expect bundle_of == [0, 1, 1, 1, 2, 3]
  expect tally.of_siblings == 2 and tally.along_edges == 0
}

test "nodes that need nothing are siblings" {
  expect swept(Dag { costs: [5, 5, 5], needs: Rows.of([[], [], []]) }, 110).0 == [0, 0, 1]
}

test "siblings stay apart if one needs the other through a third node" {
  // 1 and 3 both need 0, and 3 needs 1 through 2. Node 4 keeps 1 from taking in 2 for free.
  graph = Dag { costs: [0, 50, 50, 50, 50], needs: Rows.of([[], [0], [1], [2, 0], [1, 2]]) }
  (bundle_of, tally) = swept(graph, 9999, max_price: 0)
  expect bundle_of[1] != bundle_of[3] and tally.may_close_circle > 0
}

test "no round closes a circle or exceeds the limit" (
  sketches: List<Sketch>,
  slack: u8,
  price: u16,
) {
  graph = dag_of(sketches)
  limit = graph.critical_path(100) + slack
  (bundle_of, _) = swept(graph, limit, price)
  bundles = grouped(graph, bundle_of, Set.of(bundle_of).size)
  expect longest_chain(bundles.costs, edges_of(bundles), 100) is some(path) and path <= limit
}
