import ./models { edges_of, grouped, needed_by_nothing, random_dag }
import ./rows
import ./sweep { Tally }

// This is the condition of the claim on `sweep.run`, which says nothing about a round without it.
test "each round gets the last one's bundles, with deadlines that can be met" (
  seed: u32,
  size: u8,
  slack: u8,
) {
  var graph = random_dag(seed, size % 64), tally = Tally {}
  limit = graph.critical_path(10) + slack
  var rules = Rules { handoff: 10, limit, max_price: 0, finals: needed_by_nothing(graph) }
  var ahead = nodes.of_graph<u32>(graph, rules.handoff, rules.limit)
  for _ in 0..5 {
    claim nodes.can_meet(ahead, graph.needs, rules.handoff, rules.limit)

    turned = turn(sweep.run(ahead, graph.needs, rules, edit tally), graph.needs, rules)
    graph = grouped(graph, turned.next_of, turned.nodes.size)
    forward = edges_of(graph)
    (ahead, graph.needs) = (turned.nodes, turned.needs)
    expect ahead.map(node => node.cost.ns()) == graph.costs
    expect edges_of(graph).sorted() == forward.map(((from, to)) => (to, from)).sorted()
    rules.max_price += 30
    rules.is_backward = not rules.is_backward
    rows.rename(edit rules.finals, turned.next_of)
  }
}
