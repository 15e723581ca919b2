import ./models { Sketch, dag_of, edges_of, longest_chain }

fn diamond() -> Dag {
  Dag { costs: [1, 2, 3, 4], needs: Rows.of([[], [0], [0], [2, 1]]) }
}

test "a plan is written as a line for each bundle" {
  plan = Plan(diamond(), [0, 0, 1, 2], 10, 40)
  names = Names("a b c d", [0, 2, 4, 6])
  var out = List<u8>()
  for bundle in 0..3 { plan.write_bundle(bundle, names, edit out) }
  expect out.utf8()
    == "0 cost 3 after steps a b\n1 cost 3 after 0 steps c\n2 cost 4 after 0 1 steps d\n"
  expect plan.critical_path == 40
}

test "a grouping that breaks a rule is refused" {
  expect Plan(diamond(), [0, 0, 1], 10, 99) fails :misplaced_step
  expect Plan(diamond(), [0, 1, 1, 0], 10, 99) fails :out_of_order
  expect Plan(diamond(), [0, 0, 1, 2], 10, 39) fails :too_slow
}

test "any grouping is accepted exactly if it's in order and quick enough" (
  sketches: List<Sketch>,
  limit: u16,
) {
  steps = dag_of(sketches)
  bundle_of = List.filled_by(steps.size(), step => u32((step + Int(sketches[step].cost) % 3) / 3))
  var costs = List.filled(bundle_of.max().map(last => Int(last) + 1) else 0, 0)
  for step, bundle in bundle_of { costs[bundle] += steps.costs[step] }
  edges = edges_of(steps)
    .map(((from, to)) => (Int(bundle_of[from]), Int(bundle_of[to])))
    .filter(((from, to)) => from != to)

  if edges.any(((from, to)) => from > to) {
    expect Plan(steps, bundle_of, 10, limit) fails :out_of_order
  } else if longest_chain(costs, edges, 10) is some(path) and path <= limit {
    expect Plan(steps, bundle_of, 10, limit).critical_path == path
  } else {
    expect Plan(steps, bundle_of, 10, limit) fails :too_slow
  }
}
