import ./models { Sketch, dag_of, edges_of, longest_chain, plan_of }

fn diamond() -> Dag {
  Dag { costs: [1, 2, 3, 4], needs: Rows.of([[], [0], [0], [2, 1]]) }
}

test "a grouping that breaks a rule is refused" {
  expect plan_of(diamond(), [0, 0, 1], 10, 99) fails :misplaced_step
  expect plan_of(diamond(), [0, 1, 1, 0], 10, 99) fails :out_of_order
  expect plan_of(diamond(), [0, 0, 1, 2], 10, 39) fails :too_slow
}

test "bundles that misstate their costs or their needs are refused" {
  bundles = Dag { costs: [3, 3, 4], needs: Rows.of([[], [0], [0, 1]]) }
  expect Plan(diamond(), bundles, [0, 0, 1, 2], 10, 40).critical_path == 40
  expect Plan(diamond(), bundles, [0, 0, 1, 3], 10, 40) fails :misplaced_step
  expect Plan(
    diamond(),
    Dag { ..bundles, costs: [3, 2, 4] },
    [0, 0, 1, 2],
    10,
    40,
  ) fails :wrong_cost

  needs = Rows.of([[], [0], [0]])
  expect Plan(diamond(), Dag { ..bundles, needs }, [0, 0, 1, 2], 10, 40) fails :lost_dependency
}

test "any grouping is accepted exactly if it's in order and quick enough" (
  sketches: List<Sketch>,
  limit: u16,
) {
  steps = dag_of(sketches)
  bundle_of = List.filled_by(steps.size(), step => u32((step + Int(sketches[step].cost) % 3) / 3))
  var costs = List.filled(bundle_of.max().map(last => Int(last) + 1) else 0, 0)
  for step, bundle in bundle_of { costs[bundle] += steps.costs[step] }
  edges = edges_of(steps)
    .map(((from, to)) => (Int(bundle_of[from]), Int(bundle_of[to])))
    .filter(((from, to)) => from != to)

  if edges.any(((from, to)) => from > to) {
    expect plan_of(steps, bundle_of, 10, limit) fails :out_of_order
  } else if longest_chain(costs, edges, 10) is some(path) and path <= limit {
    expect plan_of(steps, bundle_of, 10, limit).critical_path == path
  } else {
    expect plan_of(steps, bundle_of, 10, limit) fails :too_slow
  }
}
