import ./models { Sketch, dag_of, edges_of, grouped, longest_chain }

fn diamond() -> Dag {
  Dag { costs: [1, 20, 300, 4000], needs: Rows.of([[], [0], [0], [1, 2]]) }
}

test "the critical path takes the slower branch, and pays a handoff for each node" {
  expect diamond().critical_path(10_000) == 34_301
  expect dag_of([]).critical_path(5) == 0
}

test "the critical path is the longest chain" (sketches: List<Sketch>, extra: u8) {
  graph = dag_of(sketches)
  handoff = 1 + Int(extra)
  expect graph.critical_path(handoff) == longest_chain(graph.costs, edges_of(graph), handoff)
}

test "a group adds up its costs, and needs each other group once" {
  expect grouped(diamond(), [0, 1, 1, 2], 3)
    == Dag { costs: [1, 320, 4000], needs: Rows.of([[], [0], [1]]) }
  expect grouped(diamond(), [0, 0, 0, 0], 1) == Dag { costs: [4321], needs: Rows.of([[]]) }
}
