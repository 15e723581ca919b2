import ./rows { Rows }

test "a result changes with the step, its cost and each of its inputs" {
  results = [
    run_step(0, 0, [], []),
    run_step(1, 0, [], []),
    run_step(0, 1, [], []),
    run_step(0, 0, [0], [0, 0]),
    run_step(0, 0, [0, 1], [0, 0]),
    run_step(0, 0, [0, 1], [1, 0]),
    run_step(0, 0, [0, 1], [0, 1]),
  ]

  expect Set.of(results).size == results.size
}

test "a change reaches the steps that depend on it, and no others" {
  needs = Rows.of([[], [], [0], [1], [2]])
  before = run_in_order(Dag { costs: [1, 1, 1, 1, 1], needs })
  after = run_in_order(Dag { costs: [2, 1, 1, 1, 1], needs })
  expect List.filled_by(5, step => before[step] != after[step]) == [true, false, true, false, true]
}
