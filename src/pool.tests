import ./dag { Dag }
import ./merging
import ./models { Sketch, dag_of }
import ./plan { Plan }
import ./rows { Rows }
import ./work

fn expect_right_results(plan: Plan, threads: Threads) {
  finished = run(Jobs(plan), threads)
  expect finished.results == work.run_in_order(plan.steps)
  expect finished.handoffs == plan.bundles.size()
}

test "the pool gives each step's result" (sketches: List<Sketch>, slack: u8, extra: u8) {
  steps = dag_of(sketches)
  threads = 1 + Int(extra) % 5
  expect_right_results(Plan.unbundled(steps, 50), threads)
  expect_right_results(merging.merge(steps, 50, steps.critical_path(50) + slack).plan, threads)
}

// The graph widens and narrows twice, so threads have to go idle and be woken again.
test "whatever order the threads take their turns in, each job runs once, after its needs" {
  needs = Rows.of([[], [0], [0], [0], [1, 2, 3], [4], [4], [4, 1], [5, 6]])
  plan = Plan.unbundled(Dag { costs: List.filled(9, 1), needs }, 1)
  simulate(only: [], () => expect_right_results(plan, 3))
}
