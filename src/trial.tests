import ./dag { Dag }
import ./models { plan_of }
import ./rows { Rows }

fn plan_with(cost: Int) -> Plan {
  steps = Dag { costs: [1, cost, 3], needs: Rows.of([[], [0], [0]]) }
  plan_of(steps, [0, 1, 1], 10, 999) catch flaw { panic("{flaw}") }
}

test "it counts the handoffs of one run of each version" {
  trial = compare(plan_with(2), 2, 3)
  expect trial.unbundled.handoffs == 3 and trial.bundled.handoffs == 2
}

test "the checksum depends on the graph, and not on the threads" {
  expect compare(plan_with(2), 1, 1).checksum == compare(plan_with(2), 3, 1).checksum
  expect compare(plan_with(2), 1, 1).checksum != compare(plan_with(5), 1, 1).checksum
}

test "a run with a wrong result is caught" {
  expected = work.run_in_order(plan_with(2).steps)
  expect time_run(Jobs.of_bundles(plan_with(5)), 2, expected) fails Mismatch { step: 1 }
}
