import ./dag { Dag }
import ./models { plan_of }
import ./report
import ./rows { Rows }

fn plan_with(cost: Int) -> Plan {
  steps = Dag { costs: [1, cost, 3], needs: Rows.of([[], [0], [0]]) }
  plan_of(steps, [0, 1, 1], 10, 999) catch flaw { panic("{flaw}") }
}

test "it counts the handoffs of one run of each version" {
  trial = compare(plan_with(2), [2, 0, 1], 2, 3)
  expect trial.unbundled.handoffs == 3 and trial.bundled.handoffs == 2
}

// Sets the clock so that the next things to be timed take this many milliseconds, with a second
// between them.
fn will_take(times: [u8]) {
  var now = Clock.monotonic()
  for time in times {
    Clock.monotonic.answer_next(now)
    Clock.monotonic.answer_next(now + 1ms * time)
    now += 1s
  }
}

// The steps' time, and then the bundles', for each turn.
type Turns = List<(u8, u8)> where 1 <= it.size <= 5

test "each version's time in the report is the shortest of its own" (plain: u8, turns: Turns) {
  will_take([plain] + turns.flat_map(((steps, bundles)) => [steps, bundles]))
  text = report.of_trial(compare(plan_with(2), [2, 0, 1], 2, turns.size))
  (steps, bundles) = (turns.map(turn => turn.0).sorted()[0], turns.map(turn => turn.1).sorted()[0])
  expect text.lines()[2].words().list() == ["time", "(ms)", "{steps}.000", "{bundles}.000"]
  expect text.contains("no pool took {plain}.000 ms")
}

test "the checksum depends on the graph, and not on the threads" {
  expect compare(plan_with(2), [2, 0, 1], 1, 1).checksum
    == compare(plan_with(2), [2, 0, 1], 3, 1).checksum
  expect compare(plan_with(2), [2, 0, 1], 1, 1).checksum
    != compare(plan_with(5), [2, 0, 1], 1, 1).checksum
}

test "a run with a wrong result is caught" {
  expected = work.run_in_order(plan_with(2).steps)
  expect time_run(Frozen.of(Jobs.of_bundles(plan_with(5))), 2, expected) fails Mismatch { step: 1 }
}

test "a run is refused unless each step has a place of its own" {
  expect check_results([8, 7], [1, 0], [1, 0], [7, 8]) succeeds

  // Step 0 ran twice, and step 1, which would have had the same result, never did.
  expect check_results([7, 7], [0, 0], [0, each(0, 1)], [7, 7]) fails Mismatch { step: 0 }

  // The results have changed places, and `places` hides that.
  expect check_results([8, 7], [0, 1], [1, 0], [7, 8]) fails Mismatch { step: 0 }
  expect check_results([7, 8], [0, 1], [0, 2], [7, 8]) fails Mismatch { step: 1 }
}
