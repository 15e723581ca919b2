import ./dag { Dag }
import ./merging
import ./models { Sketch, dag_of, random_dag, shuffled }
import ./plain_schedule { by_number }
import ./rows { Rows }
import ./work

fn expect_right_results(jobs: Jobs, steps: Dag, job_count: Int, threads: Threads) {
  finished = run(Frozen.of(jobs), threads)
  expect jobs.places.map(place => finished.results[place]) == work.run_in_order(steps)
  expect finished.handoffs == job_count
}

test "the pool gives each step's result" (sketches: List<Sketch>, slack: u8, extra: u8) {
  steps = dag_of(sketches)
  threads = 1 + Int(extra) % 5
  expect_right_results(Jobs.of_steps(steps, shuffled(steps, extra)), steps, steps.size(), threads)
  plan = merging.merge(steps, 50, steps.critical_path(50) + slack).plan
  expect_right_results(Jobs.of_bundles(plan), steps, plan.bundles.size(), threads)
}

// The graph widens and narrows twice, so threads have to go idle and be woken again.
test "whatever order the threads take their turns in, each job runs once, after its needs" {
  needs = Rows.of([[], [0], [0], [0], [1, 2, 3], [4], [4], [4, 1], [5, 6]])
  steps = Dag { costs: List.filled(9, 1), needs }
  jobs = Jobs.of_steps(steps, by_number(steps))
  simulate(only: [], () => expect_right_results(jobs, steps, 9, 3))
}

test "any graph's steps and bundles give the right results, in any order of the threads' turns" (
  seed: u32,
  extra: u8,
) {
  steps = random_dag(seed, 14)
  plan = merging.merge(steps, 5, steps.critical_path(5)).plan
  threads = 2 + Int(extra) % 3
  simulate(only: [], () => {
    expect_right_results(Jobs.of_steps(steps, shuffled(steps, seed)), steps, steps.size(), threads)
    expect_right_results(Jobs.of_bundles(plan), steps, plan.bundles.size(), threads)
  })
}
