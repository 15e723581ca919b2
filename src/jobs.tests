import ./merging
import ./models { Sketch, dag_of }

test "running the jobs in order gives each step's result" (sketches: List<Sketch>, slack: u8) {
  steps = dag_of(sketches)
  jobs = Jobs(merging.merge(steps, 50, steps.critical_path(50) + slack).plan)
  var results = List<u64>.filled(steps.size(), 0), values = List<u64>()
  for job in 0..jobs.count() {
    jobs.load(u32(job), results, edit values)
    jobs.run(u32(job), edit values)
    jobs.store(u32(job), values, edit results)
  }

  expect jobs.by_step(results) == work.run_in_order(steps)
}
