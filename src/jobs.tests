import ./merging
import ./models { Sketch, dag_of }

test "running the jobs in order gives each step's result" (sketches: List<Sketch>, slack: u8) {
  steps = dag_of(sketches)
  jobs = Jobs.of_bundles(merging.merge(steps, 50, steps.critical_path(50) + slack).plan)
  var results = List<u64>.filled(steps.size(), 0), values = Values.new()
  for job in 0..jobs.count() {
    jobs.load(u32(job), results, edit values)
    jobs.run(u32(job), edit values)
    for at, output in values.outputs { results[jobs.start(u32(job)) + at] = output }
  }

  expect jobs.places.map(place => results[place]) == work.run_in_order(steps)
}
