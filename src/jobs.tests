import ./merging
import ./models { Sketch, dag_of, edges_of, shuffled }

test "running the jobs in order gives each step's result" (sketches: List<Sketch>, slack: u8) {
  steps = dag_of(sketches)
  jobs = Jobs.of_bundles(merging.merge(steps, 50, steps.critical_path(50) + slack).plan)
  var results = List<u64>.filled(steps.size(), 0), values = Values.new()
  for job in 0..jobs.count() {
    jobs.load(u32(job), results, edit values)
    jobs.run(u32(job), edit values)
    for at, output in values.outputs { results[jobs.start(u32(job)) + at] = output }
  }

  expect jobs.places.map(place => results[place]) == work.run_in_order(steps)
}

// Returns the pairs of first steps whose jobs wait for each other, with the earlier one first.
fn Jobs.edges(self) -> List<(Int, Int)> {
  List
    .filled_by(@count(), job => u32(job))
    .flat_map(job => @waits(job).map(place => (Int(@steps[place]), Int(@steps[@start(job)]))))
    .sorted()
}

test "the jobs are the steps or the bundles, in order, and wait as those do" (
  sketches: List<Sketch>,
  seed: u32,
) {
  steps = dag_of(sketches)
  single = Jobs.of_steps(steps, shuffled(steps, seed))
  expect single.steps == shuffled(steps, seed) and single.edges() == edges_of(steps).sorted()

  plan = merging.merge(steps, 20, steps.critical_path(20)).plan
  jobs = Jobs.of_bundles(plan)
  members = List.filled_by(plan.bundles.size(), bundle => plan.members.row(bundle).list())
  laid_out = List.filled_by(
    jobs.count(),
    job => jobs.steps[jobs.start(u32(job))..jobs.start(u32(job + 1))].list(),
  )
  expect laid_out == members
  expect jobs.edges()
    == edges_of(plan.bundles)
      .map(((from, to)) => (Int(members[from][0]), Int(members[to][0])))
      .sorted()
}
