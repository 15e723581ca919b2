import random
import ./models { random_dag, shuffled }
import ./plain_schedule { by_number, estimate }

// The steps seldom win in a generated graph, so this doesn't wait for them to.
test "unmerged steps start just when they did, once they're numbered as bundles" (
  seed: u32,
  size: u8,
) {
  var rng = random.new(seed)
  steps = random_dag(seed, size % 60)
  (handoff, cores) = (1 + rng.below(4).pow(3), 1 + rng.below(8))
  file_order = shuffled(steps, seed)

  starts = estimate(steps, file_order, handoff, cores).0
  target = Target { handoff, cores, first: none }
  plan = of(steps, file_order, target)
    .to_bundles(steps, target)
    .checked(steps, handoff, steps.critical_path(handoff)).plan
  expect plan.members.items == file_order.sorted_by(step => starts[step])
  expect estimate(plan.bundles, by_number(plan.bundles), handoff, cores).0
    == plan.members.items.map(step => starts[step])
  for bundle in 0..steps.size() { expect plan.bundles.needs.row(bundle).is_sorted() }
}
