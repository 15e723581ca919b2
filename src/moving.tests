import random
import ./merging
import ./models { plan_of, random_dag }
import ./plain_moving { awaited_by, moved }
import ./rows { Rows }

test "what a step's bundle mates need moves too" {
  steps = Dag { costs: [1, 2, 3, 4, 5], needs: Rows.of([[], [], [], [2], [0, 3]]) }
  plan = with_first(plan_of(steps, [0, 1, 2, 2, 3], 10, 99), 2)
  expect plan.members == Rows.of([[2, 3], [0], [1], [4]])

  with_mate = with_first(plan_of(steps, [0, 1, 2, 2, 2], 10, 99), 2)
  expect with_mate.members == Rows.of([[0], [2, 3, 4], [1]])
}

test "waits are listed in rising order of their new numbers" {
  bundles = Dag { costs: [1, 2, 3], needs: Rows.of([[], [], [0, 1]]) }
  expect to_top(bundles, 1)
    == Move { bundles: Dag { ..bundles, costs: [2, 1, 3] }, number_of: [1, 0, 2] }
}

test "any step's bundle moves as in the plain version, and only the numbers change" (
  seed: u32,
  size: u8,
  percent: u8,
) {
  var rng = random.new(seed)
  steps = random_dag(seed, 1 + size % 80)
  (handoff, step) = (1 + rng.below(4).pow(3), u32(rng.below(steps.size())))
  limit = steps.critical_path(handoff) * (100 + Int(percent) % 30) / 100
  before = merging.merge(steps, handoff, limit).plan
  after = with_first(before, step)

  (order, bundles) = moved(before.bundles, before.bundle_of[step])
  expect after.bundles == bundles
  expect after.members == Rows.of(order.map(bundle => copy before.members.row(bundle)))
  expect after.critical_path == before.critical_path and after.limit == limit

  // Nothing is above it but what it waits for, so there's nothing left to move.
  own = after.bundle_of[step]
  expect awaited_by(after.bundles, own).keys().sorted() == List.filled_by(own, above => u32(above))
  expect with_first(after, step) == after
}
