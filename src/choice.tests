import random
import ./dag { max_time }
import ./models { random_dag, shuffled }
import ./plain_moving
import ./plan { Plan }
import ./plain_schedule { by_number, estimate }
import ./sweep { Tally }

fn slacks_for(path: Int, most: Str) -> Text {
  allowances(path, Slack.read(most)).map(allowed => "{allowed.slack}").join(" ")
}

test slacks_for {
  1100, ""                   => "0% 10% 30% 100% 300% 1000% 3000% 10000%"
  0, ""                      => "0% 10% 30% 100% 300% 1000% 3000% 10000%"
  max_time, ""               => "0% 10% 30% 100%"
  max_time + 1, ""           => "0% 10% 30%"
  1100, "0"                  => "0"
  1100, "30%"                => "0% 10% 30%"
  1100, "330"                => "0% 10% 330"
  1100, "331"                => "0% 10% 30% 331"
  1100, "20000%"             => "0% 10% 30% 100% 300% 1000% 3000% 10000% 20000%"
  3, "50%"                   => "0% 10% 30% 50%"
  3, "33%"                   => "33%"
  0, "30%"                   => "30%"
  2 * max_time, "{max_time}" => "0% 10% 30% {max_time}"
}

// With huge times, some of the slacks are too large.
test "it tries each slack as merging alone would, and keeps the first of the best" (
  seed: u32,
  size: u8,
  percent: u16?,
  is_huge: Bool,
) {
  var rng = random.new(seed)
  unit = if is_huge { 1 << 46 } else { 1 }
  steps = random_dag(seed, size % 30, unit)
  (handoff, cores) = (unit * (1 + rng.below(6).pow(3)), 1 + rng.below(6))
  path = steps.critical_path(handoff)
  most = percent.map(amount => Slack { amount: Int(amount) % 200, is_percent: true })
  var file_order = by_number(steps)
  rng.shuffle(edit file_order)

  (starts, own_time) = estimate(steps, file_order, handoff, cores)
  var expected: List<Candidate> = [
    Candidate { slack: none, jobs: steps.size(), build_time: own_time },
  ]
  var plans = List<Merged>()
  for allowed in allowances(path, most) {
    plans.push(merging.merge(steps, handoff, allowed.limit))
    bundles = plans[plans.size - 1].plan.bundles
    build_time = estimate(bundles, by_number(bundles), handoff, cores).1
    expected.push(Candidate { slack: allowed.slack, jobs: bundles.size(), build_time })
  }

  winner = List
    .filled_by(expected.size, at => at)
    .sorted_by(at => (expected[at].build_time, expected[at].jobs, at))[0]
  (merged, choice) = choose(steps, file_order, handoff, cores, most)
  expect choice == Choice { cores, tried: expected, winner }

  plan = merged.plan
  expect estimate(plan.bundles, by_number(plan.bundles), handoff, cores).1
    == expected[winner].build_time
  if winner > 0 {
    expect merged == plans[winner - 1]
  } else {
    expect plan.members.items == file_order.sorted_by(step => starts[step])
    expect plan.bundles.size() == steps.size() and plan.limit == path and merged.tally == Tally {}
  }
}

// The steps seldom win in a generated graph, so this doesn't wait for them to.
test "unmerged steps start just when they did, once they're numbered as bundles" (
  seed: u32,
  size: u8,
) {
  var rng = random.new(seed)
  steps = random_dag(seed, size % 60)
  (handoff, cores) = (1 + rng.below(4).pow(3), 1 + rng.below(8))
  var file_order = by_number(steps)
  rng.shuffle(edit file_order)

  starts = estimate(steps, file_order, handoff, cores).0
  alone = schedule_steps(steps, file_order, handoff, cores)
  plan = unmerged(steps, alone, handoff, cores)
    .checked(steps, handoff, steps.critical_path(handoff)).plan
  expect plan.members.items == file_order.sorted_by(step => starts[step])
  expect estimate(plan.bundles, by_number(plan.bundles), handoff, cores).0
    == plan.members.items.map(step => starts[step])
  for bundle in 0..steps.size() { expect plan.bundles.needs.row(bundle).is_sorted() }
}

fn time_with_first(plan: Plan, step: u32, cores: Cores) -> Int {
  bundles = plain_moving.moved(plan.bundles, plan.bundle_of[step]).1
  estimate(bundles, by_number(bundles), plan.handoff, cores).1
}

// Few moves change the time, so this tries every step of a graph.
test "with a step first, each plan is estimated as it's moved, and the first of the best is kept" (
  seed: u32,
  size: u8,
  percent: u8?,
) {
  var rng = random.new(seed)
  steps = random_dag(seed, size % 12)
  (handoff, cores) = (1 + rng.below(4).pow(3), 2 + rng.below(2))
  most = percent.map(amount => Slack { amount, is_percent: true })
  (path, file_order) = (steps.critical_path(handoff), shuffled(steps, seed))
  starts = estimate(steps, file_order, handoff, cores).0
  own = merging.unmerged(steps, file_order.sorted_by(step => starts[step]))
  var plans: List<(Slack?, Merged)> = [(none, own.checked(steps, handoff, path))]
  for allowed in allowances(path, most) {
    plans.push((allowed.slack, merging.merge(steps, handoff, allowed.limit)))
  }

  for step in by_number(steps) {
    tried = plans.map(((slack, merged)) => Candidate {
      slack,
      jobs: merged.plan.bundles.size(),
      build_time: time_with_first(merged.plan, step, cores),
    })

    winner = tried.find_min_by(row => (row.build_time, row.jobs)) else panic("nothing was tried")
    expect choose(steps, file_order, handoff, cores, most, step)
      == (plans[winner].1, Choice { cores, tried, winner })
  }
}
