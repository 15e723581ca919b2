import random
import ./dag { Handoff, max_time }
import ./models { random_dag, shuffled }
import ./plain_moving
import ./plain_schedule { by_number, estimate }
import ./plan { Plan }
import ./sweep { Tally }

// A plan that should be tried. With no slack, it's the unmerged steps.
data Entrant { slack: Slack?, merged: Merged }

// The steps, numbered as they start, and then what merging alone makes of each slack.
fn entrants(
  steps: Dag,
  starts: [Int],
  file_order: [u32],
  handoff: Handoff,
  most: Slack?,
) -> List<Entrant> {
  path = steps.critical_path(handoff)
  own = merging.unmerged(steps, file_order.sorted_by(step => starts[step]))
  var all: List<Entrant> = [Entrant { slack: none, merged: own.checked(steps, handoff, path) }]
  for allowed in allowances(path, most) {
    all.push(Entrant { slack: allowed.slack, merged: merging.merge(steps, handoff, allowed.limit) })
  }

  all
}

fn plain_time(plan: Plan, cores: Cores, first: u32?) -> Int {
  bundles =
    first.map(step => plain_moving.moved(plan.bundles, plan.bundle_of[step]).1) else plan.bundles
  estimate(bundles, by_number(bundles), plan.handoff, cores).1
}

// What `choose` should return: the first of the best.
fn plain_choice(all: [Entrant], cores: Cores, first: u32?) -> (Merged, Choice) {
  tried = all.map(entrant => Candidate {
    slack: entrant.slack,
    jobs: entrant.merged.plan.bundles.size(),
    build_time: plain_time(entrant.merged.plan, cores, first),
  })

  winner = tried.find_min_by(row => (row.build_time, row.jobs)) else panic("nothing was tried")
  (all[winner].merged, Choice { cores, tried, winner })
}

fn slacks_for(path: Int, most: Str) -> Text {
  allowances(path, Slack.read(most)).map(allowed => "{allowed.slack}").join(" ")
}

test slacks_for {
  1100, ""                   => "0% 10% 30% 100% 300% 1000% 3000% 10000%"
  0, ""                      => "0% 10% 30% 100% 300% 1000% 3000% 10000%"
  max_time, ""               => "0% 10% 30% 100%"
  max_time + 1, ""           => "0% 10% 30%"
  1100, "0"                  => "0"
  1100, "30%"                => "0% 10% 30%"
  1100, "330"                => "0% 10% 330"
  1100, "331"                => "0% 10% 30% 331"
  1100, "20000%"             => "0% 10% 30% 100% 300% 1000% 3000% 10000% 20000%"
  3, "50%"                   => "0% 10% 30% 50%"
  3, "33%"                   => "33%"
  0, "30%"                   => "30%"
  2 * max_time, "{max_time}" => "0% 10% 30% {max_time}"
}

// With huge times, some of the slacks are too large.
test "it tries each slack as merging alone would, and keeps the first of the best" (
  seed: u32,
  size: u8,
  percent: u16?,
  is_huge: Bool,
) {
  var rng = random.new(seed)
  unit = if is_huge { 1 << 46 } else { 1 }
  steps = random_dag(seed, size % 30, unit)
  (handoff, cores) = (unit * (1 + rng.below(6).pow(3)), 1 + rng.below(6))
  most = percent.map(amount => Slack { amount: Int(amount) % 200, is_percent: true })
  file_order = shuffled(steps, seed)
  (starts, own_time) = estimate(steps, file_order, handoff, cores)

  (merged, choice) = choose(steps, file_order, Target { handoff, cores, first: none }, most)
  expect (merged, choice)
    == plain_choice(entrants(steps, starts, file_order, handoff, most), cores, none)
  expect choice.tried[0] == Candidate { slack: none, jobs: steps.size(), build_time: own_time }
  if choice.winner == 0 {
    expect merged.plan.members.items == file_order.sorted_by(step => starts[step])
    expect merged.plan.limit == steps.critical_path(handoff) and merged.tally == Tally {}
  }
}

// Few moves change the time, so this tries every step of a graph.
test "with a step first, each plan is estimated as it's moved, and the first of the best is kept" (
  seed: u32,
  size: u8,
  percent: u8?,
) {
  var rng = random.new(seed)
  steps = random_dag(seed, size % 12)
  (handoff, cores) = (1 + rng.below(4).pow(3), 2 + rng.below(2))
  most = percent.map(amount => Slack { amount, is_percent: true })
  file_order = shuffled(steps, seed)
  all = entrants(steps, estimate(steps, file_order, handoff, cores).0, file_order, handoff, most)
  for step in by_number(steps) {
    target = Target { handoff, cores, first: step }
    expect choose(steps, file_order, target, most) == plain_choice(all, cores, step)
  }
}
