import random
import ./models { random_dag, shuffled }
import ./plain_schedule { by_number }
import ./rows { Rows }

fn schedule_of(costs: [Int], needs: [List<u32>], cores: Cores) -> Schedule {
  of(Dag { costs, needs: Rows.of(needs) }, 10, cores)
}

test "no jobs take no time" {
  expect schedule_of([], [], 3) == Schedule { order: [], build_time: 0 }
}

test "a free core takes the first ready job, even if another would be wiser" {
  expect schedule_of([0, 0, 90], [[], [], []], 2) == Schedule { order: [0, 1, 2], build_time: 110 }
  expect schedule_of([90, 0, 0], [[], [], []], 2) == Schedule { order: [0, 1, 2], build_time: 100 }
}

test "a job that has just become ready goes before a later one that has been waiting" {
  expect schedule_of([1, 2, 3], [[1], [], []], 1) == Schedule { order: [1, 0, 2], build_time: 36 }
}

test "jobs that end at the same moment all end before any starts" {
  last = each(u32(0), 1)
  expect schedule_of([5, 5, 0, 0, 90], [[], [], [last], [last], []], 2)
    == Schedule { order: [0, 1, 2, 3, 4], build_time: 125 }
}

test "the largest costs and handoffs add up" {
  jobs = Dag { costs: [dag.max_time, 0], needs: Rows.of([[], []]) }
  expect of(jobs, dag.max_time / 2, 1).build_time == 2 * dag.max_time
}

test "it agrees with the plain version, however the jobs are numbered" (
  seed: u32,
  size: u8,
  is_shuffled: Bool,
) {
  var rng = random.new(seed)
  in_order = random_dag(seed, size % 80)
  order = if is_shuffled { shuffled(in_order, seed) } else { by_number(in_order) }
  jobs = in_order.reordered(order, rows.positions_in(order))
  (handoff, cores) = (1 + rng.below(4).pow(3), 1 + rng.below(12))

  (starts, build_time) = plain_schedule.estimate(jobs, by_number(jobs), handoff, cores)
  expect of(jobs, handoff, cores)
    == Schedule { order: by_number(jobs).sorted_by(job => starts[job]), build_time }
}

// These bounds hold for any build that keeps its cores busy, whichever job it takes first.
test "a build is no quicker than is possible, and leaves no core idle without need" (
  seed: u32,
  size: u8,
  few: u8,
) {
  (jobs, cores) = (random_dag(seed, size), 1 + Int(few) % 16)
  (work, path) = (jobs.costs.sum() + 7 * jobs.size(), jobs.critical_path(7))
  time = of(jobs, 7, cores).build_time
  expect path <= time and work <= cores * time <= work + (cores - 1) * path
  expect of(jobs, 7, 4096).build_time == path
}
