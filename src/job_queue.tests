import random
import ./dag { Dag }
import ./merging
import ./models { Sketch, dag_of, plan_of, shuffled }
import ./plain_schedule { by_number }
import ./rows { Rows }

// Takes jobs and ends them in a random order, with about half of the results being 0.
fn expect_ready_jobs_given_out(jobs: Jobs, seed: u8) {
  var rng = random.new(seed), queue = JobQueue(Frozen.of(jobs))
  var waiting = List.filled_by(jobs.count(), job => u32(job))
  var running = List<u32>(), ended = Set<u32>()
  while ended.size < jobs.count() {
    ready = waiting.filter(job => jobs.waits(job).all(place => ended.has(place)))
    wanted = rng.below(4)
    expect queue.has_ready(wanted) == (ready.size >= wanted)

    if running.is_empty() or rng.below(3) > 0 {
      given = queue.next()
      expect given == ready.first()
      if given is some(job) {
        waiting.retain(other => other != job)
        running.push(job)
      }
    } else {
      job = running.swap_remove(rng.below(running.size))
      first = jobs.start(job)
      queue.finish(job, List.filled_by(jobs.start(job + 1) - first, _ => u64(rng.below(2))))
      ended.add(first)
    }
  }

  expect queue.next() is none
}

test "it gives out the first job that's ready, if any is" (sketches: List<Sketch>, seed: u8) {
  steps = dag_of(sketches)
  expect_ready_jobs_given_out(Jobs.of_steps(steps, shuffled(steps, seed)), seed)
  plan = merging.merge(steps, 5, steps.critical_path(5)).plan
  expect_ready_jobs_given_out(Jobs.of_bundles(plan), seed)
}

// The bundles are scan, bake, music, film and icon, and there are two threads.
test "a bundle that has just become ready goes before a later one that has been waiting" {
  steps = Dag { costs: [1, 400, 200, 200, 1], needs: Rows.of([[], [0], [], [], [0]]) }
  jobs = Jobs.of_bundles(plan_of(steps, [0, 1, 2, 3, 4], 1, 999))
  var queue = JobQueue(Frozen.of(jobs))
  (some(scan), some(music)) = (queue.next(), queue.next()) else panic("two jobs need nothing")
  queue.finish(scan, [1])
  third = queue.next() else panic("three jobs are ready")
  expect [scan, music, third].map(job => jobs.steps[jobs.start(job)]) == [0, 2, 1]
}

// The last job needs the end of a chain that starts late, and then many jobs that have ended.
// Looking through all of those at each turn would take minutes.
test "a job with many needs isn't looked through again and again" {
  (length, root_count) = (50_000, 200_000)
  var needs = Rows.new()
  for node in 0..2 * length - 1 {
    if node >= 2 { needs.add(u32(node - 2)) }
    needs.end_row()
  }

  for _ in 0..root_count { needs.end_row() }
  for node in 2 * length - 2..needs.count() { needs.add(u32(node)) }
  needs.end_row()

  steps = Dag { costs: List.filled(needs.count(), 0), needs }
  jobs = Jobs.of_steps(steps, by_number(steps))
  var queue = JobQueue(Frozen.of(jobs))
  late = queue.next() else panic("the first job needs nothing")
  while queue.next() is some(job) { queue.finish(job, [1]) }
  queue.finish(late, [1])
  while queue.next() is some(job) {
    expect not queue.has_ready(1)
    queue.finish(job, [1])
  }

  expect queue.taken() == jobs.count()
}
