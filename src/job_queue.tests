import random
import ./merging
import ./models { Sketch, dag_of }

// Takes jobs and ends them in a random order, with about half of the results being 0.
fn expect_ready_jobs_given_out(jobs: Jobs, seed: u8) {
  var rng = random.new(seed), queue = JobQueue(jobs)
  var waiting = List.filled_by(jobs.count(), job => u32(job))
  var running = List<u32>(), ended = Set<u32>()
  while ended.size < jobs.count() {
    ready = waiting.filter(job => jobs.waits(job).all(place => ended.has(place)))
    wanted = rng.below(4)
    expect queue.has_ready(jobs, wanted) == (ready.size >= wanted)

    if running.is_empty() or rng.below(3) > 0 {
      given = queue.next(jobs)
      expect (given is none) == ready.is_empty()
      if given is some(job) {
        expect ready.has(job)
        waiting.retain(other => other != job)
        running.push(job)
      }
    } else {
      first = jobs.start(running.swap_remove(rng.below(running.size)))
      queue.finish(jobs, first, [u64(rng.below(2))])
      ended.add(first)
    }
  }

  expect queue.next(jobs) is none
}

test "it gives out a job exactly if one is ready" (sketches: List<Sketch>, seed: u8) {
  steps = dag_of(sketches)
  expect_ready_jobs_given_out(Jobs.of_steps(steps), seed)
  plan = merging.merge(steps, 5, steps.critical_path(5)).plan
  expect_ready_jobs_given_out(Jobs.of_bundles(plan), seed)
}
