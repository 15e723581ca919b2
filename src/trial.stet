// Runs the steps and the bundles on the same pool, and compares them.
import splitmix
import ./jobs { Jobs }
import ./plan { Plan }
import ./pool { Threads }
import ./work

pub type Repeats = Int where it >= 1, "must be at least 1"

pub data Timing { handoffs: Int, time: Duration }

// `plain_time` is what one thread takes, with no pool. Each of the others is the best of `repeats`.
pub data Trial {
  threads: Threads,
  repeats: Repeats,
  unbundled: Timing,
  bundled: Timing,
  plain_time: Duration,
  checksum: u64,
}

pub data Mismatch { step: Int }

// Fails if any run gives a step a different result than one thread does. `file_order` lists the
// steps as the graph file does.
pub fn compare(
  take plan: Plan,
  take file_order: List<u32>,
  threads: Threads,
  repeats: Repeats,
) -> Trial {
  claim if succeeds {
    pool.run.calls.size == 2 * repeats and every pool.run(jobs, _) returned finished {
      agrees(finished.results, jobs.steps, work.run_in_order((old plan).steps))
    }
  }

  // Both the plan's bundles and its steps are run, and each one's time is the best of its own runs.
  claim if succeeds { result.repeats == repeats }
  claim if succeeds {
    any Jobs.of_bundles(laid_out) returned jobs {
      identical(laid_out, old plan) and is_best_of(repeats, jobs, result.bundled.time)
    }
  }

  claim if succeeds {
    any Jobs.of_steps(laid_out, order) returned jobs {
      identical(laid_out, (old plan).steps)
        and order == old file_order
        and is_best_of(repeats, jobs, result.unbundled.time)
    }
  }

  start = Clock.monotonic()
  expected = work.run_in_order(plan.steps)
  plain_time = Clock.monotonic() - start

  bundles = Frozen.of(Jobs.of_bundles(plan))
  single_steps = Frozen.of(Jobs.of_steps(plan.into_steps(), file_order))
  var unbundled = time_run(single_steps, threads, expected)
  var bundled = time_run(bundles, threads, expected)

  // The two take turns, so that a busy spell on the machine doesn't count against just one.
  for turn in 1..repeats {
    invariant is_best_of(turn, single_steps, unbundled.time)
    invariant is_best_of(turn, bundles, bundled.time)

    unbundled.time = min(unbundled.time, time_run(single_steps, threads, expected).time)
    bundled.time = min(bundled.time, time_run(bundles, threads, expected).time)
  }

  var checksum = u64(0)
  for result in expected { checksum = splitmix.mix(checksum ^ result) }
  Trial { threads, repeats, unbundled, bundled, plain_time, checksum }
}

// Whether these jobs have been run `count` times, and the shortest of those runs took `time`.
spec fn is_best_of(count: Int, jobs: Jobs, time: Duration) -> Bool {
  pool.run(Frozen.of(jobs)).calls.size == count
    and (any pool.run(given, _) returned finished {
      identical<Jobs>(given, jobs) and finished.time == time
    })
    and every pool.run(given, _) returned finished {
      if identical<Jobs>(given, jobs) { time <= finished.time }
    }
}

fn time_run(jobs: Frozen<Jobs>, threads: Threads, expected: [u64]) -> Timing {
  finished = pool.run(jobs, threads)
  check_results(finished.results, jobs.steps, jobs.places, expected)
  Timing { handoffs: finished.handoffs, time: finished.time }
}

// A run has exactly one result for each step, and it's the expected one. `steps` says which step
// each result is for.
spec fn agrees(results: [u64], steps: [u32], expected: [u64]) -> Bool {
  results.size == steps.size == expected.size
    and steps.all_distinct(step => step)
    and every place, step in steps { expected.get(step) == results[place] }
}

// `places` isn't trusted. It only saves a search for a step that ran twice.
fn check_results(results: [u64], steps: [u32], places: [u32], expected: [u64]) {
  require results.size == steps.size == expected.size
  claim if succeeds { agrees(results, steps, expected) }
  claim succeeds == every place, step in steps {
    places.get(step) is some(own) and own == place and expected.get(step) == results[place]
  }

  for place, step in steps {
    is_own_place = places.get(step) is some(own) and own == place
    if not is_own_place or expected.get(step) != results[place] { fail Mismatch { step } }
  }
}
