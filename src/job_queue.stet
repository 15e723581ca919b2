// The pool's queue, which always gives out the first job that's ready, and keeps their results.
//
// Whatever a thread writes while it has the pool's lock, the next one has to fetch from that core.
// So the queue doesn't count down every job's needs. It goes through the jobs in order, and one
// that isn't ready by its turn is *parked* on a job that it needs, until that one ends.
part proofs/job_queue

import ./jobs { Jobs }
import ./parking { Parking, Spot }
import ./schedule { is_lower }

pub type JobQueue { state: State, jobs: Frozen<Jobs> }
  claim @jobs.is_laid_out()
  claim @state.accounts_for_all(@jobs, none)
  claim @state.knows_who_is_ready(@jobs)
  claim @state.parks_only_blocked(none)
  claim every method { identical(@jobs, old @jobs) }

// A job has ended if its first result is there. That's so if it isn't 0, or else is in `zeros`.
//
// The first two fields change with every job. They share a cache line with the pool's lock, and
// the gap keeps the rest off that line, so that each core can hold a copy of them. The two fit in
// one word, so that no line can end between them, wherever on the stack the queue is.
type State {
  taken: u32 = 0,
  unseen: u32 = 0,  // The first job that hasn't had its turn.
  gap: [u64; 8] = [0; 8],
  results: List<u64>,
  zeros: Set<u32>,
  ready: Heap<u32>,  // Jobs that have had their turn, and can start.
  parking: Parking,
  given: ProofOnly<List<u32>> = proof_only([]),
  ended: ProofOnly<List<u32>> = proof_only([]),
}

// Every job that `next` has returned.
pub spec fn JobQueue.given(self) -> [u32] { @state.given }

// The first place of every job that has been passed to `finish`.
pub spec fn JobQueue.ended(self) -> [u32] { @state.ended }

spec fn can_start(jobs: Jobs, job: Int, ended: [u32]) -> Bool {
  every place in jobs.waits_of(job) { ended.has(place) }
}

// Whether every job that can start is in `given`.
spec fn holds_none_back(jobs: Jobs, given: [u32], ended: [u32]) -> Bool {
  every job: u32 {
    if job < jobs.count() and can_start(jobs, job, ended) { given.has(job) }
  }
}

pub fn JobQueue.new(take jobs: Frozen<Jobs>) -> JobQueue {
  claim result.given() == [] and result.ended() == [] and identical(result.jobs, old jobs)

  jobs.check_layout()
  state = State {
    results: List.filled(jobs.steps.size, 0),
    zeros: Set(),
    ready: Heap(),
    parking: Parking(jobs.count(), jobs.steps.size),
  }

  JobQueue { state, jobs }
}

// Takes the first job that's ready, if there is one.
pub inline fn JobQueue.next(edit self) -> u32? {
  // No job is given out twice, or before all that it waits for have ended.
  claim if result is some(job) {
    job < @jobs.count()
      and not (old self).given().has(job)
      and can_start(@jobs, job, @ended())
      and @given() == (old self).given() + [job]
  }

  // It's the first that can start, of those that haven't been given out.
  claim if result is some(job) {
    every earlier: u32 {
      if earlier < job and can_start(@jobs, earlier, @ended()) { @given().has(earlier) }
    }
  }

  // No job that could start is held back.
  claim if result is none {
    @given() == (old self).given() and holds_none_back(@jobs, @given(), @ended())
  }

  claim @ended() == (old self).ended() and @state.results == old @state.results

  job = @state.ready.pop(is_lower) else @state.next_unseen(@jobs) else return none

  @state.taken += 1
  @state.given = proof_only(@state.given + [job])
  job
}

// Whether at least `count` jobs are ready.
pub fn JobQueue.has_ready(edit self, count: Int) -> Bool {
  // If it says no, it has counted every job that could start.
  claim result == (@state.ready.size >= count)
  claim result or holds_none_back(@jobs, @given() + @state.ready.items(), @ended())
  claim @given() == (old self).given()
  claim @ended() == (old self).ended() and @state.results == old @state.results

  while @state.ready.size < count {
    job = @state.next_unseen(@jobs) else return false
    @state.ready.push(job, is_lower)
  }

  true
}

// Takes in a job's results.
pub inline fn JobQueue.finish(edit self, job: u32, outputs: [u64]) {
  require job < @jobs.count() and outputs.size == @jobs.start(job + 1) - @jobs.start(job)
  claim @given() == (old self).given()
    and @ended() == (old self).ended() + [u32(@jobs.start_of(job))]

  // They go in its own places, and no other result changes.
  claim is_stored(old @state.results, @state.results, @jobs.start_of(job), outputs)

  first = @jobs.start(job)
  @state.record(@jobs, job, first, outputs)
  if @state.parking.count > 0 { @state.release(@jobs, first) }
}

spec fn is_stored(before: [u64], after: [u64], first: Int, outputs: [u64]) -> Bool {
  after.size == before.size and every place in 0..after.size {
    after[place] == (outputs.get(place - first) else before[place])
  }
}

pub inline fn JobQueue.taken(self) -> Int {
  claim result == @given().size

  @state.taken
}

// The results so far, by place.
pub inline fn JobQueue.results(self) -> [u64] { @state.results }

pub fn JobQueue.into_results(take self) -> List<u64> { take @state.results }

inline fn State.record(edit self, jobs: Jobs, job: u32, first: u32, outputs: [u64]) {
  proved require jobs.is_laid_out() and job < jobs.count() and first == jobs.start_of(job)
  proved require first + outputs.size == jobs.start_of(job + 1)
  proved require @knows_who_is_ready(jobs) and @parks_only_blocked(none)
  claim @ended == old @ended + [first] and is_stored(old @results, @results, first, outputs)
  claim @knows_who_is_ready(jobs) and @parks_only_blocked(first)

  for at, output in outputs {
    invariant at == 0 or first < @results.size

    @results[first + at] = output
  }

  if outputs[0] == 0 { @zeros.add(first) }
  @ended = proof_only(@ended + [first])
}

fn State.release(edit self, jobs: Jobs, place: u32) {
  proved require jobs.is_laid_out() and @ended.has(place) and @parks_only_blocked(place)
  proved require @accounts_for_all(jobs, none) and @knows_who_is_ready(jobs)
  claim @accounts_for_all(jobs, none) and @knows_who_is_ready(jobs) and @parks_only_blocked(none)

  while @parking.top(place) is some(waiter) {
    invariant @accounts_for_all(jobs, none)
    invariant @knows_who_is_ready(jobs)
    invariant @parks_only_blocked(place)

    if @blocked_at(jobs, waiter.job, waiter.unmet) is some(spot) {
      @parking.move_top(place, spot)
    } else {
      @parking.remove_top(place)
      @ready.push(waiter.job, is_lower)
    }
  }
}

inline fn State.next_unseen(edit self, jobs: Jobs) -> u32? {
  proved require jobs.is_laid_out() and @accounts_for_all(jobs, none)
  proved require @knows_who_is_ready(jobs) and @parks_only_blocked(none)
  claim @accounts_for_all(jobs, result)
  claim @knows_who_is_ready(jobs) and @parks_only_blocked(none)
  claim if result is some(job) { can_start(jobs, job, @ended) } else { @unseen == jobs.count() }

  while @unseen < jobs.count() {
    invariant @accounts_for_all(jobs, none)

    job = @unseen
    spot = @blocked_at(jobs, job, jobs.waits(job).size) else {
      @unseen += 1
      return job
    }

    @unseen += 1
    @parking.park(job, spot)
  }

  none
}

// Finds the last of a job's first `count` waits that hasn't ended.
inline fn State.blocked_at(self, jobs: Jobs, job: u32, count: Int) -> Spot? {
  proved require jobs.wait_for_lower() and job < jobs.count() and @shows_ends(jobs)
  proved require are_met_from(jobs.waits_of(job), count, @ended)
  claim if result is some(spot) {
    is_last_wait(jobs.waits_of(job), spot, @ended) and not @ended.has(spot.place)
  } else {
    can_start(jobs, job, @ended)
  }

  waits = jobs.waits(job)
  for at in reverse 0..count {
    place = waits[at]
    if @results[place] == 0 and not @zeros.has(place) { return Spot { place, unmet: u32(at) } }
  }

  none
}
