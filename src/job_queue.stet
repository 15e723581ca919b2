// The pool's queue, which gives out each job once all that it needs have ended, and keeps their
// results.
//
// Whatever a thread writes while it has the pool's lock, the next one has to fetch from that core.
// So the queue doesn't count down every job's needs. It goes through the jobs in order, and most
// are ready by their turn. One that isn't is *parked* on a job that it needs, until that one ends.
import ./jobs { Jobs }

// The links are positions in `parked`, counted from 1.
const no_link = u32(0)

// The job has at most `unmet` waits left, which are the first in its list.
data Parked { job: u32, unmet: u32, next: u32 }

// A job has ended if its first result is there. That's so if it isn't 0, or else is in `zeros`.
//
// The first three fields change with every job. They share a cache line with the pool's lock, and
// the gap keeps the rest off that line, so that each core can hold a copy of them.
pub type JobQueue {
  pub readonly taken: Int = 0,
  unseen: Int = 0,       // The first job that hasn't had its turn.
  ended_below: Int = 0,  // No job has ended whose first place is this high.
  gap: [u64; 8] = [0; 8],
  pub readonly results: List<u64>,
  zeros: Set<u32>,
  ready: Deque<u32>,        // Jobs that have had their turn, and can start.
  first_parked: List<u32>,  // For a job's first place, a link to those that are parked on it.
  parked: List<Parked> = [],
  parked_count: u32 = 0,
  depth: u32 = 0,  // The depth of the last job that wasn't ready by its turn.
  gate: Int = -1,  // No unseen job can be ready until `ended_below` is past this.
}

pub fn JobQueue.new(jobs: Jobs) -> JobQueue {
  JobQueue {
    results: List.filled(jobs.steps.size, 0),
    ready: Deque(),
    first_parked: List.filled(jobs.steps.size, no_link),
    zeros: Set(),
  }
}

// Takes a job that's ready, if there is one.
pub inline fn JobQueue.next(edit self, jobs: Jobs) -> u32? {
  job = try (@ready.pop_front() else @next_unseen(jobs))
  @taken += 1
  job
}

// Whether at least `count` jobs are ready.
pub fn JobQueue.has_ready(edit self, jobs: Jobs, count: Int) -> Bool {
  while @ready.size < count { @ready.push_back(@next_unseen(jobs) else return false) }
  true
}

// Takes in the results of the job whose first place is `first`.
pub inline fn JobQueue.finish(edit self, jobs: Jobs, first: u32, outputs: [u64]) {
  for at, output in outputs { @results[first + at] = output }
  @ended_below = max(@ended_below, first + 1)
  if outputs[0] == 0 { @zeros.add(first) }
  if @parked_count > 0 { @release(jobs, @first_parked[first]) }
}

pub fn JobQueue.take_results(edit self) -> List<u64> { @results.take() }

fn JobQueue.release(edit self, jobs: Jobs, first_link: u32) {
  var link = first_link
  while link != no_link {
    waiter = @parked[link - 1]
    if @last_unmet(jobs.waits(waiter.job)[..waiter.unmet]) is some(at) {
      @parked[link - 1] = @park(jobs, waiter.job, at, link)
    } else {
      @ready.push_back(waiter.job)
      @parked_count -= 1
    }

    link = waiter.next
  }
}

inline fn JobQueue.next_unseen(edit self, jobs: Jobs) -> u32? {
  while @unseen < jobs.count() and @ended_below > @gate {
    job = u32(@unseen)
    at = @last_unmet(jobs.waits(job)) else {
      @unseen += 1
      return job
    }

    @set_gate(jobs, job)
    if @ended_below <= @gate { return none }
    @unseen += 1
    @parked.push(@park(jobs, job, at, u32(@parked.size + 1)))
    @parked_count += 1
  }

  none
}

// A job needs one of the depth before its own. If none of those has ended, then no later job can be
// ready either, and there's no point in parking them all.
fn JobQueue.set_gate(edit self, jobs: Jobs, job: u32) {
  while jobs.depth_starts[@depth + 1] <= job { @depth += 1 }
  @gate = jobs.start(jobs.depth_starts[@depth - 1])
}

inline fn JobQueue.last_unmet(self, waits: [u32]) -> Int? {
  waits.find_last_where(place => @results[place] == 0 and not @zeros.has(place))
}

// Parks a job on its wait at position `at`, and returns the entry that `link` has to lead to.
fn JobQueue.park(edit self, jobs: Jobs, job: u32, at: Int, link: u32) -> Parked {
  Parked { job, unmet: u32(at), next: replace(edit @first_parked[jobs.waits(job)[at]], link) }
}
