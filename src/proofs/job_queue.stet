// Why the queue's claims hold.
part of job_queue

// Each job that has had its turn has been given out, is ready, is parked or is `in_hand`, and is
// just one of those.
spec fn State.accounts_for_all(self, jobs: Jobs, in_hand: u32?) -> Bool {
  0 <= @unseen <= jobs.count() == @parking.spots.size
    and @taken == @given.size
    and every job: u32 { @times_held(job) + Int(in_hand == job) == Int(job < @unseen) }
}

spec fn State.times_held(self, job: u32) -> Int {
  is_parked = job < @parking.spots.size and @parking.spots[job] is not none
  @given.count_of(job) + @ready.items().count_of(job) + Int(is_parked)
}

spec fn State.knows_who_is_ready(self, jobs: Jobs) -> Bool {
  @shows_ends(jobs)
    and is_heap(@ready.items(), is_lower)
    and (every job in @ready.items() { can_start(jobs, job, @ended) })
    and every job in 0..@parking.spots.size {
      if @parking.spots[job] is some(spot) { is_last_wait(jobs.waits_of(job), spot, @ended) }
    }
}

// A job's first result is there exactly if the job has ended, whatever that result is.
spec fn State.shows_ends(self, jobs: Jobs) -> Bool {
  every place: u32 {
    if jobs.is_start(place) { @has_result(place) == @ended.has(place) }
  }
}

spec fn State.has_result(self, place: u32) -> Bool {
  (@results.get(place) else 0) != 0 or @zeros.has(place)
}

spec fn is_last_wait(waits: [u32], spot: Spot, ended: [u32]) -> Bool {
  waits.get(spot.unmet) == spot.place and are_met_from(waits, spot.unmet + 1, ended)
}

spec fn are_met_from(waits: [u32], first: Int, ended: [u32]) -> Bool {
  every at in max(first, 0)..waits.size { ended.has(waits[at]) }
}

// No job is parked on one that has ended, unless that one's waiters are now being released.
spec fn State.parks_only_blocked(self, releasing: u32?) -> Bool {
  every job in 0..@parking.spots.size {
    if @parking.spots[job] is some(spot) { releasing == spot.place or not @ended.has(spot.place) }
  }
}

// The queue can't get stuck: if it has nothing to give and no job is running, then all have run.
pub proof fn never_stalls(queue: JobQueue, job: u32) {
  require holds_none_back(queue.jobs, queue.given(), queue.ended())
  require every given in queue.given() {
    any place in queue.ended() { place == queue.jobs.start_of(given) }
  }

  require job < queue.jobs.count()
  decreases queue.jobs.rank(job)
  claim queue.given().has(job)

  jobs = queue.jobs
  prove every other: u32 {
    if other < jobs.count() and jobs.rank(other) < jobs.rank(job) { queue.given().has(other) }
  } by {
    if other < jobs.count() and jobs.rank(other) < jobs.rank(job) { never_stalls(queue, other) }
  }

  prove every other: u32 {
    if other < jobs.count() and jobs.rank(other) < jobs.rank(job) {
      any place in queue.ended() { place == jobs.start_of(other) }
    }
  }
}
