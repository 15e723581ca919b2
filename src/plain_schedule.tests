// The build time, in the owner's words and with no queues. The real code has to agree with it.
import ./dag { Dag }

// Returns when each job starts, and the build time. Free cores go by the order of `priority`.
pub fn estimate(jobs: Dag, priority: [u32], handoff: Int, cores: Int) -> (List<Int>, Int) {
  var ends = List<Int?>.filled(jobs.size(), none), starts = List.filled(jobs.size(), 0), now = 0
  loop {
    var busy = ends.count(end => end is some(time) and time > now)
    for job in priority {
      is_ready = jobs.needs.row(job).all(need => ends[need] is some(time) and time <= now)
      if busy < cores and ends[job] is none and is_ready {
        starts[job] = now
        ends[job] = now + handoff + jobs.costs[job]
        busy += 1
      }
    }

    now = ends.filter_map(end => end).filter(end => end > now).min() else return (starts, now)
  }
}

pub fn by_number(jobs: Dag) -> List<u32> { List.filled_by(jobs.size(), job => u32(job)) }
