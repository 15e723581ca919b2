// The estimate of a real build, which has only so many cores.
import ./dag { Dag, Handoff }

pub type Cores = Int where 1 <= it <= 4096, "must be from 1 to 4096"

// `order` lists the jobs as they start, and `build_time` is when the last of them ends.
pub data Schedule { order: List<u32>, build_time: Int }

data Running { end: Int, job: u32 }

// A job holds a core for a handoff plus its cost, and a free core takes the ready job with the
// lowest number. The jobs needn't be numbered in dependency order.
pub fn of(jobs: Dag, handoff: Handoff, cores: Cores) -> Schedule {
  users = jobs.needs.inverted()
  var unmet = List.filled_by(jobs.size(), job => u32(jobs.needs.row(job).size))
  var ready = Heap<u32>(), running = Heap<Running>(), order = List<u32>(), now = 0
  for job, count in unmet {
    if count == 0 { ready.push(u32(job), is_lower) }
  }

  order.reserve(jobs.size())
  loop {
    while running.size < cores and ready.pop(is_lower) is some(job) {
      order.push(job)
      running.push(Running { end: now + handoff + jobs.costs[job], job }, ends_sooner)
    }

    // Jobs that end at the same moment all end before any starts.
    now = running.peek()?.end else break
    while running.peek() is some(first) and first.end == now {
      for user in users.row(first.job) {
        unmet[user] -= 1
        if unmet[user] == 0 { ready.push(user, is_lower) }
      }

      running.pop(ends_sooner)
    }
  }

  Schedule { order, build_time: now }
}

fn is_lower(a: u32, b: u32) -> Bool { a < b }

fn ends_sooner(a: Running, b: Running) -> Bool { a.end < b.end }
