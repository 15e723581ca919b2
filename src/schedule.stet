// The estimate of a real build, which has only so many cores.
import ./dag { Dag, Handoff }

pub type Cores = Int where 1 <= it <= 4096, "must be from 1 to 4096"

// `order` lists the jobs as they start, and `build_time` is when the last of them ends.
pub data Schedule { order: List<u32>, build_time: Int }

data Running { end: Int, job: u32 }

// The jobs that haven't started. They're looked at in order, up to `unseen`, so only those that
// weren't ready in their turn have to go through a heap.
type Waiting {
  unmet: List<u32>,  // How many of each job's needs haven't ended.
  unseen: Size = 0,
  latecomers: Heap<u32> = Heap(),
}

inline fn Waiting.take_first_ready(edit self) -> u32? {
  if @latecomers.pop(is_lower) is some(job) { return job }
  while @unseen < @unmet.size {
    job = u32(@unseen)
    @unseen += 1
    if @unmet[job] == 0 { return job }
  }

  none
}

inline fn Waiting.meet_need_of(edit self, job: u32) {
  @unmet[job] -= 1
  if @unmet[job] == 0 and job < @unseen { @latecomers.push(job, is_lower) }
}

// A job holds a core for a handoff plus its cost, and a free core takes the ready job with the
// lowest number. The jobs needn't be numbered in dependency order.
pub fn of(jobs: Dag, handoff: Handoff, cores: Cores) -> Schedule {
  users = jobs.needs.inverted()
  var waiting = Waiting { unmet: List.filled_by(jobs.size(), job => u32(jobs.needs.row(job).size)) }
  var running = Heap<Running>(), order = List<u32>(), now = 0
  order.reserve(jobs.size())
  loop {
    while running.size < cores and waiting.take_first_ready() is some(job) {
      users.items.prefetch(users.start(job))  // They're read when it ends.
      order.push(job)
      running.push(Running { end: now + handoff + jobs.costs[job], job }, ends_sooner)
    }

    // Jobs that end at the same moment all end before any starts.
    now = running.peek()?.end else break
    while running.peek() is some(first) and first.end == now {
      for user in users.row(first.job) { waiting.meet_need_of(user) }
      running.pop(ends_sooner)
    }
  }

  Schedule { order, build_time: now }
}

// The order in which ready jobs start, in this estimate and in the pool's queue.
pub fn is_lower(a: u32, b: u32) -> Bool { a < b }

fn ends_sooner(a: Running, b: Running) -> Bool { a.end < b.end }
