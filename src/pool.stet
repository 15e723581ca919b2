// Runs jobs on a pool of threads, which share one queue. Every job goes through that queue, and
// each trip is a *handoff*: a thread takes the lock, hands in its last job and takes the next.
import cores
import tasks
import ./jobs { Jobs }

pub type Threads = Int where 1 <= it <= 256, "must be from 1 to 256"

// What a thread has in hand.
type Desk { job: u32? = none, values: List<u64> = [] }

type Turn = work | wait | stop

type JobBoard {
  results: List<u64>,
  unmet_needs: List<u32>,
  ready: List<u32>,    // Every job that has become ready, in that order.
  handoffs: Size = 0,  // How many of those have been taken.
  idle_threads: Size = 0,
}

locked port Board = JobBoard { trade, has_news, finish }

const news = tasks.Notify.new()

fn JobBoard.new(jobs: Jobs) -> JobBoard {
  var unmet_needs = List<u32>.filled(jobs.count(), 0), ready = List<u32>()
  for user in jobs.users.items { unmet_needs[user] += 1 }
  ready.reserve(jobs.count())
  for job, count in unmet_needs {
    if count == 0 { ready.push(u32(job)) }
  }

  JobBoard { results: List.filled(jobs.steps.items.size, 0), unmet_needs, ready }
}

// Takes in the job on the desk, and puts the next one there if any is ready.
fn JobBoard.trade(edit self, jobs: Jobs, edit desk: Desk, was_idle: Bool) -> Turn {
  if was_idle { @idle_threads -= 1 }
  if desk.job.take() is some(done) {
    jobs.store(done, desk.values, edit @results)
    for user in jobs.users.row(done) {
      @unmet_needs[user] -= 1
      if @unmet_needs[user] == 0 { @ready.push(user) }
    }
  }

  if @handoffs == jobs.count() { return :stop }
  job = @ready.get(@handoffs) else {
    @idle_threads += 1
    return :wait
  }

  @handoffs += 1
  desk.job = job
  jobs.load(job, @results, edit desk.values)
  if @idle_threads > 0 and @has_news() { news.wake_all() }
  :work
}

// Whether an idle thread has a job to take, or can stop.
fn JobBoard.has_news(self) -> Bool { @handoffs < @ready.size or @handoffs == @unmet_needs.size }

fn JobBoard.finish(edit self) -> (List<u64>, Int) { (replace(edit @results, []), @handoffs) }

fn work_until_done(jobs: Jobs) {
  var desk = Desk {}, was_idle = false
  loop {
    turn = Board.trade(jobs, edit desk, was_idle)
    was_idle = turn == :wait
    if desk.job is some(job) { jobs.run(job, edit desk.values) }
    if turn == :stop { return }
    if was_idle and not news.wait_until(forever, () => Board.has_news()) {
      panic("nothing cancels the pool")
    }
  }
}

// `results` are in the order of the steps. `time` includes starting the threads.
pub data Run { results: List<u64>, handoffs: Int, time: Duration }

pub fn run(jobs: Jobs, threads: Threads) -> Run {
  with Board = JobBoard(jobs) {
    start = Clock.monotonic()
    cores.each(threads, _ => work_until_done(jobs))
    time = Clock.monotonic() - start
    (results, handoffs) = Board.finish()
    Run { results: jobs.by_step(results), handoffs, time }
  }
}
