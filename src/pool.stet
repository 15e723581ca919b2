// Runs jobs on a pool of threads, which share one queue. Every job goes through that queue, and
// each trip is a *handoff*: a thread takes the lock, hands in its last job and takes the next.
import cores
import tasks
import ./jobs { Jobs }

pub type Threads = Int where 1 <= it <= 256, "must be from 1 to 256"

// What a thread has in hand.
type Desk { thread: Int, job: u32? = none, values: List<u64> = [] }

// A thread that has been called back from sleep is `waking` until its next trade.
type Activity = busy | asleep | waking

type Turn = work(u32) | sleep | stop

type JobBoard {
  results: List<u64>,
  unmet_needs: List<u32>,
  ready: List<u32>,    // Every job that has become ready, in that order.
  handoffs: Size = 0,  // How many of those have been taken.
  activities: List<Activity>,
  sleepers: List<Int> = [],
  waking_count: Size = 0,
}

locked port Board = JobBoard { trade, is_called, finish }

// Each thread derives its own alarm from this, so that one job doesn't wake the whole pool.
const alarms = tasks.Notify.new()

fn JobBoard.new(jobs: Jobs, threads: Threads) -> JobBoard {
  var unmet_needs = List<u32>.filled(jobs.count(), 0), ready = List<u32>()
  for user in jobs.users.items { unmet_needs[user] += 1 }
  ready.reserve(jobs.count())
  for job, count in unmet_needs {
    if count == 0 { ready.push(u32(job)) }
  }

  JobBoard {
    results: List.filled(jobs.steps.items.size, 0),
    unmet_needs,
    ready,
    activities: List.filled(threads, :busy),
  }
}

// Takes in the job on the desk, and puts the next one there if any is ready.
fn JobBoard.trade(edit self, jobs: Jobs, edit desk: Desk) -> Turn {
  if @activities[desk.thread] == :waking {
    @activities[desk.thread] = :busy
    @waking_count -= 1
  }

  if desk.job.take() is some(done) {
    jobs.store(done, desk.values, edit @results)
    for user in jobs.users.row(done) {
      @unmet_needs[user] -= 1
      if @unmet_needs[user] == 0 { @ready.push(user) }
    }
  }

  if @handoffs == jobs.count() { return :stop }
  job = @ready.get(@handoffs) else {
    @activities[desk.thread] = :asleep
    @sleepers.push(desk.thread)
    return :sleep
  }

  @handoffs += 1
  desk.job = job
  jobs.load(job, @results, edit desk.values)
  @call_sleepers(is_over: @handoffs == jobs.count())
  :work(job)
}

// Wakes a thread for each job that's waiting, or all of them once the last job has been taken.
fn JobBoard.call_sleepers(edit self, is_over: Bool) {
  while is_over or @waking_count < @ready.size - @handoffs {
    thread = @sleepers.pop() else return
    @activities[thread] = :waking
    @waking_count += 1
    alarms.derive(thread).wake_all()
  }
}

fn JobBoard.is_called(self, thread: Int) -> Bool { @activities[thread] == :waking }

fn JobBoard.finish(edit self) -> (List<u64>, Int) { (replace(edit @results, []), @handoffs) }

fn work_until_done(jobs: Jobs, thread: Int) {
  var desk = Desk { thread }
  loop {
    match Board.trade(jobs, edit desk) {
      :work(job) => jobs.run(job, edit desk.values)
      :sleep => if not alarms.derive(thread).wait_until(forever, () => Board.is_called(thread)) {
        panic("nothing cancels the pool")
      }
      :stop => return
    }
  }
}

// `results` are in the order of the steps. `time` includes starting the threads.
pub data Run { results: List<u64>, handoffs: Int, time: Duration }

pub fn run(jobs: Jobs, threads: Threads) -> Run {
  with Board = JobBoard(jobs, threads) {
    start = Clock.monotonic()
    cores.each(threads, thread => work_until_done(jobs, thread))
    time = Clock.monotonic() - start
    (results, handoffs) = Board.finish()
    Run { results: jobs.by_step(results), handoffs, time }
  }
}
