// Runs jobs on a pool of threads, which share one queue. Every job goes through that queue, and
// each trip is a *handoff*: a thread takes the lock, hands in its last job and takes the next.
import cores
import tasks
import ./job_queue { JobQueue }
import ./jobs { Jobs, Values }

pub type Threads = Int where 1 <= it <= 256, "must be from 1 to 256"

// What a thread has in hand.
type Desk { thread: Int, job: u32? = none, values: Values = Values.new() }

// A thread that has been called back from sleep is `waking` until its next trade.
type Activity = busy | asleep | waking

type Turn = work(u32) | sleep | stop

type JobBoard {
  queue: JobQueue?,  // This is none once the board is closed.
  activities: List<Activity>,
  sleepers: List<Int> = [],
  waking_count: Size = 0,
}

locked port Board = JobBoard { trade, is_called, close }

// Each thread derives its own alarm from this, so that one job doesn't wake the whole pool.
const alarms = tasks.Notify.new()

fn JobBoard.new(jobs: Frozen<Jobs>, threads: Threads) -> JobBoard {
  JobBoard { queue: JobQueue(jobs), activities: List.filled(threads, :busy) }
}

// Takes in the job on the desk, and puts the next one there if any is ready.
fn JobBoard.trade(edit self, jobs: Jobs, edit desk: Desk) -> Turn {
  if @activities[desk.thread] == :waking {
    @activities[desk.thread] = :busy
    @waking_count -= 1
  }

  edit queue = @queue else panic("the board is closed")
  if desk.job.take() is some(done) { queue.finish(done, desk.values.outputs) }

  if queue.taken() == jobs.count() { return :stop }
  job = queue.next() else {
    @activities[desk.thread] = :asleep
    @sleepers.push(desk.thread)
    return :sleep
  }

  desk.job = job
  jobs.load(job, queue.results(), edit desk.values)
  if not @sleepers.is_empty() { @call_sleepers(jobs) }
  :work(job)
}

// Wakes a thread for each job that's waiting, or all of them once the last job has been taken.
fn JobBoard.call_sleepers(edit self, jobs: Jobs) {
  edit queue = @queue else panic("the board is closed")
  while @sleepers.last() is some(thread) {
    if queue.taken() < jobs.count() and not queue.has_ready(@waking_count + 1) { return }
    @sleepers.pop()
    @activities[thread] = :waking
    @waking_count += 1
    alarms.derive(thread).wake_all()
  }
}

fn JobBoard.is_called(self, thread: Int) -> Bool { @activities[thread] == :waking }

// Gives up the queue, with its results, once every thread has stopped.
fn JobBoard.close(edit self) -> JobQueue { @queue.take() else panic("the board is closed") }

fn work_until_done(jobs: Jobs, thread: Int) {
  var desk = Desk { thread }
  loop {
    match Board.trade(jobs, edit desk) {
      :work(job) => jobs.run(job, edit desk.values)
      :sleep => if not alarms.derive(thread).wait_until(forever, () => Board.is_called(thread)) {
        panic("nothing cancels the pool")
      }
      :stop => return
    }
  }
}

// `results` are by place. `time` includes starting the threads.
pub data Run { results: List<u64>, handoffs: Int, time: Duration }

pub fn run(jobs: Frozen<Jobs>, threads: Threads) -> Run {
  // The clock is read before any thread's work, and again after it all.
  claim before work_until_done(_, _) { Clock.monotonic.calls.size == 1 }
  claim after work_until_done(_, _) returned _ { Clock.monotonic called }

  with Board = JobBoard(jobs, threads) {
    start = Clock.monotonic()
    cores.each(threads, thread => work_until_done(jobs, thread))
    time = Clock.monotonic() - start
    queue = Board.close()
    Run { handoffs: queue.taken(), results: queue.into_results(), time }
  }
}
