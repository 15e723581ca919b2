// What the queue relies on in a layout of jobs, and the check of that.
part of jobs

pub spec fn Jobs.is_laid_out(self) -> Bool { @have_own_places() and @wait_for_lower() }

pub spec fn Jobs.have_own_places(self) -> Bool {
  every later in 0..@count() + 1 {
    every job in 0..later { @start_of(job) < @start_of(later) }
  }
}

// Every wait is for a job of a lower rank, so there's no circle.
pub spec fn Jobs.wait_for_lower(self) -> Bool {
  every job in 0..@count() {
    every place in @waits_of(job) { @is_start_of_lower_rank(place, job) }
  }
}

// Whether some job starts at `place`, and has a lower rank than `job`.
spec fn Jobs.is_start_of_lower_rank(self, place: Int, job: Int) -> Bool {
  any other: u32 {
    other < @count() and @start_of(other) == place and @rank(other) < @rank(job)
  }
}

// The number of a job's step or bundle, which is in dependency order. A single step's job goes by
// the graph file's order instead, so its own number won't do.
pub spec fn Jobs.rank(self, job: Int) -> Int {
  match @grouping {
    :single_steps => @steps.get(job) else 0
    :bundles(_) => job
  }
}

pub spec fn Jobs.is_start(self, place: Int) -> Bool {
  any job in 0..@count() { @start_of(job) == place }
}

// Laying out the jobs is only tested, and a slip there could leave the pool waiting forever.
pub fn Jobs.check_layout(self) {
  claim @is_laid_out()

  @check_places()
  @check_waits()
}

fn Jobs.check_places(self) {
  claim @have_own_places()

  // A single step's place is its job's number, so there's nothing to check.
  if @grouping is :single_steps { return }
  for job in 0..@count() {
    if @start(u32(job)) >= @start(u32(job + 1)) { panic("a job has no place of its own") }
  }
}

fn Jobs.check_waits(self) {
  claim @wait_for_lower()

  parallel.each_index(@count(), job => {
    if not @waits(u32(job)).all(place => @finds_lower_rank_at(place, job)) {
      panic("a job waits for something other than a job of a lower rank")
    }
  })
}

inline fn Jobs.finds_lower_rank_at(self, place: u32, job: Int) -> Bool {
  proved require 0 <= job < @count()
  claim if result { @is_start_of_lower_rank(place, job) }

  match @grouping {
    :single_steps => place < @steps.size and @steps[place] < @steps[job]
    :bundles(bundles) => {
      other = u32(bundles.starts.partition_point(start => start < place))
      other < job and @start(other) == place
    }
  }
}
