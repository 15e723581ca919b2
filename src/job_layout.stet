// What the queue relies on in a layout of jobs, and the check of that.
part of jobs

pub spec fn Jobs.is_laid_out(self) -> Bool {
  @have_own_places() and @wait_for_earlier() and @have_true_depths()
}

pub spec fn Jobs.have_own_places(self) -> Bool {
  every later in 0..@count() + 1 {
    every job in 0..later { @start_of(job) < @start_of(later) }
  }
}

pub spec fn Jobs.wait_for_earlier(self) -> Bool {
  every job in 0..@count() {
    every place in @waits_of(job) { @starts_one_below(place, job) }
  }
}

pub spec fn Jobs.starts_one_below(self, place: Int, job: Int) -> Bool {
  any earlier in 0..job { @start_of(earlier) == place }
}

// From the first job of a depth on, each waits for one that's at least as deep as the depth before.
pub spec fn Jobs.have_true_depths(self) -> Bool {
  every depth in 1..@depth_starts.size {
    @all_wait_past(@depth_starts[depth], @start_of(@depth_starts[depth - 1]))
  }
}

// Whether each job from `first` on waits for `gate`, or for a later place.
pub spec fn Jobs.all_wait_past(self, first: Int, gate: Int) -> Bool {
  every job in first..@count() {
    any place in @waits_of(job) { place >= gate }
  }
}

// Laying out the jobs is only tested, and a slip there could leave the pool waiting forever.
pub fn Jobs.check_layout(self) {
  claim @is_laid_out()

  @check_places()
  @check_waits()
  @check_depths()
}

fn Jobs.check_places(self) {
  claim @have_own_places()

  if @bundles is none { return }
  for job in 0..@count() {
    if @start(u32(job)) >= @start(u32(job + 1)) { panic("a job has no place of its own") }
  }
}

fn Jobs.check_waits(self) {
  claim @wait_for_earlier()

  parallel.each_index(@count(), job => {
    if not @waits(u32(job)).all(place => @is_earlier_start(place, job)) {
      panic("a job waits for something other than an earlier job")
    }
  })
}

inline fn Jobs.is_earlier_start(self, place: u32, job: Int) -> Bool {
  claim if result { @starts_one_below(place, job) }

  earlier = if @bundles is some(bundles) {
    u32(bundles.starts.partition_point(start => start < place))
  } else {
    place
  }

  earlier < job and @start(earlier) == place
}

fn Jobs.check_depths(self) {
  claim @have_true_depths()

  var job = @count(), gate = Int.max_value()
  for depth in reverse 1..@depth_starts.size {
    invariant @all_wait_past(job, gate)
    invariant every deeper in max(depth, 1)..@depth_starts.size {
      @all_wait_past(@depth_starts[deeper], @start_of(@depth_starts[deeper - 1]))
    }

    while job > @depth_starts[depth] {
      job -= 1
      gate = min(gate, @waits(u32(job)).max() else panic("a job with no waits isn't at depth 0"))
    }

    if gate < @start(@depth_starts[depth - 1]) { panic("a job is deeper than its waits make it") }
  }
}
