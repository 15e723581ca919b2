// Steps or bundles, laid out for running. Each is a job that can run on its own once it has been
// given the results that it needs from other jobs.
part job_layout

import parallel
import ./dag { Dag }
import ./plan { Plan }
import ./rows { Rows }
import ./work

// A step's *place* is its position in `steps`. Each job's places lie side by side, and the jobs are
// numbered as they're written, since the first that's ready is the next to start.
pub type Jobs {
  pub readonly steps: List<u32>,
  pub readonly places: List<u32>,  // For each step, its place.
  by_place: Dag,                   // The steps' costs and needs, with places for numbers.
  grouping: Grouping,
}

// Single steps could be laid out as bundles of one, but their starts are just their numbers and
// their waits are just their needs. Storing those again would take 12 MB for a million steps, and
// would slow the run that the bundles are measured against.
//
// The queue and the pool see no difference, since they only use `count`, `start` and `waits`.
type Grouping = single_steps | bundles(Bundles)

// For each bundle, its first place, and those of the bundles that it waits for.
type Bundles { starts: List<u32>, waits: Rows }

// `file_order` lists the steps as the graph file does, so a job may wait for a later one.
pub fn Jobs.of_steps(graph: Dag, take file_order: List<u32>) -> Jobs {
  claim result.steps == old file_order and every job: u32 { result.start_of(job) == job }

  lay_out(graph, file_order, :single_steps)
}

pub fn Jobs.of_bundles(plan: Plan) -> Jobs {
  // Each job has the steps of the bundle that's written with its number.
  claim result.steps == plan.members.items
  claim every number, start in plan.members.bounds { result.start_of(number) == start }

  var waits = plan.bundles.needs
  waits.rename_items(plan.members.bounds)
  bundles = Bundles { starts: plan.members.bounds, waits }
  lay_out(plan.steps, plan.members.items, :bundles(bundles))
}

fn lay_out(graph: Dag, take steps: List<u32>, take grouping: Grouping) -> Jobs {
  places = rows.positions_in(steps)
  Jobs { by_place: graph.reordered(steps, places), steps, places, grouping }
}

pub inline fn Jobs.count(self) -> Int {
  match @grouping {
    :single_steps => @steps.size
    :bundles(bundles) => bundles.waits.count()
  }
}

// A job's first place. The job after the last begins at the end.
pub inline fn Jobs.start(self, job: u32) -> u32 {
  claim result == @start_of(job)

  match @grouping {
    :single_steps => job
    :bundles(bundles) => bundles.starts[job]
  }
}

// The first places of the jobs that have to end before this one starts.
pub inline fn Jobs.waits(self, job: u32) -> [u32] {
  claim result == @waits_of(job)

  match @grouping {
    :single_steps => @by_place.needs.row(job)
    :bundles(bundles) => bundles.waits.row(job)
  }
}

// `start` and `waits`, as claims see them.
pub spec fn Jobs.start_of(self, job: Int) -> Int {
  match @grouping {
    :single_steps => job
    :bundles(bundles) => bundles.starts.get(job) else 0
  }
}

pub spec fn Jobs.waits_of(self, job: Int) -> [u32] {
  match @grouping {
    :single_steps => @by_place.needs.listed(job)
    :bundles(bundles) => bundles.waits.listed(job)
  }
}

// The values that a thread's job reads and writes.
pub type Values {
  inputs: List<u64>,
  pub readonly outputs: List<u64>,
  prefetched: Int,  // The thread has asked for the results that the needs up to here refer to.
}

pub fn Values.new() -> Values { Values { inputs: [], outputs: [], prefetched: 0 } }

// A thread that waits for memory while it has the pool's lock holds up all the others. It can't
// tell which job it will get next, so it asks for what the next few dozen will read.
const lookahead = 32

// Fetches a job's inputs from the results so far, which are by place. Those that the job makes
// itself are fetched too, since that's quicker than leaving them out, but they're never used.
pub inline fn Jobs.load(self, job: u32, results: [u64], edit values: Values) {
  needs = @by_place.needs
  end = needs.start(@start(job + 1))
  values.inputs.clear()
  for place in needs.items[needs.start(@start(job))..end] { values.inputs.push(results[place]) }

  ahead = min(end + lookahead, needs.items.size)
  for at in max(values.prefetched, end)..ahead { results.prefetch(needs.items[at]) }
  values.prefetched = ahead
}

pub fn Jobs.run(self, job: u32, edit values: Values) {
  first = @start(job)
  @by_place.needs.prefetch(Int(first) + lookahead + 16)
  @by_place.needs.items.prefetch(values.prefetched + lookahead)
  @by_place.needs.items.prefetch(values.prefetched + lookahead + 16)

  var input = 0
  values.outputs.clear()
  for here in first..@start(job + 1) {
    var state = work.begin(@steps[here])
    for place in @by_place.needs.row(here) {
      value = if first <= place < here {
        values.outputs[place - first]
      } else {
        values.inputs[input]
      }

      state = work.take_in(state, value)
      input += 1
    }

    values.outputs.push(work.finish(state, @by_place.costs[here]))
  }
}
