// The made-up work that stands in for a step.
import splitmix
import ./dag { Dag }

// A step's result depends on which step it is, on its cost, and on the result of every step that it
// needs. `inputs` says where those are in `values`.
pub fn run_step(step: u32, cost: Int, inputs: [u32], values: [u64]) -> u64 {
  var state = begin(step)
  for input in inputs { state = take_in(state, values[input]) }
  finish(state, cost)
}

pub inline fn begin(step: u32) -> u64 { splitmix.mix(u64(step) +% splitmix.increment) }

pub inline fn take_in(state: u64, input: u64) -> u64 { splitmix.mix(state ^ input) }

// Each turn waits for the last, and takes about a nanosecond. The count is fixed and not timed, so
// the result is the same on every machine.
pub inline fn finish(start: u64, cost: Int) -> u64 {
  var state = start
  for _ in 0..cost { state = (state *% splitmix.increment).rotate_left(29) }
  state
}

// The result of every step, worked out in order on this thread.
pub fn run_in_order(steps: Dag) -> List<u64> {
  var results = List<u64>()
  results.reserve(steps.size())
  for step, cost in steps.costs {
    results.push(run_step(u32(step), cost, steps.needs.row(step), results))
  }

  results
}
