// A plan, laid out for running. Each bundle is a job that can run on its own once it has been given
// the results that it needs from other jobs.
import ./plan { Plan }
import ./rows { Rows }
import ./work

// A step's *place* is its position in `steps.items`, so each job's results lie side by side.
pub type Jobs {
  pub readonly steps: Rows,  // For each job, its steps.
  pub readonly imports: Rows,  // For each job, the places of the results that it's given.
  pub readonly users: Rows,  // For each job, the jobs that wait for it.
  costs: List<Int>,  // For each place, the step's cost.
  inputs: Rows,  // For each place, where the step's inputs are among its job's values.
}

pub fn Jobs.new(plan: Plan) -> Jobs {
  steps = plan.members
  var place_of = List<u32>.filled(steps.items.size, 0)
  for place, step in steps.items { place_of[step] = u32(place) }

  // A job's values are its own steps' results, and then its imports.
  var imports = Rows.new(), inputs = Rows.new()
  var value_of = List.filled(steps.items.size, Value { job: u32.max_value(), at: 0 })
  for job in 0..steps.count() {
    var value_count = u32(steps.row(job).size)
    for at, step in steps.row(job) {
      for need in plan.steps.needs.row(step) {
        if value_of[need].job != job {
          value_of[need] = Value { job: u32(job), at: value_count }
          value_count += 1
          imports.add(place_of[need])
        }

        inputs.add(value_of[need].at)
      }

      inputs.end_row()
      value_of[step] = Value { job: u32(job), at: u32(at) }
    }

    imports.end_row()
  }

  costs = steps.items.map(step => plan.steps.costs[step])
  Jobs { steps, imports, users: plan.bundles.needs.transposed(), costs, inputs }
}

// Where a step's result is among the values of the last job that had it.
data Value { job: u32, at: u32 }

pub fn Jobs.count(self) -> Int { @steps.count() }

// Sets up a job's values, from the results so far, which are by place.
pub fn Jobs.load(self, job: u32, results: [u64], edit values: List<u64>) {
  values.clear()
  values.grow_by(@steps.row(job).size, 0)
  for place in @imports.row(job) { values.push(results[place]) }
}

pub fn Jobs.run(self, job: u32, edit values: [u64]) {
  first = @steps.start(job)
  for at, step in @steps.row(job) {
    values[at] = work.run_step(step, @costs[first + at], @inputs.row(first + at), values)
  }
}

pub fn Jobs.store(self, job: u32, values: [u64], edit results: [u64]) {
  first = @steps.start(job)
  count = @steps.row(job).size
  results[first..first + count].copy_from(values[..count])
}

// Puts results that are by place in the order of the steps.
pub fn Jobs.by_step(self, results: [u64]) -> List<u64> {
  var ordered = List<u64>.filled(results.size, 0)
  for place, step in @steps.items { ordered[step] = results[place] }
  ordered
}
