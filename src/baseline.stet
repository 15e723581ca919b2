// The unmerged steps, which --cores tries before any slack.
//
// Making a million steps into bundles takes a while, and they seldom win. So unlike the other
// plans, they're only made into bundles if they do, or if one has to be moved.
import ./dag { Dag }
import ./merging { Proposal }
import ./rows
import ./schedule { Schedule }
import ./target { Target }

// `unmoved` is how the steps run in the graph file's order, and `build_time` is after any move.
pub data Baseline { unmoved: Schedule, build_time: Int }

// `file_order` lists the steps as the graph file does.
pub fn of(steps: Dag, file_order: [u32], target: Target) -> Baseline {
  claim identical(result.unmoved, schedule_steps(steps, file_order, target))
  claim result.is_timed_for(steps, target)

  unmoved = schedule_steps(steps, file_order, target)
  build_time = if target.first is none {
    unmoved.build_time
  } else {
    target.build_time(merging.unmerged(steps, unmoved.order))
  }

  Baseline { unmoved, build_time }
}

pub spec fn Baseline.is_timed_for(self, steps: Dag, target: Target) -> Bool {
  if target.first is none { return @build_time == @unmoved.build_time }

  own = merging.unmerged(steps, @unmoved.order)
  target.takes(@build_time, own.bundles, own.bundle_of)
}

// Bundles go by number, so if they're numbered as the steps start, each starts when its step did.
pub fn Baseline.to_bundles(self, steps: Dag, target: Target) -> Proposal {
  claim identical(result, merging.unmerged(steps, @unmoved.order))
  claim result.bundles.size() == @unmoved.order.size
  claim schedule.of(result.bundles, target.handoff, target.cores).build_time == @unmoved.build_time
  claim if @is_timed_for(steps, target) {
    target.takes(@build_time, result.bundles, result.bundle_of)
  }

  proposal = merging.unmerged(steps, @unmoved.order)
  if schedule.of(proposal.bundles, target.handoff, target.cores).build_time != @unmoved.build_time {
    panic("numbering the steps changed their build time")
  }

  proposal
}

// Steps go by their order in the graph file, which needn't be that of their numbers.
fn schedule_steps(steps: Dag, file_order: [u32], target: Target) -> Schedule {
  as_written = steps.reordered(file_order, rows.positions_in(file_order))
  var found = schedule.of(as_written, target.handoff, target.cores)
  rows.rename(edit found.order, file_order)
  found
}
