// The build that --cores chooses a plan for.
import ./dag { Dag, Handoff }
import ./merging { Proposal }
import ./moving
import ./schedule { Cores }

// `first` is a step whose bundle is going to be moved to the top.
pub data Target { handoff: Handoff, cores: Cores, first: u32? }

// Whether some bundles have this build time, once any step has been put first.
pub spec fn Target.takes(self, time: Int, bundles: Dag, bundle_of: [u32]) -> Bool {
  opaque

  if @first is some(step) {
    bundle_of.get(step) is some(own)
      and time == schedule.of(moving.to_top(bundles, own).bundles, @handoff, @cores).build_time
  } else {
    time == schedule.of(bundles, @handoff, @cores).build_time
  }
}

pub fn Target.build_time(self, proposal: Proposal) -> Int {
  claim @takes(result, proposal.bundles, proposal.bundle_of)

  step = @first else return schedule.of(proposal.bundles, @handoff, @cores).build_time
  moved = moving.to_top(proposal.bundles, proposal.bundle_of[step])
  schedule.of(moved.bundles, @handoff, @cores).build_time
}
