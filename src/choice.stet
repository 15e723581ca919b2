// Tries the unmerged steps and several slacks, and chooses the plan with the shortest build time.
import ./dag { Dag, Handoff }
import ./merging { Merged, Proposal }
import ./rows
import ./schedule { Cores, Schedule }
import ./slack { Slack }

const percents_to_try = [0, 10, 30, 100, 300, 1000, 3000, 10_000]

// A plan that was tried. With no slack, it's the unmerged steps.
pub data Candidate { slack: Slack?, jobs: Size, build_time: Int }

// `winner` is a position in `tried`.
pub data Choice { cores: Cores, tried: List<Candidate>, winner: Size }

// A slack, and the longest path that it allows.
data Allowance { slack: Slack, limit: Int }

// Returns the winner's plan. `file_order` lists the steps as the graph file does, and `most` is the
// most slack that's allowed, which mustn't be too large to have a limit.
pub fn choose(
  take steps: Dag,
  file_order: [u32],
  handoff: Handoff,
  cores: Cores,
  most: Slack?,
) -> (Merged, Choice) {
  path = steps.critical_path(handoff)
  alone = schedule_steps(steps, file_order, handoff, cores)
  var tried: List<Candidate> = [
    Candidate { slack: none, jobs: steps.size(), build_time: alone.build_time },
  ]

  // Only the best bundles so far are kept, since each try's may be as large as the graph.
  var winner: Size = 0, best: Proposal? = none, limit = path
  for allowed in allowances(path, most) {
    proposal = merging.propose(steps, handoff, allowed.limit)
    build_time = schedule.of(proposal.bundles, handoff, cores).build_time
    candidate = Candidate { slack: allowed.slack, jobs: proposal.bundles.size(), build_time }
    if candidate.beats(tried[winner]) {
      (winner, limit) = (tried.size, allowed.limit)
      best = proposal
    }

    tried.push(candidate)
  }

  chosen = best else unmerged(steps, alone, handoff, cores)
  (chosen.checked(steps, handoff, limit), Choice { cores, tried, winner })
}

fn Candidate.beats(self, other: Candidate) -> Bool {
  (@build_time, @jobs) < (other.build_time, other.jobs)
}

// The slacks to try, in order, for steps whose critical path is `path`.
fn allowances(path: Int, most: Slack?) -> List<Allowance> {
  usual = percents_to_try.filter_map(amount => allowance(Slack { amount, is_percent: true }, path))
  given = most else return usual
  last = allowance(given, path) else panic("the slack is too large")
  usual.filter(other => other.limit < last.limit) + [last]
}

fn allowance(slack: Slack, path: Int) -> Allowance? {
  Allowance { slack, limit: try slack.limit(path) }
}

// Steps go by their order in the graph file, which needn't be that of their numbers.
fn schedule_steps(steps: Dag, file_order: [u32], handoff: Handoff, cores: Cores) -> Schedule {
  as_written = steps.reordered(file_order, rows.positions_in(file_order))
  var found = schedule.of(as_written, handoff, cores)
  rows.rename(edit found.order, file_order)
  found
}

// Bundles go by number, so if they're numbered as the steps start, each starts when its step did.
fn unmerged(steps: Dag, alone: Schedule, handoff: Handoff, cores: Cores) -> Proposal {
  proposal = merging.unmerged(steps, alone.order)
  if schedule.of(proposal.bundles, handoff, cores).build_time != alone.build_time {
    panic("numbering the steps changed their build time")
  }

  proposal
}
