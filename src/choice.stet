// Tries the unmerged steps and several slacks, and chooses the plan with the shortest build time.
import ./baseline
import ./dag { Dag }
import ./merging { Merged, Proposal }
import ./schedule { Cores }
import ./slack { Slack, usual_slack }
import ./target { Target }

const percents_to_try = [0, 10, 30, 100, 300, 1000, 3000, 10_000]

// A plan that was tried. With no slack, it's the unmerged steps.
pub data Candidate { slack: Slack?, jobs: Size, build_time: Int }

// `winner` is a position in `tried`.
pub data Choice { cores: Cores, tried: List<Candidate>, winner: Size }

// A slack, and the longest path that it allows.
data Allowance { slack: Slack, limit: Int }

// Returns the winner's plan. `file_order` lists the steps as the graph file does, and `most` is the
// most slack that's allowed, which mustn't be too large to have a limit. Each plan is judged as it
// would be after the target's move, but the winner's is returned as it is before.
pub fn choose(
  take steps: Dag,
  file_order: [u32],
  target: Target,
  most: Slack?,
) -> (Merged, Choice) {
  spec handoff = target.handoff
  spec given = old steps
  spec own_path = given.critical_path(handoff)
  spec plan = result.0.plan
  spec choice = result.1
  claim identical(plan.steps, given) and plan.handoff == handoff
  claim choice.cores == target.cores and is_best(choice.tried, choice.winner)

  // Each row has the figures of the plan that it names, so no loser was quicker than it seems.
  spec own_time = baseline.of(given, file_order, target).build_time
  claim every row in choice.tried {
    if row.slack is some(slack) {
      slack.limit(own_path) is some(limit) and {
        made = merging.propose(given, handoff, limit)
        row.describes(made.bundles, made.bundle_of, target)
      }
    } else {
      row.jobs == given.size() and row.build_time == own_time
    }
  }

  // The plan is the winner's, and it's just what the winner's slack would give by itself.
  claim choice.tried[choice.winner].describes(plan.bundles, plan.bundle_of, target)
  claim if choice.tried[choice.winner].slack is some(slack) {
    slack.limit(own_path) == plan.limit
      and if merging.merge(given, handoff, plan.limit) returns same { identical(result.0, same) }
  } else {
    plan.limit == own_path
  }

  // A slack that's given is never exceeded.
  claim if most is some(slack) { slack.limit(own_path) is some(limit) and plan.limit <= limit }

  // Choosing never does harm: the plan is as quick as the steps, and as merging without a choice.
  spec time = choice.tried[choice.winner].build_time
  claim choice.tried[0].slack is none and time <= choice.tried[0].build_time
  claim (most else usual_slack).limit(own_path) is some(limit)
    and if merging.merge(given, handoff, limit) returns usual {
      any row in choice.tried {
        row.describes(usual.plan.bundles, usual.plan.bundle_of, target) and time <= row.build_time
      }
    }

  path = steps.critical_path(target.handoff)
  unmerged = baseline.of(steps, file_order, target)
  own_row = Candidate { slack: none, jobs: steps.size(), build_time: unmerged.build_time }
  var tried: List<Candidate> = [own_row]

  // Only the best bundles so far are kept, since each try's may be as large as the graph.
  var winner: Size = 0, best: Proposal? = none, limit = path
  to_try = allowances(path, most)
  for done, allowed in to_try {
    invariant tried.size == done + 1 and tried[0] == own_row and is_best(tried, winner)
    invariant every at in 0..done {
      made = merging.propose(steps, target.handoff, to_try[at].limit)
      tried[at + 1].slack == to_try[at].slack
        and tried[at + 1].describes(made.bundles, made.bundle_of, target)
    }

    invariant if best is some(proposal) {
      winner > 0
        and limit == to_try[winner - 1].limit
        and identical(proposal, merging.propose(steps, target.handoff, limit))
    } else {
      winner == 0 and limit == path
    }

    proposal = merging.propose(steps, target.handoff, allowed.limit)
    build_time = target.build_time(proposal)
    candidate = Candidate { slack: allowed.slack, jobs: proposal.bundles.size(), build_time }
    if candidate.beats(tried[winner]) {
      (winner, limit) = (tried.size, allowed.limit)
      best = proposal
    }

    tried.push(candidate)
  }

  chosen = best else unmerged.to_bundles(steps, target)
  (chosen.checked(steps, target.handoff, limit), Choice { cores: target.cores, tried, winner })
}

// The shortest build time wins. A tie goes to the fewest jobs, and then to the one tried first.
spec fn is_best(tried: [Candidate], winner: Int) -> Bool {
  0 <= winner < tried.size and every at, other in tried {
    tried[winner].build_time < other.build_time
      or (tried[winner].build_time == other.build_time
        and (tried[winner].jobs < other.jobs
          or (tried[winner].jobs == other.jobs and winner <= at)))
  }
}

spec fn Candidate.describes(self, bundles: Dag, bundle_of: [u32], target: Target) -> Bool {
  @jobs == bundles.size() and target.takes(@build_time, bundles, bundle_of)
}

fn Candidate.beats(self, other: Candidate) -> Bool {
  (@build_time, @jobs) < (other.build_time, other.jobs)
}

// The slacks to try, in order, for steps whose critical path is `path`.
fn allowances(path: Int, most: Slack?) -> List<Allowance> {
  require if most is some(given) { given.limit(path) is not none }
  claim every allowed in result { allowed.slack.limit(path) == allowed.limit }
  claim any allowed in result { allowed.slack == (most else usual_slack) }
  claim if most is some(given) {
    given.limit(path) is some(limit) and every allowed in result { allowed.limit <= limit }
  }

  usual = percents_to_try.filter_map(amount => allowance(Slack { amount, is_percent: true }, path))
  given = most else return usual
  last = allowance(given, path) else panic("the slack is too large")
  usual.filter(other => other.limit < last.limit) + [last]
}

fn allowance(slack: Slack, path: Int) -> Allowance? {
  Allowance { slack, limit: try slack.limit(path) }
}
