// The finished bundles. Merging only proposes a grouping: a Plan can't be made from one that breaks
// a rule, so nothing that's written or run depends on the merging being right.
import parallel
import ./dag { Dag, Handoff }
import ./rows { Rows }

// Row `b` of `members` lists the steps of bundle `b`, in the order that they run.
pub type Plan {
  pub readonly steps: Dag,
  pub readonly bundles: Dag,
  pub readonly members: Rows,
  pub readonly bundle_of: List<u32>,
  pub readonly handoff: Handoff,
  pub readonly limit: Int,
  pub readonly critical_path: Int,
}
  claim is_partition(@steps, @bundles, @members, @bundle_of)
  claim keeps_needs(@steps, @bundles, @bundle_of)
  claim has_true_costs(@steps, @bundles, @members)
  claim @bundles.has_no_circle() and @bundles.needs_come_first()
  claim @bundles.is_within(@critical_path, @handoff) and @critical_path <= @limit

// Every step is listed by its own bundle, by no other, and only once.
spec fn is_partition(steps: Dag, bundles: Dag, members: Rows, bundle_of: [u32]) -> Bool {
  bundle_of.size == steps.costs.size
    and (every step, bundle in bundle_of {
      bundle < bundles.costs.size and any member in members.listed(bundle) { member == step }
    })
    and (every bundle in 0..bundles.costs.size {
      rises(members.listed(bundle)) and every step in members.listed(bundle) {
        step < bundle_of.size and bundle_of[step] == bundle
      }
    })
}

spec fn rises(numbers: [u32]) -> Bool {
  every at in 1..numbers.size { numbers[at - 1] < numbers[at] }
}

// What a step needs is earlier in its own bundle, or in one that its bundle waits for.
spec fn keeps_needs(steps: Dag, bundles: Dag, bundle_of: [u32]) -> Bool {
  every step, bundle in bundle_of {
    every need in steps.needs.listed(step) {
      need < step
        and (bundle_of[need] == bundle or bundles.needs.listed(bundle).has(bundle_of[need]))
    }
  }
}

spec fn has_true_costs(steps: Dag, bundles: Dag, members: Rows) -> Bool {
  every bundle, cost in bundles.costs { cost == steps.cost_of(members.listed(bundle)) }
}

pub type Flaw = misplaced_step | lost_dependency | wrong_cost | out_of_order | too_slow

// Returns the plan that puts each step in `bundle_of[step]`, if its critical path is at most
// `limit`. The bundles have to be in dependency order, and list their needs in rising order.
pub fn Plan.new(
  take steps: Dag,
  take bundles: Dag,
  take bundle_of: List<u32>,
  handoff: Handoff,
  limit: Int,
) -> Plan {
  claim if succeeds {
    identical(result.steps, old steps) and result.handoff == handoff and result.limit == limit
  }

  claim if succeeds {
    identical(result.bundles, old bundles) and result.bundle_of == old bundle_of
  }

  if bundle_of.any(bundle => bundle >= bundles.size()) { fail Flaw.misplaced_step }
  members = Rows.by_key(bundle_of, bundles.size())
  check_partition(steps, bundles, members, bundle_of)
  check_needs(steps, bundles, bundle_of)
  check_costs(steps, bundles, members)

  // A circle can't be numbered in dependency order, so this refuses one too.
  if not bundles.is_in_order() { fail Flaw.out_of_order }
  critical_path = bundles.critical_path(handoff)
  if critical_path > limit { fail Flaw.too_slow }

  Plan { steps, bundles, members, bundle_of, handoff, limit, critical_path }
}

pub fn Plan.into_steps(take self) -> Dag { take @steps }

fn check_partition(steps: Dag, bundles: Dag, members: Rows, bundle_of: [u32]) {
  claim if succeeds { is_partition(steps, bundles, members, bundle_of) }

  if bundle_of.size != steps.size() { fail Flaw.misplaced_step }
  check_all_listed(bundles.size(), members, bundle_of)
  parallel.each_index(
    bundles.size(),
    bundle => check_members(members.row(bundle), bundle, bundle_of),
  )
}

// A bundle's steps rise, so each has to be the next that its bundle lists.
fn check_all_listed(bundle_count: Size, members: Rows, bundle_of: [u32]) {
  claim if succeeds {
    every step, bundle in bundle_of {
      bundle < bundle_count and any member in members.listed(bundle) { member == step }
    }
  }

  var seen = List<u32>.filled(bundle_count, 0)
  for step, bundle in bundle_of {
    if bundle >= bundle_count { fail Flaw.misplaced_step }
    row = members.row(bundle)
    at = seen[bundle]
    if at >= row.size or row[at] != step { fail Flaw.misplaced_step }
    seen[bundle] = at + 1
  }
}

fn check_members(row: [u32], bundle: Int, bundle_of: [u32]) {
  claim if succeeds {
    rises(row) and every step in row { step < bundle_of.size and bundle_of[step] == bundle }
  }

  for at in 1..row.size {
    if row[at - 1] >= row[at] { fail Flaw.misplaced_step }
  }

  if not row.all(step => step < bundle_of.size and bundle_of[step] == bundle) {
    fail Flaw.misplaced_step
  }
}

fn check_needs(steps: Dag, bundles: Dag, bundle_of: [u32]) {
  claim if succeeds { keeps_needs(steps, bundles, bundle_of) }

  parallel.each_index(bundle_of.size, step => {
    bundle = bundle_of[step]
    waits_for = bundles.needs.row(bundle)
    is_kept = steps.needs.row(step).all(
      need => need < step and (bundle_of[need] == bundle or sorted_has(waits_for, bundle_of[need]))
    )

    if not is_kept { fail Flaw.lost_dependency }
  })
}

fn check_costs(steps: Dag, bundles: Dag, members: Rows) {
  claim if succeeds { has_true_costs(steps, bundles, members) }

  parallel.each_index(bundles.size(), bundle => {
    cost = members.row(bundle).sum(step => steps.costs[step])
    if cost != bundles.costs[bundle] { fail Flaw.wrong_cost }
  })
}

fn sorted_has(sorted: [u32], wanted: u32) -> Bool {
  claim if result { sorted.has(wanted) }

  sorted.get(sorted.partition_point(number => number < wanted)) == wanted
}
