import random
import ./models {
  Sketch, dag_of, earliest_ends, edges_of, grouped, longest_chain, needed_by_nothing, random_dag,
}
import ./plain_merging
import ./rows { Rows }

fn expect_plain_choices(steps: Dag, handoff: Handoff, slack: Int) {
  limit = steps.critical_path(handoff) + slack
  merged = merge(steps, handoff, limit)
  expect (merged.plan.bundle_of, merged.tally) == plain_merging.merge(steps, handoff, limit)
}

// Checks the rules from the lists of members alone, with none of the plan's own checks.
fn expect_rules_kept(steps: Dag, handoff: Handoff, slack: Int) {
  limit = slack + (longest_chain(steps.costs, edges_of(steps), handoff) else panic("a circle"))
  plan = merge(steps, handoff, limit).plan
  lists = List.filled_by(plan.members.count(), bundle => copy plan.members.row(bundle))
  expect lists.flatten().sorted() == List.filled_by(steps.size(), step => u32(step))
  expect lists.all(list => not list.is_empty())

  homes = List.filled_by(
    steps.size(),
    step => lists.find_where(list => list.has(u32(step))) else panic("a lost step"),
  )

  edges =
    edges_of(steps).map(((from, to)) => (homes[from], homes[to])).filter(((from, to)) => from != to)
  expect Set.of(edges_of(plan.bundles)) == Set.of(edges)

  costs = lists.map(list => list.sum(step => steps.costs[step]))
  expect longest_chain(costs, edges, handoff) == plan.critical_path
  expect plan.critical_path <= limit
  expect_plain_choices(steps, handoff, slack)
}

test "merging keeps the rules" (sketches: List<Sketch>, extra: u8, slack: u8) {
  expect_rules_kept(dag_of(sketches), 1 + Int(extra), slack)
}

test "merging keeps the rules in wider graphs, with many ties" (seed: u32) {
  var rng = random.new(seed)
  reach = 1 + rng.below(60)
  top_cost = 1 + rng.below(4).pow(3)
  sketches = List.filled_by(80, _ => Sketch {
    cost: u8(rng.below(top_cost)),
    picks: List.filled_by(rng.below(4), _ => u8(rng.below(reach))),
  })

  expect_rules_kept(dag_of(sketches), 1 + rng.below(30), rng.below(4).pow(4))
}

test "merging keeps the rules in every graph of four steps" {
  for links in 0..64 {
    var needs = Rows.new(), bit = 0
    for node in 0..4 {
      for need in 0..node {
        if (links >> bit) % 2 == 1 { needs.add(u32(need)) }
        bit += 1
      }

      needs.end_row()
    }

    for costs in 0..16 {
      steps = Dag { costs: List.filled_by(4, step => (costs >> step) % 2 * 3), needs }
      for slack in [0, 3, 50] { expect_rules_kept(steps, 2, slack) }
    }
  }
}

test "merging keeps the rules at the largest times" {
  quarter = dag.max_time / 4
  steps = Dag { costs: [quarter, 0, quarter, 2 * quarter], needs: Rows.of([[], [0], [0], [1]]) }
  expect_rules_kept(steps, quarter, each(0, dag.max_time))
}

test "tiny steps with plenty of slack become one bundle" (sketches: List<Sketch>) {
  expect merge(dag_of(sketches), 100_000, 1 << 40).plan.bundles.size() == min(sketches.size, 1)
}

// No bundle can end later than all of the work takes, and no chain after it can take longer.
test "no refusal is blamed on a limit that's out of reach" (seed: u32, size: u8, extra: u8) {
  (steps, handoff) = (random_dag(seed, size), 1 + Int(extra))
  work = steps.costs.sum() + handoff * steps.size()
  expect merge(steps, handoff, 2 * work).tally.may_stretch_path == 0
}

test "large steps that could run side by side stay apart" {
  steps = Dag { costs: [1, 50_000, 50_000], needs: Rows.of([[], [0], [0]]) }
  plan = merge(steps, 100, 999_999).plan
  expect plan.bundle_of[1] != plan.bundle_of[2]
}

// For each node, how many long steps the longest chain up to its end has, and from its start on.
fn long_steps_around(graph: Dag, long_cost: Int) -> (List<Int>, List<Int>) {
  own = graph.costs.map(cost => cost / long_cost)
  var behind = copy own, ahead = copy own
  edges = edges_of(graph)
  for (need, user) in edges { behind[user] = max(behind[user], behind[need] + own[user]) }
  for (need, user) in reverse edges { ahead[need] = max(ahead[need], ahead[user] + own[need]) }
  (behind, ahead)
}

// All the short steps together, with their handoffs, take far less time than one long one.
test "whatever the slack, merging puts no long step in the way of others" (seed: u32, size: u8) {
  long_cost = 1 << 24
  var rng = random.new(seed), steps = random_dag(seed, size % 64)
  rarity = 2 + rng.below(20)
  for edit cost in steps.costs {
    if rng.below(rarity) == 0 { cost += long_cost }
  }

  handoff = 1 + rng.below(100)
  plan = merge(steps, handoff, steps.critical_path(handoff) + (1 << rng.below(34))).plan
  (behind, ahead) = long_steps_around(steps, long_cost)
  (bundled_behind, bundled_ahead) = long_steps_around(plan.bundles, long_cost)

  // What passes between two bundles is ready as early as it was, and isn't wanted any sooner.
  for (need, user) in edges_of(steps) {
    (from, to) = (plan.bundle_of[need], plan.bundle_of[user])
    if from == to { continue }
    expect bundled_behind[from] == behind[need]
    expect bundled_ahead[to] == ahead[user]
  }

  // A result that passes nowhere is ready as early too.
  for step in needed_by_nothing(steps) {
    expect bundled_behind[plan.bundle_of[step]] == behind[step]
  }
}

// Returns the merges in order, each as a step from either part. A backward round judges a bundle's
// merges as if what it needs were still unmerged, so those go a bundle at a time, from the last.
fn merges_of(steps: Dag, handoff: Handoff, limit: Int) -> List<(Int, Int)> {
  var rules = Rules { handoff, limit, max_price: 0, finals: needed_by_nothing(steps) }
  var tally = Tally {}, idle_rounds = 0
  var ahead = nodes.of_graph<Int>(steps, handoff, limit), needs = copy steps.needs
  var node_of = List.filled_by(steps.size(), step => u32(step)), merges = List<(Int, Int)>()
  while idle_rounds < 2 or rules.is_backward {
    round = sweep.run(ahead, needs, rules, edit tally)
    step_in = List.filled_by(ahead.size, node => node_of.find(u32(node)) else panic("it's empty"))
    var joined = List.filled_by(ahead.size, node => node).filter(node => round.earlier[node] > 0)
    if rules.is_backward {
      joined.sort_by(node => round.slots[round.bundle_of[node]].end)
    }

    for node in joined {
      merges.push((step_in[node - round.earlier[node]], step_in[node]))
    }

    turned = end_round(round, needs, edit rules, edit idle_rounds)
    rows.rename(edit node_of, turned.next_of)
    (ahead, needs) = (turned.nodes, turned.needs)
  }

  expect node_of == propose(steps, handoff, limit).bundle_of
  merges
}

// When each step's bundle would end, with as many threads as it takes.
fn result_times(steps: Dag, bundle_of: [u32], handoff: Handoff) -> List<Int> {
  bundles = grouped(steps, bundle_of, steps.size())
  ends = earliest_ends(bundles.costs, edges_of(bundles), handoff) else panic("a circle")
  bundle_of.map(bundle => ends[bundle])
}

// Makes the merges again one at a time, and times the whole graph after each.
fn expect_results_on_time(steps: Dag, handoff: Handoff, slack: Int) {
  var bundle_of = List.filled_by(steps.size(), step => u32(step))
  var before = result_times(steps, bundle_of, handoff)
  for (one, other) in merges_of(steps, handoff, steps.critical_path(handoff) + slack) {
    (kept, gone) = (bundle_of[one], bundle_of[other])
    links = edges_of(steps).map(((need, user)) => (bundle_of[need], bundle_of[user]))
    most = handoff * if links.has((kept, gone)) or links.has((gone, kept)) { 200 } else { 100 }
    bundle_of = bundle_of.map(bundle => if bundle == gone { kept } else { bundle })
    after = result_times(steps, bundle_of, handoff)
    for step in needed_by_nothing(steps) { expect after[step] - before[step] <= most }
    before = after
  }

  expect_plain_choices(steps, handoff, slack)
}

test "no merge holds up a step that nothing needs by more than 200 handoffs, or 100 for siblings" (
  seed: u32,
) {
  var rng = random.new(seed)
  for size in 3..20 {
    var steps = random_dag(u32(rng.below(1 << 32)), size)
    handoff = 1 + rng.below(10)
    for edit cost in steps.costs {
      handoffs = [0, 0, 0, 0, 99, 100, 199, 200, rng.below(400), 1 << 20][rng.below(10)]
      cost = handoffs * handoff + rng.below(handoff + 1)
    }

    slack = 1 << rng.below(34)
    expect_results_on_time(steps, handoff, slack)
  }
}

// A merge saves step 6 a handoff, and in the same round, step 7 could hold it up by just over 200.
test "the limit of 200 handoffs holds even for a result that the last merge made earlier" {
  needs = Rows.of([[], [0], [0], [1, 2], [3], [4], [5], [5]])
  expect_results_on_time(Dag { costs: [1, 597, 597, 300, 1, 3000, 597, 601], needs }, 3, 1 << 19)
}

// Steps 10 and 11 share a node by the time that step 7 could hold step 6 up by just over 200.
test "it makes the plain version's choices once all the final results are in one bundle" {
  needs = Rows.of([[], [0], [0], [1, 2], [3], [4], [5], [5], [4, 1], [6, 7, 8], [9], [9]])
  steps = Dag { costs: [0, 597, 597, 300, 1, 1, 597, 601, 0, 3000, 0, 0], needs }
  expect_plain_choices(steps, 3, 1 << 19)
}

test "a tiny result doesn't wait for a long chain of short steps, which still merges" {
  chain = List<List<u32>>.filled_by(50, at => [u32(at + 3)])
  needs = Rows.of([[], [0], [1], [1]] + chain)
  steps = Dag { costs: [1000, 200, 20] + List.filled(51, 150_000), needs }
  plan = merge(steps, 1000, 2 * steps.critical_path(1000)).plan
  expect plan.bundles.costs == [1220, 51 * 150_000]
}

test "the slack in a fan goes to its many siblings, and not to the step at either end" {
  leaves = List.filled_by(2000, leaf => u32(leaf + 1))
  needs = Rows.of([[]] + List<List<u32>>.filled(2000, [0]) + [leaves])
  steps = Dag { costs: List.filled(2002, 10), needs }
  plan = merge(steps, 1000, steps.critical_path(1000) + 90).plan
  expect plan.bundles.size() == 1 + 2000 / 10 + 1
}

test "it makes the plain version's choices, at every scale of time" (seed: u32, size: u8) {
  var rng = random.new(seed)
  unit = 1 << [0, 0, 17, 20, 40][rng.below(5)]
  steps = random_dag(seed, size, unit)
  expect_plain_choices(steps, unit * (1 + rng.below(100)), unit * rng.below(8).pow(4))
}

// Times change from 32 to 64 bits at a limit of 2^32. At 2^31, a signed number would go wrong.
test "it makes the plain version's choices on either side of a limit of 31 or 32 bits" {
  steps = random_dag(each(1, 2, 3), 200, 1 << 17)
  handoff = 1 << 23
  limit = each(1 << 31, 1 << 32) + each(-1, 0, 1)
  expect_plain_choices(steps, handoff, limit - steps.critical_path(handoff))
}

test "merging keeps the rules when the steps themselves end on either side of 2^32" {
  (handoff, slack) = each((1, 0), (1 << 23, 0), (1 << 23, 1 << 27))
  path = (1 << 32) + each(-2, -1, 0, 1) - slack

  // One more step needs all the others, and takes the rest of the time.
  var steps = random_dag(each(1, 2), 40, 1 << 18)
  rest = path - steps.critical_path(handoff) - handoff
  for step in 0..steps.size() { steps.needs.add(u32(step)) }
  steps.needs.end_row()
  steps.costs.push(rest)
  expect steps.critical_path(handoff) == path
  expect_rules_kept(steps, handoff, slack)
}

test "a merge that would end at 2^32 is refused if the limit is just below that" {
  steps = Dag { costs: [1 << 30, 1 << 30], needs: Rows.of([[], []]) }
  expect merge(steps, 1 << 31, (1 << 32) - 1).plan.bundles.size() == 2
  expect merge(steps, 1 << 31, 1 << 32).plan.bundles.size() == 1
}

test "it makes the plain version's choices in a graph that's split among the cores" {
  set_time_limit(120s)
  expect_plain_choices(random_dag(each(1, 2), 20_000), 100, 500)
}

test "unmerged steps are numbered in the order that's given, and list their waits in rising order" {
  steps = Dag { costs: [1, 2, 3, 4], needs: Rows.of([[], [], [1], [0, 2, 1]]) }
  merged = unmerged(steps, [1, 2, 0, 3]).checked(steps, 10, 39)
  expect merged.plan.bundles
    == Dag { costs: [2, 3, 1, 4], needs: Rows.of([[], [0], [], [0, 1, 2]]) }
  expect merged.plan.members == Rows.of([[1], [2], [0], [3]]) and merged.tally == Tally {}
}
