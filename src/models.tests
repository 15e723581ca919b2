// Generated graphs for the tests, and slow, obvious answers to compare the real ones with.
import random
import ./dag { Dag, Handoff }
import ./plan { Plan }
import ./rows { Rows }

type Picks = List<u8> where it.size <= 3

// A step for a generated graph. Each pick chooses one of the steps before it.
pub data Sketch { cost: u8, picks: Picks }

pub fn dag_of(sketches: [Sketch]) -> Dag {
  var needs = List<List<u32>>()
  for node, sketch in sketches {
    var row = List<u32>()
    if node > 0 {
      for pick in sketch.picks { row.push_unique(u32(node - 1 - Int(pick) % node)) }
    }

    needs.push(row)
  }

  Dag { costs: sketches.map(sketch => Int(sketch.cost)), needs: Rows.of(needs) }
}

// A graph of any size, whose seed chooses how far back the needs reach, and how alike the costs
// are. A few nodes have many needs or many users. Each cost is a multiple of `unit`.
pub fn random_dag(seed: u32, size: Size, unit: Int = 1) -> Dag {
  var rng = random.new(seed), needs = Rows.new()
  reach = 1 + rng.below(size + 1) / (1 + rng.below(4).pow(3))
  top_cost = 1 + rng.below(7).pow(3)
  for node in 0..size {
    var row = List<u32>()
    for _ in 0..min(node, rng.below(if rng.below(30) == 0 { 25 } else { 4 })) {
      need = if rng.below(8) == 0 { node / 50 } else { node - 1 - rng.below(min(node, reach)) }
      row.push_unique(u32(need))
    }

    for need in row { needs.add(need) }
    needs.end_row()
  }

  Dag { costs: List.filled_by(size, _ => unit * rng.below(top_cost)), needs }
}

// The steps in any order that a graph file might list them in.
pub fn shuffled(steps: Dag, seed: u32) -> List<u32> {
  // The graph often comes from the same seed, and the order shouldn't follow its draws.
  var rng = random.new(~seed), order = List.filled_by(steps.size(), step => u32(step))
  rng.shuffle(edit order)
  order
}

// The lines of a graph file, in which each step is named by its number.
pub fn graph_lines(steps: Dag) -> List<Text> {
  List.filled_by(
    steps.size(),
    n => "{n} {steps.costs[n]} {steps.needs.row(n).map(need => "{need}").join(" ")}",
  )
}

// The same lines, in the order that `shuffled` gives.
pub fn shuffled_lines(steps: Dag, seed: u32) -> List<Text> {
  lines = graph_lines(steps)
  shuffled(steps, seed).map(step => lines[step])
}

// Returns the graph of groups, where node `n` is in group `group_of[n]`. Each group lists the other
// groups that it needs once. It's up to the caller to number the groups in dependency order.
pub fn grouped(graph: Dag, group_of: [u32], group_count: Size) -> Dag {
  members = Rows.by_key(group_of, group_count)
  var costs = List.filled(group_count, 0), needs = Rows.new()
  var last_needed_by = List.filled(group_count, u32.max_value())
  for group in 0..group_count {
    last_needed_by[group] = u32(group)
    for node in members.row(group) {
      costs[group] += graph.costs[node]
      for need in graph.needs.row(node) {
        other = group_of[need]
        if last_needed_by[other] != group {
          last_needed_by[other] = u32(group)
          needs.add(other)
        }
      }
    }

    needs.end_row()
  }

  Dag { costs, needs }
}

// Returns the plan that puts each step in `bundle_of[step]`.
pub fn plan_of(steps: Dag, bundle_of: [u32], handoff: Handoff, limit: Int) -> Plan {
  bundles = grouped(steps, bundle_of, bundle_of.max().map(last => Int(last) + 1) else 0)
  needs = Rows.of(List.filled_by(bundles.size(), bundle => bundles.needs.row(bundle).sorted()))
  Plan(steps, Dag { ..bundles, needs }, bundle_of, handoff, limit)
}

// Every dependency, as (the node that's needed, the node that needs it).
pub fn edges_of(graph: Dag) -> List<(Int, Int)> {
  var edges = List<(Int, Int)>()
  for node in 0..graph.costs.size {
    for need in graph.needs.row(node) { edges.push((Int(need), node)) }
  }

  edges
}

pub fn needed_by_nothing(steps: Dag) -> List<u32> {
  needed = Set.of(steps.needs.items)
  List.filled_by(steps.size(), step => u32(step)).filter(step => not needed.has(step))
}

// Lengthens chains until none can grow, whatever order the nodes are in. Returns none for a circle,
// whose chains never stop growing.
pub fn earliest_ends(costs: [Int], edges: [(Int, Int)], handoff: Int) -> List<Int>? {
  var longest = costs.map(cost => cost + handoff)
  for _ in 0..=costs.size {
    before = copy longest
    for (from, to) in edges {
      longest[to] = max(longest[to], longest[from] + costs[to] + handoff)
    }

    if longest == before { return longest }
  }

  none
}

pub fn longest_chain(costs: [Int], edges: [(Int, Int)], handoff: Int) -> Int? {
  earliest_ends(costs, edges, handoff).map(ends => ends.max() else 0)
}
