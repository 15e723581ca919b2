// A dependency graph. Its nodes are steps, or bundles of them, and its times are in nanoseconds.
import parallel
import ./parts
import ./rows { Rows }

// Times are limited to about 36 years, so that a few of them can be added without overflow.
pub const max_time = 1 << 60

// A handoff is never free. The check for cycles relies on every bundle taking some time.
pub type Handoff = Int where 1 <= it <= max_time, "must be from 1 to 2^60 nanoseconds"

// Row `n` of `needs` lists the nodes that have to end before node `n` starts. The nodes are
// numbered in dependency order, so all of those are below `n`.
pub data Dag { costs: List<Int>, needs: Rows }

pub fn Dag.size(self) -> Size { @costs.size }

// Whether each node of a chain needs the one before it.
pub spec fn Dag.is_chain(self, chain: [u32]) -> Bool {
  (every node in chain { node < @costs.size })
    and (every at in 1..chain.size { @needs.listed(chain[at]).has(chain[at - 1]) })
}

// Whether `user` needs `node`, directly or through others.
pub spec fn Dag.waits_for(self, user: Int, node: Int) -> Bool {
  any chain: [u32] { @links(chain, node, user) }
}

pub spec fn Dag.links(self, chain: [u32], first: Int, last: Int) -> Bool {
  chain.size > 1 and @is_chain(chain) and chain[0] == first and chain[chain.size - 1] == last
}

// Whether every node comes after those that it needs.
pub spec fn Dag.needs_come_first(self) -> Bool {
  every node in 0..@costs.size {
    every need in @needs.listed(node) { need < node }
  }
}

pub spec fn Dag.cost_of(self, nodes: [u32]) -> Int { nodes.sum(node => @costs.get(node) else 0) }

// Whether every node comes after those that it needs, and has time to run between their ends and
// its own.
pub spec fn Dag.can_end_at(self, ends: [Int], handoff: Int) -> Bool {
  ends.size <= @costs.size and every node in 0..ends.size {
    handoff + @costs[node] <= ends[node] and every need in @needs.listed(node) {
      need < node and ends[need] + handoff + @costs[node] <= ends[node]
    }
  }
}

// Whether every node starts at once, or just as one that it needs ends.
spec fn Dag.never_idles(self, ends: [Int], handoff: Int) -> Bool {
  ends.size <= @costs.size and every node in 0..ends.size {
    ends[node] == handoff + @costs[node] or any need in @needs.listed(node) {
      need < node and ends[need] + handoff + @costs[node] == ends[node]
    }
  }
}

// When each node would end if it had a thread as soon as it was ready, and paid for one handoff.
pub fn Dag.earliest_ends(self, handoff: Handoff) -> List<Int> {
  claim result.size == @costs.size and @can_end_at(result, handoff)
  claim @never_idles(result, handoff)

  var ends = List<Int>()
  ends.reserve(@size())
  for node, cost in @costs { ends.push(last_end(ends, @needs.row(node)) + handoff + cost) }

  ends
}

fn last_end(ends: [Int], nodes: [u32]) -> Int {
  claim result >= 0 and every node in nodes { node < ends.size and ends[node] <= result }
  claim result == 0 or any node in nodes { ends[node] == result }

  var last = 0
  for node in nodes { last = max(last, ends[node]) }
  last
}

// The time that the longest chain of nodes takes, with a handoff for each.
pub fn Dag.critical_path(self, handoff: Handoff) -> Int {
  require @costs.size <= 1 << 32
  claim @has_no_circle() and @needs_come_first() and @is_within(result, handoff)

  // Some chain does take that long, so the slack isn't measured from an inflated path.
  claim any chain: [u32] {
    @is_chain(chain) and @cost_of(chain) + chain.size * handoff == result
  }

  ends = @earliest_ends(handoff)
  prove every chain: [u32] {
    if chain.size > 0 and @is_chain(chain) { @holds_for(chain, ends, handoff) }
  } by {
    along_chain(self, chain, ends, handoff)
  }

  longest = ends.max() else 0
  spec chain = if ends.find(longest) is some(last) { @chain_to(last, ends, handoff) } else { [] }
  prove @is_chain(chain) and @cost_of(chain) + chain.size * handoff == longest
  longest
}

// No chain comes back to the node that it began with.
pub spec fn Dag.has_no_circle(self) -> Bool {
  every chain: [u32] {
    if chain.size > 1 and @is_chain(chain) { chain[0] != chain[chain.size - 1] }
  }
}

// No chain takes longer than `limit`, with a handoff for each of its nodes.
pub spec fn Dag.is_within(self, limit: Int, handoff: Int) -> Bool {
  every chain: [u32] {
    if chain.size > 0 and @is_chain(chain) { @cost_of(chain) + chain.size * handoff <= limit }
  }
}

spec fn Dag.holds_for(self, chain: [u32], ends: [Int], handoff: Int) -> Bool {
  last = chain.last() else return true
  last < ends.size
    and @cost_of(chain) + chain.size * handoff <= ends[last]
    and (chain.size == 1 or chain[0] < last)
}

// Follows the needs that held each node up, back from `node`.
spec fn Dag.chain_to(self, node: Int, ends: [Int], handoff: Int) -> [u32] {
  decreases max(node, 0)
  claim if 0 <= node < ends.size <= 1 << 32 and @never_idles(ends, handoff) {
    0 < result.size <= node + 1
      and result[result.size - 1] == node
      and @is_chain(result)
      and @cost_of(result) + result.size * handoff == ends[node]
  }

  if not (0 <= node < ends.size <= min(@costs.size, 1 << 32)) { return [] }
  held_up_by = @needs.listed(node)
    .first_where(need => need < node and ends[need] + handoff + @costs[node] == ends[node])
  if held_up_by is some(need) { @chain_to(need, ends, handoff) + [u32(node)] } else { [u32(node)] }
}

proof fn along_chain(graph: Dag, chain: [u32], ends: [Int], handoff: Int) {
  require ends.size == graph.costs.size, graph.can_end_at(ends, handoff)
  claim if graph.is_chain(chain) { graph.holds_for(chain, ends, handoff) }

  if chain.size > 1 { along_chain(graph, chain[..chain.size - 1], ends, handoff) }
}

// Returns the same graph, in which node `order[n]` has become node `n`. `number_of` is the inverse.
pub fn Dag.reordered(self, order: [u32], number_of: [u32]) -> Dag {
  claim result.costs.size == order.size and result.needs.count() == order.size
  claim every node in 0..order.size { @costs.get(order[node]) == result.costs[node] }
  claim every node in 0..order.size {
    (after, before) = (result.needs.listed(node), @needs.listed(order[node]))
    after.size == before.size and every at in 0..after.size {
      if before[at] < number_of.size { number_of[before[at]] == after[at] }
    }
  }

  Dag {
    costs: parallel.map(order, node => @costs[node]),
    needs: @needs.picked(order, need => number_of[need]),
  }
}

// The same, with each node's needs in rising order, as bundles list them.
pub fn Dag.renumbered(self, order: [u32], number_of: [u32]) -> Dag {
  claim result.costs == @reordered(order, number_of).costs
  claim every node in 0..order.size {
    is_permutation(result.needs.listed(node), @reordered(order, number_of).needs.listed(node))
  }

  var graph = @reordered(order, number_of)
  graph.needs.sort_each()
  graph
}

// Whether every node comes after those that it needs.
pub fn Dag.is_in_order(self) -> Bool {
  firsts = parts.cuts(@size())
  parallel
    .filled_by(firsts.size - 1, part => {
      for node in firsts[part]..firsts[part + 1] {
        if @needs.row(node).any(need => need >= node) { return false }
      }

      true
    })
    .all(is_in_order => is_in_order)
}
