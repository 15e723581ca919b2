// A dependency graph. Its nodes are steps, or bundles of them, and its times are in nanoseconds.
import ./rows { Rows }

// Times are limited to about 36 years, so that a few of them can be added without overflow.
pub const max_time = 1 << 60

// A handoff is never free. The check for cycles relies on every bundle taking some time.
pub type Handoff = Int where 1 <= it <= max_time, "must be from 1 to 2^60 nanoseconds"

// Row `n` of `needs` lists the nodes that have to end before node `n` starts. The nodes are
// numbered in dependency order, so all of those are below `n`.
pub data Dag { costs: List<Int>, needs: Rows }

pub fn Dag.size(self) -> Size { @costs.size }

// When each node would end if it had a thread as soon as it was ready, and paid for one handoff.
pub fn Dag.earliest_ends(self, handoff: Handoff) -> List<Int> {
  var ends = List<Int>()
  ends.reserve(@size())
  for node, cost in @costs {
    var start = 0
    for need in @needs.row(node) { start = max(start, ends[need]) }
    ends.push(start + handoff + cost)
  }

  ends
}

// The time that the longest chain of nodes takes, with a handoff for each.
pub fn Dag.critical_path(self, handoff: Handoff) -> Int { @earliest_ends(handoff).max() else 0 }

// Returns the graph of groups, where node `n` is in group `group_of[n]`. Each group lists the other
// groups that it needs once. It's up to the caller to number the groups in dependency order.
pub fn Dag.grouped(self, group_of: [u32], group_count: Size) -> Dag {
  members = Rows.by_key(group_of, group_count)
  var costs = List.filled(group_count, 0), needs = Rows.new()
  var last_needed_by = List.filled(group_count, u32.max_value())
  for group in 0..group_count {
    last_needed_by[group] = u32(group)
    for node in members.row(group) {
      costs[group] += @costs[node]
      for need in @needs.row(node) {
        other = group_of[need]
        if last_needed_by[other] != group {
          last_needed_by[other] = u32(group)
          needs.add(other)
        }
      }
    }

    needs.end_row()
  }

  Dag { costs, needs }
}
