// What a round of merging has to know about the nodes that are still ahead of it.
import parallel
import ./dag { Dag, Handoff }
import ./rows { Rows }
import ./times { Time }

pub const nobody = u32.max_value()

pub data Node<T: Time> { cost: T, deadline: Deadline<T>, user_count: u32 }

// When something has to end, for the sake of the nodes that need it. The most urgent of those is
// `owner`, and `otherwise` is early enough for all the rest, in case the owner joins the bundle.
pub data Deadline<T: Time> { time: T, owner: u32, otherwise: T }

// Whether a deadline lets `user` start by `start`, even once another user has joined the bundle.
pub spec fn Deadline.protects<T: Time>(self, user: Int, start: Int) -> Bool {
  @time.ns() <= start and (@owner == user or @otherwise.ns() <= start)
}

pub spec fn Node.latest_start<T: Time>(self, handoff: Int) -> Int {
  @deadline.time.ns() - @cost.ns() - handoff
}

// What a round relies on: the nodes are in order, and if each meets its deadline, so can its users.
pub spec fn can_meet<T: Time>(nodes: [Node<T>], needs: Rows, handoff: Int, limit: Int) -> Bool {
  every user in 0..nodes.size {
    start = nodes[user].latest_start(handoff)
    nodes[user].cost.ns() >= 0
      and start >= 0
      and nodes[user].deadline.time.ns() <= limit
      and every need in needs.listed(user) {
        need < user and nodes[need].deadline.protects(user, start)
      }
  }
}

pub inline fn Deadline.time_without<T: Time>(self, node: u32) -> Int {
  pick(@owner == node, @otherwise.ns(), @time.ns())
}

pub inline fn Deadline.without<T: Time>(self, node: u32) -> Deadline<T> {
  is_owner = @owner == node
  Deadline {
    ..self,
    time: pick(is_owner, @otherwise, @time),
    owner: pick(is_owner, nobody, @owner),
  }
}

pub inline fn Deadline.and_also<T: Time>(self, other: Deadline<T>) -> Deadline<T> {
  is_first = @time.ns() <= other.time.ns()
  otherwise = pick(
    is_first,
    min(@otherwise.ns(), other.time_without(@owner)),
    min(other.otherwise.ns(), @time_without(other.owner)),
  )

  Deadline {
    time: pick(is_first, @time, other.time),
    owner: pick(is_first, @owner, other.owner),
    otherwise: T.of_ns(otherwise),
  }
}

// Both values have been worked out already, so this needs no branch.
pub inline fn pick<V: Plain>(is_first: Bool, first: V, second: V) -> V {
  if is_first { first } else { second }
}

// The graph's critical path has to be within the limit.
pub fn of_graph<T: Time>(graph: Dag, handoff: Handoff, limit: Int) -> List<Node<T>> {
  last = T.of_ns(limit)
  deadline = Deadline { time: last, owner: nobody, otherwise: last }
  var all = parallel.map(graph.costs, cost => Node { cost: T.of_ns(cost), deadline, user_count: 0 })
  for node in reverse 0..all.size {
    time = T.of_ns(all[node].deadline.time.ns() - all[node].cost.ns() - handoff)
    latest_start = Deadline { time, owner: u32(node), otherwise: last }
    for need in graph.needs.row(node) {
      edit needed = all[need]
      needed.deadline = needed.deadline.and_also(latest_start)
      needed.user_count += 1
    }
  }

  all
}

pub fn without_users<T: Time>(all: [Node<T>]) -> List<u32> {
  var found = List<u32>()
  for at, node in all {
    if node.user_count == 0 { found.push(u32(at)) }
  }

  found
}
