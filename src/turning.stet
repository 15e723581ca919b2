// Turns one round's bundles into the next round's graph, in which every edge is turned around.
//
// The bundles are numbered from the last to end to the first, which is a dependency order for that
// graph. The timetable already has their deadlines, read backward from the limit: a bundle that
// can't start before `t` has to end by `limit - t` in the next round.
import parallel
import ./edges { Edge }
import ./nodes { Deadline, Node, nobody, pick }
import ./parts
import ./piles { Piles, Ranges }
import ./rows { Rows }
import ./sweep { Members, Round, Rules, Slot }
import ./times { Time }

// The next round's graph, and the node there that each of this round's is in.
pub data Turned<T: Time> { nodes: List<Node<T>>, needs: Rows, next_of: List<u32> }

// `start` and `end` are a bundle's times, and `last` is its last node.
data Bundle<T: Time> { start: T, end: T, number: u32, last: u32 }

pub fn turn<T: Time>(take round: Round<T>, take needs: Rows, rules: Rules) -> Turned<T> {
  order = last_to_first(take round.slots, take round.members, rules.limit)
  next_of = renumbered(take round.bundle_of, order)
  needs.rename_items(next_of)

  var turned = parallel.map(order, bundle => bundle.to_node(rules))
  ranges = Ranges(order.size, needs.items.size)
  dealt = deal_edges(edit turned, order, needs, take round.earlier, ranges, rules.limit)
  (turned_needs, repeats) = edges.to_rows(dealt, ranges, turned.size)
  for need in repeats { turned[need].user_count -= 1 }
  Turned { nodes: turned, needs: turned_needs, next_of }
}

// Of bundles that end together, the newest comes first.
fn last_to_first<T: Time>(
  take slots: List<Slot<T>>,
  take members: List<Members>,
  limit: Int,
) -> List<Bundle<T>> {
  count = slots.size - 1
  ranges = Ranges(limit, count)
  firsts = parts.cuts(count)
  dealt = parallel.filled_by(firsts.size - 1, part => {
    bundles = List.filled_by(firsts[part + 1] - firsts[part], at => {
      number = u32(count - firsts[part] - at)
      Bundle {
        start: slots[number].start,
        end: slots[number].end,
        number,
        last: members[number].last,
      }
    })

    Piles.of(bundles, ranges.count, bundle => ranges.pile_of(limit - bundle.end.ns()))
  })

  (_, _) = (take slots, take members)
  blank = Bundle { start: T.of_ns(0), end: T.of_ns(0), number: 0, last: 0 }
  piles.sorted(dealt, ranges, blank, bundle => limit - bundle.end.ns())
}

// Returns the position in `order` of each node's bundle.
fn renumbered<T: Time>(take bundle_of: List<u32>, order: [Bundle<T>]) -> List<u32> {
  var positions = List<u32>.filled(order.size + 1, 0)
  for at, bundle in order { positions[bundle.number] = u32(at) }
  rows.rename(edit bundle_of, positions)
  bundle_of
}

// Returns the bundle as a node that has no users yet.
inline fn Bundle.to_node<T: Time>(self, rules: Rules) -> Node<T> {
  time = T.of_ns(rules.limit - @start.ns())
  Node {
    cost: T.of_ns(@end.ns() - @start.ns() - rules.handoff),
    deadline: Deadline { time, owner: nobody, otherwise: T.of_ns(rules.limit) },
    user_count: 0,
  }
}

// Returns the next round's edges, in order of their needs and dealt by their users, and tells each
// of its nodes about its users. Row `n` of `users` has those that this round's node `n` brings.
fn deal_edges<T: Time>(
  edit turned: [Node<T>],
  order: [Bundle<T>],
  take users: Rows,
  take earlier: List<u32>,
  ranges: Ranges,
  limit: Int,
) -> List<Piles<Edge>> {
  firsts = parts.cuts(order.size, weight: users.items.size)
  parallel.map_parts(edit turned, firsts, (part, edit own) => {
    bundles = order[firsts[part]..firsts[part + 1]]
    var found = List<Edge>(), seconds = List.filled(own.size, nobody)
    found.reserve(2 * users.items.size / firsts.size)
    for at, edit node in own {
      if at + 32 < bundles.size {
        users.prefetch(bundles[at + 32].last)
        earlier.prefetch(bundles[at + 32].last)
        users.items.prefetch(users.start(bundles[at + 16].last))
      }

      // The users with the lowest numbers are the most urgent.
      need = u32(firsts[part] + at)
      before = found.size
      var member = bundles[at].last, first = nobody, second = nobody
      loop {
        for user in users.row(member) {
          if user == need { continue }
          found.push(Edge { user, need })
          second = pick(user == first, second, min(second, max(first, user)))
          first = min(first, user)
        }

        if earlier[member] == 0 { break }
        member -= earlier[member]
      }

      node.user_count = u32(found.size - before)
      node.deadline.owner = first
      seconds[at] = second
    }

    // This has a loop of its own, so that its reads can overlap.
    for at, second in seconds {
      end = order[pick(second == nobody, 0, second)].end.ns()
      own[at].deadline.otherwise = T.of_ns(limit - pick(second == nobody, 0, end))
    }

    Piles.of(found, ranges.count, edge => ranges.pile_of(edge.user))
  })
}
