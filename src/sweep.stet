// One round of merging: a single pass over the graph, in dependency order.
//
// Searching the graph for each merge would take far too long, so the pass keeps a timetable. The
// nodes behind it are in bundles, each with a start and an end. The nodes ahead of it each have the
// latest start that still meets the limit. A merge has to fit between its neighbors in that
// timetable, which takes a few comparisons. Every dependency then still runs forward in time, so
// there's no circle, and everything still ends by the limit, so no chain is too long.
//
// Most of the merges that are tried aren't made, for reasons that a processor can't predict. So
// they're judged and counted without a branch, and only a promising one is priced.
part small_merges, proofs/sweep

import ./dag { Handoff }
import ./nodes { Deadline, Node, nobody, pick }
import ./prices { Prices, edge_price, sibling_price }
import ./rows { Rows }
import ./times { Time }

// Bundles are numbered from 1, and this stands for none. Anything fits its slot, so that judging a
// merge with it counts as no refusal.
const no_bundle = u32(0)

// A bundle's place in the timetable.
pub data Slot<T: Time> {
  start: T,
  end: T,
  next_start: T,     // The first start of a bundle that needs this one, or else the limit.
  newest_user: u32,  // The bundle that last took in a node which needs this one.
  deadline: Deadline<T>,
  promised_end: T,  // The first time that any of its members would have ended by itself.
}

// The node that's being placed. Its last input comes from the bundle `last_needed`, at `ready`, and
// those from other bundles are all there by `others_ready`.
data Arrival<T: Time> {
  number: u32,
  node: Node<T>,
  own_end: Int,
  ready: Int,
  last_needed: u32,
  others_ready: Int,
}

// The merged bundle would run from `start` to `end`, and fits if it ends by `latest_end`. A merge
// may fail to fit for neither of the reasons here, if it only runs into a bundle that's been
// placed.
data Verdict {
  start: Int,
  end: Int,
  latest_end: Int,
  may_close_circle: Bool,
  may_stretch_path: Bool,
}

// The merged bundle has time for all of its work, after its inputs and before its users.
spec fn fits<T: Time>(
  start: Int,
  end: Int,
  bundle: u32,
  slot: Slot<T>,
  arrival: Arrival<T>,
) -> Bool {
  is_most_urgent = slot.deadline.owner == arrival.number
  start >= slot.start.ns()
    and (start >= arrival.ready
      or (bundle == arrival.last_needed and start >= arrival.others_ready))
    and end - start == slot.end.ns() - slot.start.ns() + arrival.node.cost.ns()
    and end <= slot.next_start.ns()
    and end <= arrival.node.deadline.time.ns()
    and end <= if is_most_urgent { slot.deadline.otherwise.ns() } else { slot.deadline.time.ns() }
}

// Decides whether a node may join the bundle in `slot`, given when its inputs from outside that
// bundle are ready.
inline fn judge<T: Time>(slot: Slot<T>, arrival: Arrival<T>, ready: Int) -> Verdict {
  // The merged bundle has time for all of its work, after its inputs and before its users.
  claim result.start >= max(slot.start.ns(), ready)
    and result.end - result.start == slot.end.ns() - slot.start.ns() + arrival.node.cost.ns()
    and result.latest_end <= min(slot.next_start.ns(), arrival.node.deadline.time.ns())
    and result.latest_end
      <= if slot.deadline.owner == arrival.number {
        slot.deadline.otherwise.ns()
      } else {
        slot.deadline.time.ns()
      }

  start = max(slot.start.ns(), ready)
  end = start + (slot.end.ns() - slot.start.ns()) + arrival.node.cost.ns()
  deadline = min(slot.deadline.time_without(arrival.number), arrival.node.deadline.time.ns())

  // A route from the bundle to the node through a third bundle would start before `ready`.
  may_close_circle = slot.next_start.ns() < ready
  Verdict {
    start,
    end,
    latest_end: min(deadline, slot.next_start.ns()),
    may_close_circle,
    may_stretch_path: (end > deadline) & (not may_close_circle),
  }
}

// What became of the merges that were tried.
pub data Tally {
  along_edges: Int = 0,
  of_siblings: Int = 0,
  may_close_circle: Int = 0,
  may_stretch_path: Int = 0,
}

inline fn Tally.count_refusal(edit self, verdict: Verdict) {
  @may_stretch_path += Int(verdict.may_stretch_path)
  @may_close_circle += Int(verdict.may_close_circle)
}

// A *final* result is that of a step which nothing needs. small_merges.stet says why those matter.
pub data Rules {
  handoff: Handoff,
  limit: Int,
  max_price: i128,            // A dearer merge is left for a later round.
  finals: List<u32>,          // For each final result, the node that has it.
  is_backward: Bool = false,  // If so, a node's results are ready as it starts.
}

// `next_price` is the next round's `max_price`.
pub data Round<T: Time> {
  bundle_of: List<u32>,
  earlier: List<u32>,  // For each node, how far back its bundle's member before it is, or 0.
  slots: List<Slot<T>>,
  members: List<Members>,
  next_price: i128,
}

// A bundle's last node, and about how many edges lead out of it.
pub data Members { last: u32, user_count: u32 }

type Sweep<T: Time> {
  handoff: Handoff,
  limit: Int,
  finals: Finals,
  slots: List<Slot<T>>,
  members: List<Members>,
  bundle_of: List<u32>,
  earlier: List<u32>,
  newest_root: u32 = no_bundle,  // The bundle that last took in a node which needs nothing.
  tally: Tally,
}

// Every bundle takes some time, and ends by the limit.
spec fn are_on_time<T: Time>(slots: [Slot<T>], limit: Int) -> Bool {
  every bundle in 1..slots.size {
    0 <= slots[bundle].start.ns() < slots[bundle].end.ns() <= limit
  }
}

// Each of the first `count` nodes is in a bundle, which starts after the others that it needs end.
spec fn runs_forward<T: Time>(slots: [Slot<T>], bundle_of: [u32], needs: Rows, count: Int) -> Bool {
  count <= bundle_of.size
    and (every node in 0..count { 0 < bundle_of[node] < slots.size })
    and every node in 0..count {
      every need in needs.listed(node) {
        need < node
          and (bundle_of[need] == bundle_of[node]
            or slots[bundle_of[need]].end.ns() <= slots[bundle_of[node]].start.ns())
      }
    }
}

// Each bundle's slot is just long enough for a handoff and those of the first `count` nodes in it.
spec fn have_true_lengths<T: Time>(
  slots: [Slot<T>],
  bundle_of: [u32],
  ahead: [Node<T>],
  handoff: Int,
  count: Int,
) -> Bool {
  every bundle in 1..slots.size {
    slots[bundle].end.ns() - slots[bundle].start.ns()
      == handoff + cost_in(bundle, bundle_of, ahead, count)
  }
}

spec fn cost_in<T: Time>(bundle: Int, bundle_of: [u32], ahead: [Node<T>], count: Int) -> Int {
  decreases max(count, 0)

  if not (0 < count <= min(bundle_of.size, ahead.size)) { return 0 }
  cost = if bundle_of[count - 1] == bundle { ahead[count - 1].cost.ns() } else { 0 }
  cost_in(bundle, bundle_of, ahead, count - 1) + cost
}

// Groups the nodes into bundles. Row `n` of `needs` is for node `n`.
pub simd fn run<T: Time>(
  ahead: [Node<T>],
  needs: Rows,
  rules: Rules,
  edit tally: Tally,
) -> Round<T> {
  // The timetable is a true one, so the bundles have no circle, and no chain over the limit.
  claim if nodes.can_meet(ahead, needs, rules.handoff, rules.limit) {
    are_on_time(result.slots, rules.limit)
      and runs_forward(result.slots, result.bundle_of, needs, ahead.size)
      and have_true_lengths(result.slots, result.bundle_of, ahead, rules.handoff, ahead.size)
  }

  var sweep = Sweep<T>.new(ahead.size, rules, tally)
  var prices = Prices(rules.max_price, rules.handoff, rules.limit)
  for at, node in ahead {
    // The timetable is true of the nodes behind, and leaves time for all of those ahead.
    invariant if nodes.can_meet(ahead, needs, rules.handoff, rules.limit) {
      sweep.is_sound(ahead, needs, at)
    }

    arrival = sweep.arrival(u32(at), node, needs)
    spec before = sweep
    bundle = sweep.choose_bundle(arrival, needs.row(at), edit prices)
    spec chosen = sweep
    sweep.place(arrival.number, bundle, needs.row(at))
    prove if nodes.can_meet(ahead, needs, rules.handoff, rules.limit) {
      sweep.is_sound(ahead, needs, at + 1)
    } by {
      stays_sound(before, chosen, sweep, ahead, needs, arrival, bundle)
    }
  }

  tally = sweep.tally
  Round {
    bundle_of: take sweep.bundle_of,
    earlier: take sweep.earlier,
    slots: take sweep.slots,
    members: take sweep.members,
    next_price: prices.next,
  }
}

inline fn Sweep.new<T: Time>(size: Size, rules: Rules, tally: Tally) -> Sweep<T> {
  (zero, limit) = (T.of_ns(0), T.of_ns(rules.limit))
  deadline = Deadline { time: limit, owner: nobody, otherwise: limit }
  var slots = List<Slot<T>>(), members = List<Members>()
  slots.reserve(size + 1)
  members.reserve(size + 1)
  slots.push(Slot {
    start: zero,
    end: zero,
    next_start: limit,
    newest_user: no_bundle,
    deadline,
    promised_end: zero,
  })

  members.push(Members { last: nobody, user_count: 0 })
  Sweep {
    handoff: rules.handoff,
    limit: rules.limit,
    finals: Finals(size, rules),
    slots,
    members,
    bundle_of: List.filled(size, no_bundle),
    earlier: List.filled(size, 0),
    tally,
  }
}

// The timetable for this many nodes stays in a core's cache.
const cached_nodes = 16_384

// Placing a node reads its needs' slots, and then its siblings'. Those may be all over memory, so
// each is asked for some edges before the next.
inline fn Sweep.prefetch<T: Time>(self, edges: [u32], at: Int) {
  if @bundle_of.size <= cached_nodes or at + 32 >= edges.size { return }
  @slots.prefetch(@bundle_of[edges[at + 32]])
  @slots.prefetch(@slots[@bundle_of[edges[at + 16]]].newest_user)
}

// Whether the bundles that a node needs do end by the times that its arrival gives.
spec fn Sweep.has_inputs<T: Time>(self, arrival: Arrival<T>, needs: [u32]) -> Bool {
  every need in needs {
    @bundle_of.get(need) is some(bundle)
      and bundle < @slots.size
      and @slots[bundle].end.ns() <= arrival.ready
      and (bundle == arrival.last_needed or @slots[bundle].end.ns() <= arrival.others_ready)
  }
}

inline fn Sweep.arrival<T: Time>(self, number: u32, node: Node<T>, needs: Rows) -> Arrival<T> {
  claim result.number == number and identical(result.node, node)
  claim result.own_end == result.ready + @handoff + node.cost.ns()
  claim @has_inputs(result, needs.listed(number))
  claim @is_held_up_by(needs.listed(number), result.last_needed, result.ready)

  var ready = 0, last_needed = no_bundle, others_ready = 0
  for at, need in needs.row(number) {
    @prefetch(needs.items, needs.start(number) + at)
    bundle = @bundle_of[need]
    end = @slots[bundle].end.ns()
    others_ready = pick(bundle == last_needed, others_ready, max(others_ready, min(end, ready)))
    last_needed = pick(end > ready, bundle, last_needed)
    ready = max(ready, end)
  }

  own_end = ready + @handoff + node.cost.ns()
  Arrival { number, node, own_end, ready, last_needed, others_ready }
}

// Returns the bundle that has made room for the node, which may be a new one.
inline fn Sweep.choose_bundle<T: Time>(
  edit self,
  arrival: Arrival<T>,
  needs: [u32],
  edit prices: Prices,
) -> u32 {
  claim @bundle_of == old @bundle_of and @handoff == old @handoff and @limit == old @limit
  claim if (old self).can_choose(arrival, needs) {
    has_joined(old @slots, @slots, result, arrival)
      or has_opened(old @slots, @slots, result, arrival)
  }

  bundle = @join_any(arrival, needs, edit prices)
  if bundle == no_bundle { @open_bundle(arrival) } else { bundle }
}

// Puts the node in its bundle, and tells the bundles that it needs.
inline fn Sweep.place<T: Time>(edit self, node: u32, bundle: u32, needs: [u32]) {
  claim @handoff == old @handoff and @limit == old @limit
  claim node < old @bundle_of.size and @bundle_of == (old @bundle_of).with_item_at(node, bundle)
  claim have_same_times(old @slots, @slots)
  claim every other in 0..@slots.size {
    @slots[other].next_start.ns() <= (old @slots)[other].next_start.ns()
  }

  claim every need in needs { @bundle_of.get(need) == bundle or @is_told(need, bundle) }

  @bundle_of[node] = bundle
  if needs.is_empty() { @newest_root = bundle }

  // The bundle may be among those that are needed. It's quicker to undo that than to test each.
  own = copy @slots[bundle]
  for need in needs {
    edit needed = @slots[@bundle_of[need]]
    needed.next_start = pick(own.start.ns() < needed.next_start.ns(), own.start, needed.next_start)
    needed.newest_user = bundle
  }

  @slots[bundle].next_start = own.next_start
  @slots[bundle].newest_user = own.newest_user
}

// Tries the edge that holds the node up, since merging along another would save it no time, and
// then its siblings. Nodes are siblings if they need the same bundle, or if neither needs any.
inline fn Sweep.join_any<T: Time>(
  edit self,
  arrival: Arrival<T>,
  needs: [u32],
  edit prices: Prices,
) -> u32 {
  claim if (old self).can_choose(arrival, needs) {
    if result == no_bundle {
      identical(@slots, old @slots)
    } else {
      has_joined(old @slots, @slots, result, arrival)
    }
  }

  if needs.is_empty() {
    return if @try_sibling(@newest_root, arrival, edit prices) { @newest_root } else { no_bundle }
  }

  if @try_edge(arrival, needs.size, edit prices) { return arrival.last_needed }

  // In the early rounds every sibling is too dear, so there's nothing to do but count the refusals.
  var tried = arrival.last_needed
  if prices.sibling_delay < 0 {
    for need in needs {
      verdict = judge(@slots[@next_sibling(need, arrival, edit tried)], arrival, arrival.ready)
      @tally.count_refusal(verdict)
    }

    return no_bundle
  }

  for need in needs {
    invariant identical(@slots, old @slots)

    sibling = @next_sibling(need, arrival, edit tried)
    if @try_sibling(sibling, arrival, edit prices) { return sibling }
  }

  no_bundle
}

// Returns the newest user of a need's bundle, unless it has just been tried.
inline fn Sweep.next_sibling<T: Time>(
  self,
  need: u32,
  arrival: Arrival<T>,
  edit tried: u32,
) -> u32 {
  user = @slots[@bundle_of[need]].newest_user
  before = replace(edit tried, pick(user == arrival.last_needed, tried, user))
  pick(tried == before, no_bundle, tried)
}

inline fn Sweep.open_bundle<T: Time>(edit self, arrival: Arrival<T>) -> u32 {
  end = T.of_ns(arrival.own_end)
  @slots.push(Slot {
    start: T.of_ns(arrival.ready),
    end,
    next_start: T.of_ns(@limit),
    newest_user: no_bundle,
    deadline: arrival.node.deadline,
    promised_end: end,
  })

  @members.push(Members { last: arrival.number, user_count: arrival.node.user_count })
  u32(@slots.size - 1)
}

inline fn Sweep.try_edge<T: Time>(
  edit self,
  arrival: Arrival<T>,
  need_count: Int,
  edit prices: Prices,
) -> Bool {
  claim if not result { identical(@slots, old @slots) }
  claim if result and arrival.last_needed != no_bundle {
    has_joined(old @slots, @slots, arrival.last_needed, arrival)
  }

  bundle = arrival.last_needed
  verdict = judge(@slots[bundle], arrival, arrival.others_ready)
  @tally.count_refusal(verdict)
  promised_end = @promised_end(bundle, arrival)
  if verdict.end > min(verdict.latest_end, promised_end + prices.edge_delay) { return false }
  if not @is_small_edge_merge(bundle, arrival, verdict, prices) { return false }

  edge_count = Int(@members[bundle].user_count) + need_count
  if not prices.offer(edge_price(verdict.end - promised_end, edge_count)) { return false }
  @join(bundle, arrival, verdict, promised_end)
  @members[bundle].user_count -= 1
  @tally.along_edges += 1
  true
}

inline fn Sweep.try_sibling<T: Time>(
  edit self,
  bundle: u32,
  arrival: Arrival<T>,
  edit prices: Prices,
) -> Bool {
  claim if not result { identical(@slots, old @slots) }
  claim if result and (old self).has_blank_slot() and arrival.node.cost.ns() >= 0 {
    bundle != no_bundle and has_joined(old @slots, @slots, bundle, arrival)
  }

  verdict = judge(@slots[bundle], arrival, arrival.ready)
  @tally.count_refusal(verdict)
  latest_end = min(verdict.latest_end, arrival.own_end + prices.sibling_delay)
  if verdict.end > pick(bundle == no_bundle, -1, latest_end) { return false }
  if not @is_small_sibling_merge(bundle, arrival, prices) { return false }

  promised_end = @promised_end(bundle, arrival)
  if not prices.offer(sibling_price(verdict.end - promised_end, @handoff)) { return false }
  @join(bundle, arrival, verdict, promised_end)
  @tally.of_siblings += 1
  true
}

inline fn Sweep.join<T: Time>(
  edit self,
  bundle: u32,
  arrival: Arrival<T>,
  verdict: Verdict,
  promised_end: Int,
) {
  // Every merge is made here, so none is made unless it fits. That no node ends up in `no_bundle`
  // is part of the claim on `run`.
  proved require bundle < @slots.size
  proved require bundle == no_bundle
    or fits(verdict.start, verdict.end, bundle, @slots[bundle], arrival)
  claim bundle == no_bundle or has_joined(old @slots, @slots, bundle, arrival)

  edit slot = @slots[bundle]
  slot.start = T.of_ns(verdict.start)
  slot.end = T.of_ns(verdict.end)
  slot.promised_end = T.of_ns(promised_end)
  slot.deadline = slot.deadline.without(arrival.number).and_also(arrival.node.deadline)
  edit members = @members[bundle]
  members.user_count += arrival.node.user_count
  @finals.pass_on(members.last, arrival.number)
  @earlier[arrival.number] = arrival.number - replace(edit members.last, arrival.number)
}
