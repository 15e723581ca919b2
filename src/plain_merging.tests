// Merging, written plainly and on one thread. The real code has to make the very same choices.
import ./dag { Dag, Handoff }
import ./models { grouped, needed_by_nothing }
import ./rows { Rows }
import ./sweep { Tally }

// Merging stops after a round in each direction that saves less than one bundle in this many.
const worthwhile_share = 200

// Saving one handoff isn't worth a higher price than this, so large steps stay apart and can be
// spread over the threads.
const top_price_in_handoffs = 200

// Returns each step's bundle.
pub fn merge(steps: Dag, handoff: Handoff, limit: Int) -> (List<u32>, Tally) {
  var bundle_of = List.filled_by(steps.size(), step => u32(step)), graph = copy steps
  finals = needed_by_nothing(steps)
  var rules = Rules { handoff, limit, max_price: 0, ends_in_one_step: finals.size == 1 }
  var tally = Tally {}, idle_rounds = 0
  while idle_rounds < 2 or rules.is_backward {
    round = run_round(graph, Set.of(finals.map(step => bundle_of[step])), rules, edit tally)
    next_of = last_to_first(round)
    for edit bundle in bundle_of { bundle = next_of[bundle] }

    saved = graph.size() - round.ends.size
    max_price = next_max_price(rules, round.next_price)
    is_idle = saved * worthwhile_share <= graph.size() and max_price == rules.max_price
    idle_rounds = if is_idle { idle_rounds + 1 } else { 0 }
    rules.max_price = max_price
    graph = grouped(graph, next_of, round.ends.size)
    graph.needs = transposed(graph.needs)
    rules.is_backward = not rules.is_backward
  }

  (bundle_of, tally)
}

// Returns rows in which row `k` lists the rows here that hold `k`, in rising order.
fn transposed(rows: Rows) -> Rows {
  var lists = List<List<u32>>.filled(rows.count(), [])
  for row in 0..rows.count() {
    for key in rows.row(row) { lists[key].push(u32(row)) }
  }

  Rows.of(lists)
}

expect transposed(Rows.of([[], [0], [1, 0], []])) == Rows.of([[1, 2], [2], [], []])
expect transposed(Rows.new()) == Rows.new()

// Skips ahead to a price that lets in another merge, if there's one that's worth making.
fn next_max_price(rules: Rules, next_price: i128?) -> i128 {
  ceiling = i128(rules.handoff) * top_price_in_handoffs
  match next_price {
    some(price) if price <= ceiling => min(max(price, 2 * rules.max_price), ceiling)
    else => rules.max_price
  }
}

// Returns each node's bundle, with the bundles numbered from the last to end to the first. That's a
// dependency order for the next round, in which every edge is turned around.
fn last_to_first(round: Round) -> List<u32> {
  var order = List.filled_by(round.ends.size, bundle => (round.ends[bundle], u32(bundle)))
  order.sort_by_int(((end, _)) => end)
  var number_of = List<u32>.filled(order.size, 0)
  for at, (_, bundle) in order { number_of[bundle] = u32(order.size - 1 - at) }
  round.bundle_of.map(bundle => number_of[bundle])
}

const nobody = u32.max_value()

// When something has to end, for the sake of the nodes that need it. The most urgent of those is
// `owner`, and `otherwise` is early enough for all the rest, in case the owner joins the bundle.
data Deadline { time: Int, owner: u32, otherwise: Int }

fn Deadline.and_also(self, other: Deadline) -> Deadline {
  (first, second) = if @time <= other.time { (self, other) } else { (other, self) }
  Deadline { ..first, otherwise: min(first.otherwise, second.without(first.owner).time) }
}

fn Deadline.without(self, node: u32) -> Deadline {
  if @owner == node {
    Deadline { time: @otherwise, owner: nobody, otherwise: @otherwise }
  } else {
    self
  }
}

fn deadlines(graph: Dag, handoff: Handoff, limit: Int) -> List<Deadline> {
  var all = List.filled(graph.size(), Deadline { time: limit, owner: nobody, otherwise: limit })
  for node, cost in reverse graph.costs {
    latest_start = Deadline {
      time: all[node].time - cost - handoff,
      owner: u32(node),
      otherwise: limit,
    }

    for need in graph.needs.row(node) { all[need] = all[need].and_also(latest_start) }
  }

  all
}

// A bundle's place in the timetable.
data Slot {
  start: Int,
  end: Int,
  deadline: Deadline,
  next_start: Int,            // The first start of a bundle that needs this one, or else the limit.
  promised_end: Int,          // The first time that any of its members would have ended by itself.
  user_count: u32,            // About how many edges lead out of the bundle.
  has_final: Bool,            // Whether it holds a step that nothing needs.
  newest_user: u32 = nobody,  // The bundle that last took in a node which needs this one.
}

// The node that's being placed. Its last input comes from the bundle `last_needed`, at `ready`, and
// those from other bundles are all there by `others_ready`.
data Arrival {
  node: u32,
  cost: Int,
  deadline: Deadline,
  need_count: Int,
  user_count: u32,
  has_final: Bool,
  own_end: Int,
  ready: Int,
  last_needed: u32,
  others_ready: Int,
}

fn Arrival.ready_to_join(self, bundle: u32) -> Int {
  if bundle == @last_needed { @others_ready } else { @ready }
}

type Verdict = fits(Slot) | may_close_circle | may_stretch_path | runs_into_user

// Decides whether a node may join the bundle in `slot`, given when its inputs from outside that
// bundle are ready.
fn judge(slot: Slot, arrival: Arrival, ready: Int) -> Verdict {
  // A route from the bundle to the node through a third bundle would start before `ready`.
  if slot.next_start < ready { return :may_close_circle }

  start = max(slot.start, ready)
  end = start + (slot.end - slot.start) + arrival.cost
  deadline = slot.deadline.without(arrival.node).and_also(arrival.deadline)
  if end > deadline.time { return :may_stretch_path }
  if end > slot.next_start { return :runs_into_user }

  :fits(Slot { ..slot, start, end, deadline, has_final: slot.has_final or arrival.has_final })
}

data Rules {
  handoff: Handoff,
  limit: Int,
  max_price: i128,  // A dearer merge is left for a later round.
  ends_in_one_step: Bool,
  is_backward: Bool = false,
}

// `next_price` is the smallest `max_price` that would have let in another merge.
data Round { bundle_of: List<u32>, ends: List<Int>, next_price: i128? }

type Sweep {
  rules: Rules,
  finals: Set<u32>,  // The nodes that hold a step which nothing needs.
  slots: List<Slot>,
  bundle_of: List<u32>,
  next_price: i128?,
  tally: Tally,
  newest_root: u32 = nobody,  // The bundle that last took in a node which needs nothing.
}

// Groups the nodes into bundles. The graph's critical path has to be within the limit.
fn run_round(graph: Dag, finals: Set<u32>, rules: Rules, edit tally: Tally) -> Round {
  var sweep = Sweep { rules, finals, slots: [], bundle_of: [], next_price: none, tally }
  sweep.slots.reserve(graph.size())
  sweep.bundle_of.reserve(graph.size())
  var user_counts = List<u32>.filled(graph.size(), 0)
  for need in graph.needs.items { user_counts[need] += 1 }

  for node, deadline in deadlines(graph, rules.handoff, rules.limit) {
    sweep.place(sweep.arrival(graph, u32(node), deadline, user_counts[node]), graph.needs.row(node))
  }

  tally = sweep.tally
  Round {
    ends: sweep.slots.map(slot => slot.end),
    next_price: sweep.next_price,
    bundle_of: take sweep.bundle_of,
  }
}

fn Sweep.arrival(self, graph: Dag, node: u32, deadline: Deadline, user_count: u32) -> Arrival {
  needs = graph.needs.row(node)
  cost = graph.costs[node]
  var ready = 0, last_needed = nobody, others_ready = 0
  for need in needs {
    bundle = @bundle_of[need]
    if bundle == last_needed { continue }
    end = @slots[bundle].end
    others_ready = max(others_ready, min(end, ready))
    if end > ready { (ready, last_needed) = (end, bundle) }
  }

  own_end = ready + @rules.handoff + cost
  Arrival {
    node,
    cost,
    deadline,
    need_count: needs.size,
    user_count,
    has_final: @finals.has(node),
    own_end,
    ready,
    last_needed,
    others_ready,
  }
}

fn Sweep.place(edit self, arrival: Arrival, needs: [u32]) {
  bundle = @join_any(arrival, needs) else @open_bundle(arrival)
  @bundle_of.push(bundle)
  if needs.is_empty() { @newest_root = bundle }

  start = @slots[bundle].start
  for need in needs {
    if @bundle_of[need] == bundle { continue }
    edit needed = @slots[@bundle_of[need]]
    needed.next_start = min(needed.next_start, start)
    needed.newest_user = bundle
  }
}

// Tries the edge that holds the node up, since merging along another would save it no time, and
// then its siblings. Nodes are siblings if they need the same bundle, or if neither needs any.
fn Sweep.join_any(edit self, arrival: Arrival, needs: [u32]) -> u32? {
  var tried = if needs.is_empty() { @newest_root } else { arrival.last_needed }
  if @try_join(tried, arrival) { return tried }

  for need in needs {
    sibling = @slots[@bundle_of[need]].newest_user
    if sibling == tried or sibling == arrival.last_needed { continue }
    if @try_join(sibling, arrival) { return sibling }
    tried = sibling
  }

  none
}

fn Sweep.open_bundle(edit self, arrival: Arrival) -> u32 {
  @slots.push(Slot {
    start: arrival.ready,
    end: arrival.own_end,
    deadline: arrival.deadline,
    next_start: @rules.limit,
    promised_end: arrival.own_end,
    user_count: arrival.user_count,
    has_final: arrival.has_final,
  })

  u32(@slots.size - 1)
}

fn Sweep.try_join(edit self, bundle: u32, arrival: Arrival) -> Bool {
  if bundle == nobody { return false }
  match judge(@slots[bundle], arrival, arrival.ready_to_join(bundle)) {
    :may_close_circle => @tally.may_close_circle += 1
    :may_stretch_path => @tally.may_stretch_path += 1
    :runs_into_user => {}
    :fits(merged) => return @join_if_cheap(bundle, merged, arrival)
  }

  false
}

fn Sweep.join_if_cheap(edit self, bundle: u32, merged: Slot, arrival: Arrival) -> Bool {
  slot = @slots[bundle]
  is_along_edge = bundle == arrival.last_needed
  if @is_too_hasty(slot, merged, arrival, is_along_edge) { return false }

  // A graph that ends in a single step is left to the other rules.
  if not @rules.ends_in_one_step and not @rules.is_backward and not @only_passes_to(slot, arrival) {
    if merged.end - slot.end > i128(@rules.handoff) * top_price_in_handoffs { return false }
  }

  promised_end = @promised_end(slot, arrival)
  delay = merged.end - promised_end
  price = if is_along_edge {
    edge_price(delay, slot.user_count + arrival.need_count)
  } else {
    sibling_price(delay, @rules.handoff)
  }

  if price > @rules.max_price {
    @next_price = min(price, @next_price else price)
    return false
  }

  user_count = slot.user_count + arrival.user_count - u32(is_along_edge)
  @slots[bundle] = Slot { ..merged, promised_end, user_count }
  if is_along_edge { @tally.along_edges += 1 } else { @tally.of_siblings += 1 }
  true
}

// Whether either part would have to start much sooner. That doesn't matter for a node that needs
// nothing but the bundle. But going backward, a node's start is when its results are ready, and
// that of a step which nothing needs is always wanted.
fn Sweep.is_too_hasty(
  self,
  slot: Slot,
  merged: Slot,
  arrival: Arrival,
  is_along_edge: Bool,
) -> Bool {
  var own_start = slot.latest_start()
  if not is_along_edge or arrival.others_ready > 0 or (@rules.is_backward and arrival.has_final) {
    own_start = max(own_start, arrival.deadline.time - arrival.cost - @rules.handoff)
  }

  haste = own_start - merged.latest_start()
  price = if is_along_edge { i128(haste) } else { sibling_price(haste, @rules.handoff) }
  price > i128(@rules.handoff) * top_price_in_handoffs
}

fn Slot.latest_start(self) -> Int { @deadline.time - (@end - @start) }

// A merge beside a node with many edges takes slack from every one of them, to save one handoff.
fn edge_price(delay: Int, edge_count: Int) -> i128 { i128(delay) * max(1, edge_count - 8) }

// Grouping siblings takes no handoff off any chain, so it waits for the merges that do.
fn sibling_price(delay: Int, handoff: Handoff) -> i128 { 2 * (i128(delay) + handoff) }

// If all that a bundle makes passes to the new node, then it doesn't matter when its members end.
fn Sweep.promised_end(self, slot: Slot, arrival: Arrival) -> Int {
  if @only_passes_to(slot, arrival) { return arrival.own_end }
  min(slot.promised_end, arrival.own_end)
}

// The result of a step that nothing needs never just passes between two merged parts.
fn Sweep.only_passes_to(self, slot: Slot, arrival: Arrival) -> Bool {
  if slot.has_final and not @rules.is_backward { return false }
  slot.deadline.owner == arrival.node and slot.deadline.otherwise == @rules.limit
}
