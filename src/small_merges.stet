// The rule that only small merges are made, so that a long step can still run beside other work.
//
// A merged bundle may end later than its parts would have, and may have to start sooner. Going
// forward, a later end holds up results, and a sooner start needs inputs sooner. A backward round
// has every edge turned around, so there it's the start that holds up results.
//
// Three measures cover that. Each is held to the top price in prices.stet, which comes to 200
// handoffs along an edge, and 100 for siblings.
// - The *delay* is how far the end is past `promised_end`. It's what a merge is priced by, so
//   `Prices.offer` refuses one that's too long.
// - The *haste* is how much sooner the start has to be.
// - The *setback* is how far the end really moves, which can be a handoff more than the delay.
//
// What passes only between the two parts doesn't count, so that a plain chain is always merged. But
// a *final* result, that of a step which nothing needs, is wanted for its own sake. It takes that
// exception away, at whichever end of its node it's ready.
part of sweep

// What a round knows of the final results.
type Finals {
  are_in: List<Bool>,  // For each node, whether it or an earlier member of its bundle has one.
  is_backward: Bool,
  are_several: Bool,
}

inline fn Finals.new(size: Size, rules: Rules) -> Finals {
  var are_in = List.filled(size, false)
  for node in rules.finals { are_in[node] = true }
  Finals { are_in, is_backward: rules.is_backward, are_several: rules.finals.size > 1 }
}

// Notes that `node` has joined the bundle whose last member was `last`.
inline fn Finals.pass_on(edit self, last: u32, node: u32) {
  if @are_in[last] { @are_in[node] = true }
}

inline fn Finals.any_at_end_of(self, node: u32) -> Bool { not @is_backward and @are_in[node] }

inline fn Finals.any_at_start_of(self, node: u32) -> Bool { @is_backward and @are_in[node] }

// Whether a merge could hold up a final result by more than its haste. Going backward, the haste is
// that very time. Going forward, it's how much longer the longest chain from either part's start
// gets. If there's just one final result then every chain ends there, so it's held up by no more.
// With several, the deadlines only follow the longest chain, and say nothing of the shorter ones.
inline fn Finals.may_escape_haste(self) -> Bool { not @is_backward and @are_several }

// Whether a merge along an edge is small enough, apart from its delay.
inline fn Sweep.is_small_edge_merge<T: Time>(
  self,
  bundle: u32,
  arrival: Arrival<T>,
  verdict: Verdict,
  prices: Prices,
) -> Bool {
  if prices.is_never_allowed(@haste(bundle, arrival)) { return false }
  if not @finals.may_escape_haste() or @only_passes_to(bundle, arrival) { return true }

  setback = verdict.end - @slots[bundle].end.ns()
  not prices.is_never_allowed(setback)
}

// The same for siblings. Their price adds a handoff to the delay, so it covers the setback too.
inline fn Sweep.is_small_sibling_merge<T: Time>(
  self,
  bundle: u32,
  arrival: Arrival<T>,
  prices: Prices,
) -> Bool {
  not prices.is_never_allowed(sibling_price(@haste(bundle, arrival), @handoff))
}

// The first time that a member whose end matters would have ended by itself. A bundle that has just
// saved a handoff is ahead of this, which is why its setback can be more than its delay.
inline fn Sweep.promised_end<T: Time>(self, bundle: u32, arrival: Arrival<T>) -> Int {
  first_end = min(@slots[bundle].promised_end.ns(), arrival.own_end)
  pick(@only_passes_to(bundle, arrival), arrival.own_end, first_end)
}

// How much sooner the bundle or the node would have to start, to meet the deadlines.
inline fn Sweep.haste<T: Time>(self, bundle: u32, arrival: Arrival<T>) -> Int {
  slot = @slots[bundle]
  (length, cost) = (slot.end.ns() - slot.start.ns(), arrival.node.cost.ns())
  node_deadline = arrival.node.deadline.time.ns()
  latest_start = min(slot.deadline.time_without(arrival.number), node_deadline) - length - cost
  of_bundle = slot.deadline.time.ns() - length - latest_start
  of_node = node_deadline - cost - @handoff - latest_start
  if @only_takes_from(bundle, arrival) { of_bundle } else { max(of_bundle, of_node) }
}

// Whether the bundle's end matters to nothing but the node, so that it may move.
inline fn Sweep.only_passes_to<T: Time>(self, bundle: u32, arrival: Arrival<T>) -> Bool {
  slot = @slots[bundle]
  is_only_user = (slot.deadline.owner == arrival.number) & (slot.deadline.otherwise.ns() == @limit)
  is_only_user and not @finals.any_at_end_of(@members[bundle].last)
}

// Whether the node's start matters to nothing but the bundle, so that it may move.
inline fn Sweep.only_takes_from<T: Time>(self, bundle: u32, arrival: Arrival<T>) -> Bool {
  is_only_need = bundle == arrival.last_needed and arrival.others_ready == 0
  is_only_need and not @finals.any_at_start_of(arrival.number)
}
