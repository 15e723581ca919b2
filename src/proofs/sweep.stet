// Why the timetable stays true as each node is placed.
part of sweep

// What holds once the first `count` nodes have been placed.
spec fn Sweep.is_sound<T: Time>(self, ahead: [Node<T>], needs: Rows, count: Int) -> Bool {
  opaque

  @has_blank_slot()
    and are_on_time(@slots, @limit)
    and runs_forward(@slots, @bundle_of, needs, count)
    and have_true_lengths(@slots, @bundle_of, ahead, @handoff, count)
    and @knows_users_behind(needs, count)
    and @protects_users_ahead(ahead, needs, count)
}

spec fn Sweep.has_blank_slot<T: Time>(self) -> Bool {
  @slots.size > 0 and @slots[no_bundle].start.ns() == 0 and @slots[no_bundle].end.ns() == 0
}

spec fn Sweep.knows_users_behind<T: Time>(self, needs: Rows, count: Int) -> Bool {
  count <= @bundle_of.size and every node in 0..count {
    every need in needs.listed(node) {
      @bundle_of.get(need) == @bundle_of[node] or @is_told(need, @bundle_of[node])
    }
  }
}

// Whether the bundle of `need` knows that it has to end before `bundle` starts.
spec fn Sweep.is_told<T: Time>(self, need: u32, bundle: u32) -> Bool {
  need < @bundle_of.size
    and max(@bundle_of[need], bundle) < @slots.size
    and @slots[@bundle_of[need]].next_start.ns() <= @slots[bundle].start.ns()
}

spec fn Sweep.protects_users_ahead<T: Time>(
  self,
  ahead: [Node<T>],
  needs: Rows,
  count: Int,
) -> Bool {
  every user in max(count, 0)..ahead.size {
    every need in needs.listed(user) {
      need >= count or @protects(need, user, ahead[user].latest_start(@handoff))
    }
  }
}

spec fn Sweep.protects<T: Time>(self, need: u32, user: Int, start: Int) -> Bool {
  need < @bundle_of.size
    and @bundle_of[need] < @slots.size
    and @slots[@bundle_of[need]].end.ns() <= start
    and @slots[@bundle_of[need]].deadline.protects(user, start)
}

// Whether a node is ready at once, or else just as `bundle`, which it needs, ends.
spec fn Sweep.is_held_up_by<T: Time>(self, needs: [u32], bundle: u32, ready: Int) -> Bool {
  ready == 0
    or (ready > 0
      and bundle < @slots.size
      and @slots[bundle].end.ns() == ready
      and any need in needs { @bundle_of.get(need) == bundle })
}

// With these, `no_bundle` is never taken for a bundle to join.
spec fn Sweep.can_choose<T: Time>(self, arrival: Arrival<T>, needs: [u32]) -> Bool {
  @has_blank_slot()
    and arrival.node.cost.ns() >= 0
    and (needs.size == 0 or arrival.last_needed != no_bundle)
}

spec fn has_joined<T: Time>(
  before: [Slot<T>],
  after: [Slot<T>],
  bundle: u32,
  arrival: Arrival<T>,
) -> Bool {
  opaque

  0 < bundle < before.size == after.size
    and (every other in 0..before.size {
      other == bundle or identical(after[other], before[other])
    })
    and fits(after[bundle].start.ns(), after[bundle].end.ns(), bundle, before[bundle], arrival)
    and after[bundle].next_start.ns() == before[bundle].next_start.ns()
    and is_as_early(after[bundle].deadline, arrival.node.deadline)
    and is_as_early(after[bundle].deadline, before[bundle].deadline.without(arrival.number))
}

// Whether `merged` protects every user that `other` does.
spec fn is_as_early<T: Time>(merged: Deadline<T>, other: Deadline<T>) -> Bool {
  merged.time.ns() <= other.time.ns()
    and merged.otherwise.ns()
      <= if merged.owner == other.owner { other.otherwise.ns() } else { other.time.ns() }
}

spec fn has_opened<T: Time>(
  before: [Slot<T>],
  after: [Slot<T>],
  bundle: u32,
  arrival: Arrival<T>,
) -> Bool {
  opaque

  bundle == before.size == after.size - 1
    and (every other in 0..before.size { identical(after[other], before[other]) })
    and after[bundle].start.ns() == arrival.ready
    and after[bundle].end.ns() == arrival.own_end
    and identical(after[bundle].deadline, arrival.node.deadline)
}

spec fn have_same_times<T: Time>(before: [Slot<T>], after: [Slot<T>]) -> Bool {
  after.size == before.size and every bundle in 0..after.size {
    after[bundle].start.ns() == before[bundle].start.ns()
      and after[bundle].end.ns() == before[bundle].end.ns()
      and identical(after[bundle].deadline, before[bundle].deadline)
  }
}

// `chosen` is the sweep once `bundle` has made room for the node, and `after` once it's placed.
proof fn stays_sound<T: Time>(
  before: Sweep<T>,
  chosen: Sweep<T>,
  after: Sweep<T>,
  ahead: [Node<T>],
  needs: Rows,
  arrival: Arrival<T>,
  bundle: u32,
) {
  spec at = arrival.number

  require at < ahead.size, identical(arrival.node, ahead[at])
  require nodes.can_meet(ahead, needs, before.handoff, before.limit),
    before.is_sound(ahead, needs, at)
  require before.has_inputs(arrival, needs.listed(at))
  require before.is_held_up_by(needs.listed(at), arrival.last_needed, arrival.ready)
  require arrival.own_end == arrival.ready + before.handoff + arrival.node.cost.ns()
  require if before.can_choose(arrival, needs.listed(at)) {
    has_joined(before.slots, chosen.slots, bundle, arrival)
      or has_opened(before.slots, chosen.slots, bundle, arrival)
  }

  require after.handoff == before.handoff, after.limit == before.limit
  require at < before.bundle_of.size, after.bundle_of == before.bundle_of.with_item_at(at, bundle)
  require have_same_times(chosen.slots, after.slots)
  require every other in 0..after.slots.size {
    after.slots[other].next_start.ns() <= chosen.slots[other].next_start.ns()
  }

  require every need in needs.listed(at) {
    after.bundle_of.get(need) == bundle or after.is_told(need, bundle)
  }

  claim after.is_sound(ahead, needs, at + 1)

  prove before.has_blank_slot()
    and before.knows_users_behind(needs, at)
    and before.protects_users_ahead(ahead, needs, at)
  prove if needs.listed(at).size > 0 { needs.listed(at)[0] < at and arrival.ready > 0 }

  // No bundle starts any sooner, or grows past the start of one that needs it.
  prove every other in 0..before.slots.size {
    after.slots[other].start.ns() >= before.slots[other].start.ns()
      and after.slots[other].next_start.ns() <= before.slots[other].next_start.ns()
      and after.slots[other].end.ns()
        <= max(before.slots[other].end.ns(), before.slots[other].next_start.ns())
  }

  prove every need in needs.listed(at) {
    need < at
      and (after.bundle_of[need] == bundle
        or after.slots[after.bundle_of[need]].end.ns() <= after.slots[bundle].start.ns())
  }

  prove after.has_blank_slot()
  prove are_on_time(after.slots, after.limit)
}
