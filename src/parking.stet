// The jobs that weren't ready by their turn. Each is *parked* on the first place of a job that it
// needs, and those on one place are linked into a stack.

// The links are positions in `entries`, counted from 1.
const no_link = u32(0)

// The job has at most `unmet` other waits left, which are the first in its list.
pub data Waiter { job: u32, unmet: u32 }

data Entry { job: u32, unmet: u32, next: u32 }

// Where a job is parked.
pub data Spot { place: u32, unmet: u32 }

spec data Height { below: Int }

pub type Parking {
  tops: List<u32>,  // For each place, a link to the last job that was parked on it.
  entries: List<Entry>,
  pub readonly count: u32,
  pub readonly spots: ProofOnly<List<Spot?>>,  // By job.
  stacks: ProofOnly<List<List<u32>>>,          // For each place, its links from the bottom up.
  heights: ProofOnly<List<Height>>,            // For each job, how far up its stack it is.
}
  claim @stacks.size == @tops.size and @heights.size == @spots.size
  claim @count == @spots.count(spot => spot is not none)
  claim every place, stack in @stacks { @tops[place] == (stack.last() else no_link) }

  // The links from a place lead only to jobs that are parked there, and to each just once.
  claim every place in 0..@stacks.size {
    every height in 0..@stacks[place].size {
      link = @stacks[place][height]
      0 < link <= @entries.size
        and @entries[link - 1].next
          == (if height == 0 { no_link } else { @stacks[place][height - 1] })
        and @entries[link - 1].job < @spots.size
        and @heights[@entries[link - 1].job].below == height
        and @spots[@entries[link - 1].job] is some(spot)
        and spot.place == place
        and spot.unmet == @entries[link - 1].unmet
    }
  }

  // They lead to all of them, so none is lost.
  claim every job in 0..@spots.size {
    if @spots[job] is some(spot) {
      spot.place < @stacks.size
        and 0 <= @heights[job].below < @stacks[spot.place].size
        and @entries[@stacks[spot.place][@heights[job].below] - 1].job == job
    }
  }

pub fn Parking.new(job_count: Size, place_count: Size) -> Parking {
  claim result.spots.size == job_count and every spot in result.spots { spot is none }

  Parking {
    tops: List.filled(place_count, no_link),
    entries: [],
    count: 0,
    spots: proof_only(range_list(0, job_count).map(_ => no_spot())),
    stacks: proof_only(range_list(0, place_count).map(_ => no_links())),
    heights: proof_only(range_list(0, job_count).map(_ => Height { below: 0 })),
  }
}

spec fn no_spot() -> Spot? { none }

spec fn no_links() -> [u32] { [] }

// The last job that was parked on a place, if any is still there.
pub inline fn Parking.top(self, place: u32) -> Waiter? {
  claim result == @top_of(place)
  claim if result is some(waiter) {
    waiter.job < @spots.size and @spots[waiter.job] == Spot { place, unmet: waiter.unmet }
  } else {
    @is_free(place)
  }

  link = @tops[place]
  if link == no_link { return none }
  Waiter { job: @entries[link - 1].job, unmet: @entries[link - 1].unmet }
}

pub spec fn Parking.top_of(self, place: u32) -> Waiter? {
  entry = try @entries.get((try @tops.get(place)) - 1)
  Waiter { job: entry.job, unmet: entry.unmet }
}

pub spec fn Parking.is_free(self, place: u32) -> Bool {
  every job in 0..@spots.size {
    if @spots[job] is some(spot) { spot.place != place }
  }
}

pub fn Parking.park(edit self, job: u32, spot: Spot) {
  proved require job < @spots.size and @spots[job] is none
  claim @spots == (old @spots).with_item_at(job, spot)

  link = u32(@entries.size + 1)
  @entries.push(Entry { job, unmet: spot.unmet, next: replace(edit @tops[spot.place], link) })
  @count += 1
  @spots = proof_only(@spots.with_item_at(job, spot))
  @heights = proof_only(@heights.with_item_at(job, Height { below: @stacks[spot.place].size }))
  @stacks = proof_only(@stacks.with_item_at(spot.place, @stacks[spot.place] + [link]))
}

// Moves the job at the top of `from` to another place. It keeps its entry.
pub inline fn Parking.move_top(edit self, from: u32, spot: Spot) {
  proved require @top_of(from) is not none and spot.place != from
  claim (old self).top_of(from) is some(waiter)
    and waiter.job < @spots.size == old @spots.size
    and @spots == (old @spots).with_item_at(waiter.job, spot)

  link = @tops[from]
  Entry { job, next, .. } = @entries[link - 1]
  @tops[from] = next
  @entries[link - 1] = Entry { job, unmet: spot.unmet, next: replace(edit @tops[spot.place], link) }
  @spots = proof_only(@spots.with_item_at(job, spot))
  @heights = proof_only(@heights.with_item_at(job, Height { below: @stacks[spot.place].size }))
  @stacks = proof_only(@stacks.with_item_at(from, @stacks[from][..@stacks[from].size - 1]))
  @stacks = proof_only(@stacks.with_item_at(spot.place, @stacks[spot.place] + [link]))
}

pub inline fn Parking.remove_top(edit self, from: u32) {
  proved require @top_of(from) is not none
  claim (old self).top_of(from) is some(waiter)
    and waiter.job < @spots.size == old @spots.size
    and @spots == (old @spots).with_item_at(waiter.job, none)

  Entry { job, next, .. } = @entries[@tops[from] - 1]
  @tops[from] = next
  @count -= 1
  @spots = proof_only(@spots.with_item_at(job, none))
  @stacks = proof_only(@stacks.with_item_at(from, @stacks[from][..@stacks[from].size - 1]))
}
