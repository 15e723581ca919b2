// Many short lists of numbers, stored end to end so that a million of them take two allocations.
import parallel
import ./parts

pub type Rows { pub readonly bounds: List<u32>, pub readonly items: List<u32> }

pub fn Rows.new() -> Rows { Rows { bounds: [0], items: [] } }

pub fn Rows.of(lists: [List<u32>]) -> Rows {
  var rows = Rows.new()
  for list in lists {
    rows.items.extend(list)
    rows.end_row()
  }

  rows
}

// `bounds` has where each row begins, followed by the end.
pub fn Rows.of_parts(take bounds: List<u32>, take items: List<u32>) -> Rows {
  Rows { bounds, items }
}

// Returns where each row begins, followed by the end, and the items.
pub fn Rows.into_parts(take self) -> (List<u32>, List<u32>) { (take @bounds, take @items) }

pub fn Rows.count(self) -> Int { @bounds.size - 1 }

// The position in `items` where a row begins. The row after the last begins at the end.
pub fn Rows.start(self, row: Int) -> Int { @bounds[row] }

pub fn Rows.row(self, row: Int) -> [u32] {
  claim result == @listed(row)

  @items[@bounds[row]..@bounds[row + 1]]
}

pub fn Rows.prefetch(self, row: Int) { @bounds.prefetch(row) }

// A row as claims see it, which is empty if there's no such row.
pub spec fn Rows.listed(self, row: Int) -> [u32] {
  start = @bounds.get(row) else return []
  end = @bounds.get(row + 1) else return []
  if start <= end <= @items.size { @items[start..end] } else { [] }
}

// Adds an item to the row that the next `end_row` finishes.
pub fn Rows.add(edit self, item: u32) { @items.push(item) }

pub fn Rows.end_row(edit self) { @bounds.push(u32(@items.size)) }

pub fn Rows.rename_items(edit self, names: [u32]) { rename(edit @items, names) }

pub fn Rows.sort_each(edit self) {
  claim @bounds == old @bounds and @items.size == old @items.size
  claim every row in 0..@count() { is_permutation(@listed(row), (old self).listed(row)) }

  for row in 0..@count() {
    invariant @bounds == old @bounds and @items.size == old @items.size
    invariant every at in (@bounds.get(row) else 0)..@items.size {
      @items[at] == (old self).items[at]
    }

    invariant every done in 0..row {
      @bounds[done + 1] <= @bounds[row] and is_permutation(@listed(done), (old self).listed(done))
    }

    @items[@bounds[row]..@bounds[row + 1]].sort()
  }
}

// Replaces each number `n` with `names[n]`.
pub fn rename(edit numbers: [u32], names: [u32]) {
  numbers.parallel_each((_, edit number) => { number = names[number] })
}

// Keeps only the first of an item's copies in each row.
pub fn Rows.without_repeats(take self) -> Rows {
  claim every row in 0..(old self).count() {
    has_same_items(result.listed(row), (old self).listed(row))
  }

  firsts = parts.cuts(@count(), weight: @items.size)
  found = parallel.filled_by(firsts.size - 1, part => @repeats_in(firsts[part], firsts[part + 1]))
  if found.all(repeats => repeats.is_empty()) { return self }

  var kept = Rows.new()
  kept.bounds.reserve(@bounds.size)
  kept.items.reserve(@items.size - found.sum(repeats => repeats.size))
  for part, repeats in found {
    invariant kept.begins(self, firsts[part])

    var next = 0
    for row in firsts[part]..firsts[part + 1] {
      invariant kept.begins(self, row)

      @add_unrepeated(row, repeats, edit next, edit kept.items)
      kept.end_row()
    }
  }

  kept
}

pub spec fn has_same_items(a: [u32], b: [u32]) -> Bool {
  opaque

  (every item in a { b.has(item) }) and every item in b { a.has(item) }
}

// Whether these rows have the items of the first `count` of `all`.
spec fn Rows.begins(self, all: Rows, count: Int) -> Bool {
  0 <= count
    and @bounds.size == count + 1
    and @bounds[count] == @items.size
    and (every bound in @bounds { bound <= @items.size })
    and every row in 0..count { has_same_items(@listed(row), all.listed(row)) }
}

// Item `at` of a row has come before in that row.
data Repeat { row: u32, at: u32 }

spec fn Rows.are_repeats(self, repeats: [Repeat]) -> Bool {
  every repeat in repeats { has_come_before(@listed(repeat.row), repeat.at) }
}

spec fn has_come_before(items: [u32], at: Int) -> Bool {
  0 <= at < items.size and items[..at].has(items[at])
}

// Adds a row's items to `out`, but for the `repeats`, which have been used up to `next`.
inline fn Rows.add_unrepeated(
  self,
  row: Int,
  repeats: [Repeat],
  edit next: Int,
  edit out: List<u32>,
) {
  proved require @are_repeats(repeats)
  claim (old out).is_prefix_of(out) and has_same_items(out[old out.size..], @listed(row))

  items = @row(row)
  if next == repeats.size or repeats[next].row != row { return out.extend(items) }
  for at, item in items {
    if repeats.get(next) == Repeat { row: u32(row), at: u32(at) } {
      next += 1
    } else {
      out.push(item)
    }
  }
}

// Returns the repeats in the rows from `first` up to `end`, in order.
fn Rows.repeats_in(self, first: Int, end: Int) -> List<Repeat> {
  claim @are_repeats(result)

  var found = List<Repeat>()
  for row in first..end {
    items = @row(row)
    if items.size <= 64 {
      for at in 1..items.size {
        if items[..at].has(items[at]) { found.push(Repeat { row: u32(row), at: u32(at) }) }
      }
    } else {
      is_sorted = items.is_sorted()
      var seen = Set<u32>()
      for at, item in items {
        invariant every other: u32 {
          if seen.has(other) { items[..at].has(other) }
        }

        is_repeat = if is_sorted { at > 0 and items[at - 1] == item } else { not seen.add(item) }
        if is_repeat { found.push(Repeat { row: u32(row), at: u32(at) }) }
      }
    }
  }

  found
}

// Returns the rows that `order` lists, with `renamed` applied to each item.
pub inline fn Rows.picked(self, order: [u32], renamed: pure fn(u32) -> u32) -> Rows {
  claim result.count() == order.size
  claim every row in 0..order.size { is_renamed(result.listed(row), @listed(order[row]), renamed) }

  var bounds = List<u32>.filled(order.size + 1, 0)
  parallel.each_index(order.size, at => { bounds[at] = u32(@row(order[at]).size) })
  parts.sizes_to_starts(edit bounds)
  prove every row in 0..order.size { bounds[row + 1] == bounds[row] + @listed(order[row]).size }

  var items = List<u32>.filled(bounds[order.size], 0)
  firsts = parts.cuts(order.size)
  parallel.parts(edit items, firsts.map(first => Int(bounds[first])), (part, edit out) => {
    invariant every row in 0..firsts[part] {
      is_renamed(items[bounds[row]..bounds[row + 1]], @listed(order[row]), renamed)
    }

    spec base = bounds[firsts[part]]
    var at = 0
    for row in firsts[part]..firsts[part + 1] {
      invariant at == bounds[row] - base
      invariant every done in firsts[part]..row {
        is_renamed(out[bounds[done] - base..bounds[done + 1] - base], @listed(order[done]), renamed)
      }

      from = @row(order[row])
      edit to = out[at..at + from.size]
      for n, item in from { to[n] = renamed(item) }
      prove is_renamed(to, from, renamed)
      at += from.size
    }
  })

  Rows { bounds, items }
}

pub spec fn is_renamed(after: [u32], before: [u32], renamed: fn(u32) -> u32) -> Bool {
  after.size == before.size and every at in 0..after.size { after[at] == renamed(before[at]) }
}

// Returns where each number is in `order`, which lists them all once.
pub fn positions_in(order: [u32]) -> List<u32> {
  claim result.size == order.size
  claim every number in order { number < order.size and order.get(result[number]) == number }

  var positions = List<u32>.filled(order.size, 0)
  for at, number in order { positions[number] = u32(at) }
  positions
}

// Returns rows in which row `k` lists the positions in `keys` that hold `k`, in rising order.
pub fn Rows.by_key(keys: [u32], row_count: Size) -> Rows {
  var bounds = row_ends(keys, row_count), items = List<u32>.filled(keys.size, 0)
  for at, key in reverse keys {
    bounds[key] -= 1
    items[bounds[key]] = u32(at)
  }

  Rows { bounds, items }
}

// Returns rows in which row `n` lists the rows that hold `n`, in rising order. Every item has to be
// the number of a row.
pub fn Rows.inverted(self) -> Rows {
  var bounds = row_ends(@items, @count()), items = List<u32>.filled(@items.size, 0)
  for row in reverse 0..@count() {
    for item in @row(row) {
      bounds[item] -= 1
      items[bounds[item]] = u32(row)
    }
  }

  Rows { bounds, items }
}

// The first half of a counting sort. Filling each row from its end turns these into its bounds.
fn row_ends(keys: [u32], row_count: Size) -> List<u32> {
  var ends = List<u32>.filled(row_count + 1, 0)
  for key in keys { ends[key] += 1 }
  for row in 0..row_count { ends[row + 1] += ends[row] }
  ends
}
