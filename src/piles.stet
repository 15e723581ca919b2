// Sorting on several cores. A core can only write to its own part of a list, so each part of the
// input is first dealt into numbered piles. One core then takes pile `n` of every part.
import parallel

// One part's items, by pile. Each pile keeps the order that they came in.
pub type Piles<T: Plain> { bounds: List<Int>, items: List<T> }

pub inline fn Piles.of<T: Plain>(items: [T], count: Size, pile_of: fn(T) -> Int) -> Piles<T> {
  var bounds = List.filled(count + 2, 0)
  for item in items { bounds[pile_of(item) + 2] += 1 }
  for pile in 2..bounds.size { bounds[pile] += bounds[pile - 1] }

  var dealt = copy items
  for item in items {
    edit next = bounds[pile_of(item) + 1]
    dealt[next] = item
    next += 1
  }

  Piles { bounds, items: dealt }
}

pub inline fn Piles.pile<T: Plain>(self, number: Int) -> [T] {
  @items[@bounds[number]..@bounds[number + 1]]
}

// Returns where each pile would begin if they were joined in order, and then the total.
pub fn starts<T: Plain>(dealt: [Piles<T>], count: Size) -> List<Int> {
  List.filled_by(count + 1, pile => dealt.sum(part => part.bounds[pile]))
}

// Keys from 0 to `top` go in `count` piles, by their bits above `shift`.
pub data Ranges { shift: Shift, count: Size }

type Shift = Int where 0 <= it < 63

// Aims for piles that fit in a core's cache.
pub fn Ranges.new(top: Int, item_count: Int) -> Ranges {
  pile_bits = min(u64(item_count / 8192).bit_width(), 8)
  shift = max(Int(u64(top).bit_width()) - pile_bits, 0)
  Ranges { shift, count: (top >> shift) + 1 }
}

pub inline fn Ranges.pile_of(self, key: Int) -> Int { key >> @shift }

pub fn Ranges.first_of(self, pile: Int) -> Int { pile << @shift }

// Returns all the items, stably sorted by a key whose `ranges` they were dealt by.
pub inline fn sorted<T: Plain>(
  dealt: [Piles<T>],
  ranges: Ranges,
  blank: T,
  key: pure fn(T) -> Int,
) -> List<T> {
  bounds = starts(dealt, ranges.count)
  var all = List.filled(bounds[ranges.count], blank)
  parallel.parts(edit all, bounds, (pile, edit out) => {
    width = 1 << ranges.shift
    if width / 8 > out.size {
      var at = 0
      for part in dealt {
        items = part.pile(pile)
        out[at..at + items.size].copy_from(items)
        at += items.size
      }

      out.sort_by_int(key)
    } else {
      first = ranges.first_of(pile)
      var nexts = List<u32>.filled(width, 0), total = u32(0)
      for part in dealt {
        for item in part.pile(pile) { nexts[key(item) - first] += 1 }
      }

      for edit next in nexts { (next, total) = (total, total + next) }
      for part in dealt {
        for item in part.pile(pile) {
          edit next = nexts[key(item) - first]
          out[next] = item
          next += 1
        }
      }
    }
  })

  all
}
