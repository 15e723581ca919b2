// How work is divided among the cores. No answer depends on it.
import parallel

// A part of about this many items is worth waking another core for, and fits in that core's cache.
const part_size = 16_384

const most_parts = 128

// Returns the bounds of some nearly equal parts of `0..size`, which stands for `weight` more items.
pub fn cuts(size: Size, weight: Size = 0) -> List<Int> {
  claim result.size >= 2 and result[0] == 0 and result[result.size - 1] == size
  claim every part in 0..result.size - 1 { 0 <= result[part] <= result[part + 1] <= size }

  count = ((size + weight) / part_size).clamp(1, most_parts)
  List.filled_by(count + 1, part => size * part / count)
}

// Returns the pieces end to end, with `adjust` applied to each item, given its piece's number.
pub inline fn joined<T: Plain>(
  take pieces: List<List<T>>,
  blank: T,
  adjust: pure fn(Int, T) -> T,
) -> List<T> {
  claim result.size == start_of(pieces, pieces.size)
  claim every piece in 0..pieces.size {
    start_of(pieces, piece) + pieces[piece].size <= result.size
      and every at in 0..pieces[piece].size {
        identical(result[start_of(pieces, piece) + at], adjust(piece, pieces[piece][at]))
      }
  }

  bounds = starts(pieces.map(piece => piece.size))
  prove every piece in 0..pieces.size + 1 { bounds[piece] == start_of(pieces, piece) }
  var all = List.filled(bounds[pieces.size], blank)
  parallel.parts(edit all, bounds, (piece, edit out) => {
    invariant every done in 0..piece { bounds[done + 1] <= bounds[piece] }
    invariant every done in 0..piece {
      0 <= bounds[done]
        and bounds[done] + pieces[done].size <= all.size
        and every at in 0..pieces[done].size {
          identical(all[bounds[done] + at], adjust(done, pieces[done][at]))
        }
    }

    for at, item in pieces[piece] { out[at] = adjust(piece, item) }
  })

  all
}

// Where a piece begins, once they're joined.
pub spec fn start_of<T: Exact>(pieces: [List<T>], piece: Int) -> Int {
  decreases max(piece, 0)
  claim result >= 0

  if 0 < piece <= pieces.size { start_of(pieces, piece - 1) + pieces[piece - 1].size } else { 0 }
}

// Returns where each of some parts begins, and then the total of their sizes.
pub fn starts(sizes: [Size]) -> List<Int> {
  claim result.size == sizes.size + 1 and result[0] == 0
  claim every part in 0..sizes.size { result[part + 1] == result[part] + sizes[part] }

  var bounds: List<Int> = [0]
  for at, size in sizes { bounds.push(bounds[at] + size) }
  bounds
}

// Replaces each size with the total of those before it.
pub inline fn sizes_to_starts(edit sizes: [u32]) {
  claim if sizes.size > 0 { sizes[0] == 0 }
  claim every at in 0..sizes.size - 1 { sizes[at + 1] == sizes[at] + (old sizes)[at] }
  claim never_falls(sizes)

  var total = u32(0)
  for at, edit size in sizes {
    invariant total == if at == 0 { 0 } else { sizes[at - 1] + (old sizes)[at - 1] }

    (size, total) = (total, total + size)
  }
}

pub spec fn never_falls(numbers: [u32]) -> Bool {
  every later in 0..numbers.size {
    every at in 0..later { numbers[at] <= numbers[later] }
  }
}
