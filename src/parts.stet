// How work is divided among the cores. No answer depends on it.
import parallel

// A part of about this many items is worth waking another core for, and fits in that core's cache.
const part_size = 16_384

const most_parts = 128

// Returns the bounds of some nearly equal parts of `0..size`, which stands for `weight` more items.
pub fn cuts(size: Size, weight: Size = 0) -> List<Int> {
  claim result.size >= 2 and result[0] == 0 and result[result.size - 1] == size
  claim every part in 0..result.size - 1 { 0 <= result[part] <= result[part + 1] <= size }

  count = ((size + weight) / part_size).clamp(1, most_parts)
  List.filled_by(count + 1, part => size * part / count)
}

// Returns the pieces end to end, with `adjust` applied to each item, given its piece's number.
pub inline fn joined<T: Plain>(
  take pieces: List<List<T>>,
  blank: T,
  adjust: pure fn(Int, T) -> T,
) -> List<T> {
  bounds = starts(pieces.map(piece => piece.size))
  var all = List.filled(bounds[pieces.size], blank)
  parallel.parts(edit all, bounds, (piece, edit out) => {
    for at, item in pieces[piece] { out[at] = adjust(piece, item) }
  })

  all
}

// Returns where each of some parts begins, and then the total of their sizes.
pub fn starts(sizes: [Size]) -> List<Int> {
  var bounds: List<Int> = [0]
  for at, size in sizes { bounds.push(bounds[at] + size) }
  bounds
}
