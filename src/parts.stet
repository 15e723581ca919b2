// How work is divided among the cores. No answer depends on it.

// A part of about this many items is worth waking another core for, and fits in that core's cache.
const part_size = 16_384

const most_parts = 128

// Returns the bounds of some nearly equal parts of `0..size`, which stands for `weight` more items.
pub fn cuts(size: Size, weight: Size = 0) -> List<Int> {
  count = ((size + weight) / part_size).clamp(1, most_parts)
  List.filled_by(count + 1, part => size * part / count)
}
