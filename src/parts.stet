// How work is divided among the cores. No answer depends on it.

const most_parts = 16

// Less than this isn't worth waking another core for.
const least_part = 8192

// Returns the bounds of some nearly equal parts of `0..size`.
pub fn cuts(size: Size) -> List<Int> {
  count = (size / least_part).clamp(1, most_parts)
  List.filled_by(count + 1, part => size * part / count)
}
