// With a large `scale`, the keys are too far apart to count.
test "sorted is a stable sort" (chunks: List<List<u8>>, shift: u8, is_spread: Bool) {
  scale = if is_spread { 1 << 40 } else { 1 }
  ranges = Ranges(255 * scale, 8192 << (shift % 10))
  items = chunks.map(chunk => List.filled_by(chunk.size, at => (Int(chunk[at]) * scale, at)))
  dealt = items.map(part => Piles.of(part, ranges.count, item => ranges.pile_of(item.0)))
  expect sorted(dealt, ranges, (0, 0), item => item.0) == items.flatten().sorted_by(item => item.0)
}
