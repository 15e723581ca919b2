test "the parts cover everything, in order" (size: u32) {
  bounds = cuts(size)
  expect bounds.first() == 0 and bounds.last() == Int(size) and bounds.is_sorted()
}
