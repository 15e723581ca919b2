type Key = u32 where it < 4

test "rows read back as they were written" (lists: List<List<u32>>) {
  rows = Rows.of(lists)
  expect List.filled_by(rows.count(), row => copy rows.row(row)) == lists
}

test "by_key lists each key's positions in order" (keys: List<Key>) {
  rows = Rows.by_key(keys.map(key => u32(key)), 4)
  expect rows.count() == 4
  for key in 0..4 {
    expect rows.row(key) == List.filled_by(keys.size, at => u32(at)).filter(at => keys[at] == key)
  }
}

test "picked returns the rows in the order asked for, with their items renamed" {
  expect Rows.of([[1], [], [2, 0]]).picked([2, 1, 0], item => item + 5)
    == Rows.of([[7, 5], [], [6]])
}

test "without_repeats keeps each item's first copy" (lists: List<List<u8>>, is_sorted: Bool) {
  // A long row is handled in other ways than a short one.
  var long = (lists.flatten() + [1, 0]).repeat(40)
  if is_sorted { long.sort() }
  all = (lists + [long]).map(list => list.map(item => u32(item)))
  expect Rows.of(all).without_repeats() == Rows.of(all.map(list => Set.of(list).keys()))
}

test "inverted rows list the rows that hold each number" {
  expect Rows.of([[2], [], [1, 0], [2, 0]]).inverted() == Rows.of([[2, 3], [2], [0, 3], []])
  expect Rows.new().inverted() == Rows.new()
}
