type Key = u32 where it < 4

test "rows read back as they were written" (lists: List<List<u32>>) {
  rows = Rows.of(lists)
  expect List.filled_by(rows.count(), row => copy rows.row(row)) == lists
}

test "by_key lists each key's positions in order" (keys: List<Key>) {
  rows = Rows.by_key(keys.map(key => u32(key)), 4)
  expect rows.count() == 4
  for key in 0..4 {
    expect rows.row(key) == List.filled_by(keys.size, at => u32(at)).filter(at => keys[at] == key)
  }
}

test "picked returns the rows in the order asked for, with their items renamed" {
  expect Rows.of([[1], [], [2, 0]]).picked([2, 1, 0], item => item + 5)
    == Rows.of([[7, 5], [], [6]])
}
