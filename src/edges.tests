type Number = u32 where it < 8

test "each node gets its needs once, in order" (pairs: List<(Number, Number)>, shift: u8) {
  all = pairs.sorted_by(pair => pair.1).map(((user, need)) => Edge { user, need })
  ranges = Ranges(8, 8192 << (shift % 4))
  dealt = all.chunks(3).map(part => Piles.of(part, ranges.count, edge => ranges.pile_of(edge.user)))
  (rows, repeats) = to_rows(dealt, ranges, 8)
  for user in 0..8 {
    needs = all.filter(edge => edge.user == user).map(edge => edge.need)
    expect rows.row(user) == Set.of(needs).keys()
  }

  expect (rows.items + repeats).sorted() == all.map(edge => edge.need)
}
