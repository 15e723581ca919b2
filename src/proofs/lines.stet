// Why the pieces of a file, read apart and then joined, are the file's entries.
part of lines

// The bytes below the lowest one that `low` marks are all in the word.
proof fn skips_no_gap(bytes: [u8], at: Int, low: u64) {
  require 0 <= at, at + 8 <= bytes.size
  require low
    == (bytes.load_le64(at) -% 0x2424_2424_2424_2424) & ~bytes.load_le64(at) & 0x8080_8080_8080_8080
  claim end_of_word(bytes, at + low.trailing_zeros() / 8) == end_of_word(bytes, at)

  prove every k in 0..8 {
    if k < low.trailing_zeros() / 8 { bytes[at + k] > '#' }
  }
}

proof fn passes_word(bytes: [u8], at: Int) {
  require 0 <= at < bytes.size, not is_gap(bytes[at])
  claim words_from(bytes, at) == [at] + words_from(bytes, end_of_word(bytes, at))
  claim end_of_line(bytes, end_of_word(bytes, at)) == end_of_line(bytes, at)
}

spec fn is_between_lines(file: [u8], at: Int) -> Bool {
  0 <= at <= file.size and (at == 0 or at == file.size or is_line_break(file[at - 1]))
}

spec fn has_grown_by(before: [u32], after: [u32], added: [Int]) -> Bool {
  after.size == before.size + added.size
    and after[..before.size] == before
    and every at in 0..added.size { after[before.size + at] == added[at] }
}

// Whether the rows that begin at `starts` cover `size` items.
spec fn are_row_starts(starts: [u32], size: Int) -> Bool {
  bound(starts, size, 0) == 0
    and every row in 0..starts.size { starts[row] <= bound(starts, size, row + 1) <= size }
}

spec fn bound(starts: [u32], size: Int, row: Int) -> Int {
  if 0 <= row < starts.size { starts[row] } else { size }
}

spec fn row_of(starts: [u32], items: [u32], row: Int) -> [u32] {
  (start, end) = (bound(starts, items.size, row), bound(starts, items.size, row + 1))
  if start <= end <= items.size { items[start..end] } else { [] }
}

// Whether the piece's steps are the first of these entries.
spec fn Piece.begins(self, file: [u8], entries: [List<Int>]) -> Bool {
  @name_starts.size == @costs.size == @need_starts.size
    and @name_starts.size <= entries.size
    and are_row_starts(@need_starts, @needs.size)
    and every step in 0..@name_starts.size {
      is_entry(
        file,
        entries[step],
        @name_starts[step],
        @costs[step],
        row_of(@need_starts, @needs, step),
      )
    }
}

spec fn Piece.is_read_from(self, file: [u8], start: Int, end: Int) -> Bool {
  opaque

  @begins(file, entries_from(file, start))
    and entries_from(file, start)[@name_starts.size..] == entries_from(file, end)
}

spec fn are_pieces_of(pieces: [Piece], file: [u8], cuts: [Int]) -> Bool {
  cuts.size == pieces.size + 1
    and cuts[0] == 0
    and cuts[pieces.size] == file.size
    and every n in 0..pieces.size { pieces[n].is_read_from(file, cuts[n], cuts[n + 1]) }
}

spec fn are_columns_of(
  pieces: [Piece],
  names: [List<u32>],
  costs: [List<Int>],
  bounds: [List<u32>],
  needs: [List<u32>],
) -> Bool {
  names.size == costs.size == bounds.size == needs.size == pieces.size
    and every n in 0..pieces.size {
      names[n] == pieces[n].name_starts
        and costs[n] == pieces[n].costs
        and bounds[n] == pieces[n].need_starts
        and needs[n] == pieces[n].needs
    }
}

spec fn has_pieces<T: Exact>(all: [T], pieces: [List<T>]) -> Bool {
  all.size == start_of(pieces, pieces.size) and every n in 0..pieces.size {
    start_of(pieces, n) + pieces[n].size <= all.size
      and every at in 0..pieces[n].size { identical(all[start_of(pieces, n) + at], pieces[n][at]) }
  }
}

spec fn are_joined_bounds(bounds: [u32], starts: [List<u32>], items: [List<u32>]) -> Bool {
  bounds.size == start_of(starts, starts.size) + 1
    and bounds[start_of(starts, starts.size)] == start_of(items, starts.size)
    and every n in 0..starts.size {
      start_of(starts, n) + starts[n].size <= bounds.size and every row in 0..starts[n].size {
        bounds[start_of(starts, n) + row] == start_of(items, n) + starts[n][row]
      }
    }
}

spec fn has_rows(joined: Rows, starts: [List<u32>], items: [List<u32>]) -> Bool {
  starts.size == items.size
    and joined.count() == start_of(starts, starts.size)
    and every n in 0..starts.size {
      every row in 0..starts[n].size {
        joined.listed(start_of(starts, n) + row) == row_of(starts[n], items[n], row)
      }
    }
}

// A piece's last row ends where the next piece begins, even if that one has no rows.
proof fn first_bound(bounds: [u32], starts: [List<u32>], items: [List<u32>], n: Int) {
  require 0 <= n <= starts.size == items.size, are_joined_bounds(bounds, starts, items)
  require every piece in 0..starts.size { are_row_starts(starts[piece], items[piece].size) }
  decreases starts.size - n
  claim start_of(starts, n) < bounds.size and bounds[start_of(starts, n)] == start_of(items, n)

  if n < starts.size {
    if starts[n].size == 0 { first_bound(bounds, starts, items, n + 1) }
  }
}

proof fn joins_rows(joined: Rows, starts: [List<u32>], items: [List<u32>]) {
  require starts.size == items.size
  require are_joined_bounds(joined.bounds, starts, items), has_pieces(joined.items, items)
  require every n in 0..starts.size { are_row_starts(starts[n], items[n].size) }
  claim has_rows(joined, starts, items)

  prove every n in 0..starts.size {
    every row in 0..starts[n].size {
      joined.listed(start_of(starts, n) + row) == row_of(starts[n], items[n], row)
    }
  } by {
    first_bound(joined.bounds, starts, items, n + 1)
  }
}

// The first `count` pieces make up the entries before `cuts[count]`.
proof fn joins_entries(
  pieces: [Piece],
  file: [u8],
  cuts: [Int],
  names: [List<u32>],
  costs: [List<Int>],
  bounds: [List<u32>],
  needs: [List<u32>],
  lines: Lines,
  count: Int,
) {
  require are_pieces_of(pieces, file, cuts), are_columns_of(pieces, names, costs, bounds, needs)
  require has_pieces(lines.name_starts, names), has_pieces(lines.costs, costs)
  require has_rows(lines.needs, bounds, needs), 0 <= count <= pieces.size
  decreases count

  spec entries = entries_from(file, 0)
  spec done = start_of(names, count)
  claim done == start_of(costs, count) == start_of(bounds, count)
  claim done <= entries.size and done <= lines.name_starts.size and done <= lines.costs.size
  claim entries[done..] == entries_from(file, cuts[count])
  claim every step in 0..done {
    is_entry(
      file,
      entries[step],
      lines.name_starts[step],
      lines.costs[step],
      lines.needs.listed(step),
    )
  }

  if count == 0 { return }
  n = count - 1
  joins_entries(pieces, file, cuts, names, costs, bounds, needs, lines, n)
  prove pieces[n].is_read_from(file, cuts[n], cuts[n + 1])
}
