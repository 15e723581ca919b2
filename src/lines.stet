// Splits a graph file into words, a piece on each core.
part proofs/lines

import parallel
import ./dag { max_time }
import ./graph_file {
  end_of_line, end_of_marks, end_of_word, entries_from, is_gap, is_line_break, word, words_from,
}
import ./parts { start_of }
import ./rows { Rows }

// The steps as they're written. A name or a need is given by where it starts in the file.
pub data Lines { name_starts: List<u32>, costs: List<Int>, needs: Rows }

// Whether these are the file's entries, with none left out and no word lost.
pub spec fn Lines.are_those_of(self, file: [u8]) -> Bool {
  entries = entries_from(file, 0)
  @name_starts.size == @costs.size == @needs.count() == entries.size
    and every step in 0..entries.size {
      is_entry(file, entries[step], @name_starts[step], @costs[step], @needs.listed(step))
    }
}

pub spec fn is_entry(file: [u8], entry: [Int], name: u32, cost: Int, needs: [u32]) -> Bool {
  opaque

  entry.size == 2 + needs.size
    and entry[0] == name
    and word(file, entry[1]).parse_digits(10) == cost
    and every at in 0..needs.size { entry[2 + at] == needs[at] }
}

// The step whose name is `at` has no proper cost, or one that makes the total too large.
pub data BadCost { at: Int, is_too_costly: Bool }

const blank = ascii_set(" \t\x0c")

// CR LF is read as two of these, with an empty line between them. Only `line_at` has to tell.
const line_breaks = ascii_set("\n\r")

const piece_bytes = 256 * 1024

pub inline fn is_word_end(byte: u8) -> Bool { byte.is_space() or byte == '#' }

pub inline fn word_end(bytes: [u8], start: Int) -> Int {
  claim result == end_of_word(bytes, start)

  var at = start
  while at + 8 <= bytes.size {
    invariant start <= at and end_of_word(bytes, at) == end_of_word(bytes, start)

    // This finds the first byte that's no higher than `#`, as all those that end a word are.
    eight = bytes.load_le64(at)
    low = (eight -% 0x2424_2424_2424_2424) & ~eight & 0x8080_8080_8080_8080
    proof skips_no_gap(bytes, at, low)
    if low == 0 {
      at += 8
      continue
    }

    at += low.trailing_zeros() / 8
    if is_word_end(bytes[at]) { return at }
    at += 1
  }

  while at < bytes.size and not is_word_end(bytes[at]) { at += 1 }
  at
}

// Reading stops before a step with no proper cost, whose name is at `bad_cost`.
type Piece {
  name_starts: List<u32> = [],
  costs: List<Int> = [],
  need_starts: List<u32> = [],  // For each step, the position in `needs` of its first.
  needs: List<u32> = [],
  total_cost: i128 = 0,
  bad_cost: Int? = none,
}

pub fn read(bytes: [u8], piece_size: Size = piece_bytes) -> Lines {
  claim if succeeds { result.are_those_of(bytes) }

  cuts = cut_at_lines(bytes, piece_size)
  pieces = parallel.filled_by(cuts.size - 1, n => read_piece(bytes, cuts[n], cuts[n + 1]))
  check_costs(pieces)
  join(pieces, proof_only(bytes), proof_only(cuts))
}

fn cut_at_lines(bytes: [u8], piece_size: Size) -> List<Int> {
  claim result.size > 0 and result[0] == 0 and result[result.size - 1] == bytes.size
  claim every cut in result { is_between_lines(bytes, cut) }
  claim every n in 0..result.size - 1 { result[n] <= result[n + 1] }

  var cuts: List<Int> = [0], at = 0
  while at < bytes.size {
    at = min(line_end(bytes, min(at + piece_size, bytes.size)) + 1, bytes.size)
    cuts.push(at)
  }

  cuts
}

fn join(take pieces: List<Piece>, file: ProofOnly<List<u8>>, cuts: ProofOnly<List<Int>>) -> Lines {
  proved require are_pieces_of(pieces, file, cuts)
  claim result.are_those_of(file)

  var name_starts = List<List<u32>>()
  var costs = List<List<Int>>()
  var bounds = List<List<u32>>()
  var needs = List<List<u32>>()
  for n, piece in take pieces {
    invariant are_columns_of((old pieces)[..n], name_starts, costs, bounds, needs)
      and bounds.size == n

    name_starts.push(take piece.name_starts)
    costs.push(take piece.costs)
    bounds.push(take piece.need_starts)
    needs.push(take piece.needs)
  }

  spec columns = (name_starts, costs, bounds, needs)
  lines = Lines {
    name_starts: parts.joined(name_starts, 0, (_, start) => start),
    costs: parts.joined(costs, 0, (_, cost) => cost),
    needs: join_rows(bounds, needs),
  }

  proof joins_entries(
    old pieces,
    file,
    cuts,
    columns.0,
    columns.1,
    columns.2,
    columns.3,
    lines,
    (old pieces).size,
  )
  lines
}

// Each piece has its rows' `items`, and where each row `starts` among those.
fn join_rows(take starts: List<List<u32>>, take items: List<List<u32>>) -> Rows {
  proved require starts.size == items.size
  proved require every n in 0..starts.size { are_row_starts(starts[n], items[n].size) }
  claim has_rows(result, old starts, old items)

  firsts = parts.starts(items.map(piece => piece.size))
  prove every n in 0..items.size + 1 { firsts[n] == start_of(items, n) }
  starts.push([0])
  bounds = parts.joined(starts, 0, (piece, start) => u32(firsts[piece] + start))
  joined = Rows.of_parts(bounds, parts.joined(items, 0, (_, item) => item))
  proof joins_rows(joined, old starts, old items)
  joined
}

fn line_end(bytes: [u8], at: Int) -> Int {
  claim result == end_of_line(bytes, at)

  at + (bytes[at..].find_in(line_breaks) else bytes.size - at)
}

// The number of the line that has the word at `at`.
pub fn line_at(bytes: [u8], at: Int) -> Int {
  var line = 1
  for n, byte in bytes[..at] {
    if byte == '\n' or (byte == '\r' and bytes[n + 1] != '\n') { line += 1 }
  }

  line
}

// Files that each begin with a byte-order mark may have been joined, so any line may have some.
inline fn skip_marks(bytes: [u8], line_start: Int) -> Int {
  claim line_start <= result and result == end_of_marks(bytes, line_start)
  claim end_of_line(bytes, result) == end_of_line(bytes, line_start)

  var at = line_start
  while bytes[at..].starts_with("\u{feff}") { at += 3 }

  at
}

// Returns where the line's next word starts, or else where its words end.
inline fn skip_blanks(bytes: [u8], start: Int) -> Int {
  claim start <= result and (result >= bytes.size or not blank.has(bytes[result]))
  claim words_from(bytes, result) == words_from(bytes, start)
  claim end_of_line(bytes, result) == end_of_line(bytes, start)

  var at = start
  while at < bytes.size and blank.has(bytes[at]) { at += 1 }

  at
}

inline fn has_word_at(bytes: [u8], at: Int) -> Bool {
  at < bytes.size and not line_breaks.has(bytes[at]) and bytes[at] != '#'
}

simd fn read_piece(bytes: [u8], start: Int, end: Int) -> Piece {
  claim if result.bad_cost is none and 0 <= start <= end and is_between_lines(bytes, end) {
    result.is_read_from(bytes, start, end)
  }

  spec entries = entries_from(bytes, start)
  var piece = Piece {}, at = start
  while at < min(end, bytes.size) {
    invariant piece.name_starts.size <= entries.size
      and entries[piece.name_starts.size..] == entries_from(bytes, at)
    invariant if start <= end and is_between_lines(bytes, end) { at <= end or end == bytes.size }

    at = skip_blanks(bytes, skip_marks(bytes, at))
    if has_word_at(bytes, at) {
      at = piece.add_entry(bytes, at, proof_only(start)) else return Piece { ..piece, bad_cost: at }
    }

    if at < bytes.size and bytes[at] == '#' { at = line_end(bytes, at) }
    at += 1
  }

  piece
}

// Adds the step whose name is at `name`, and returns where its words end, or none for a bad cost.
// The piece began at `start`.
inline fn Piece.add_entry(edit self, bytes: [u8], name: Int, start: ProofOnly<Int>) -> Int? {
  proved require 0 <= name < bytes.size and not is_gap(bytes[name])
  proved require @begins(bytes, entries_from(bytes, start))
  proved require @name_starts.size < entries_from(bytes, start).size
  proved require entries_from(bytes, start)[@name_starts.size] == words_from(bytes, name)
  claim if result is some(end) {
    end >= 0
      and not has_word_at(bytes, end)
      and end_of_line(bytes, end) == end_of_line(bytes, name)
      and @name_starts.size == old @name_starts.size + 1
      and @begins(bytes, entries_from(bytes, start))
  }

  digits = skip_blanks(bytes, word_end(bytes, name))
  digits_end = word_end(bytes, digits)
  cost = try bytes[digits..digits_end].parse_digits(10)
  @name_starts.push(u32(name))
  @costs.push(cost)
  @total_cost += cost
  @need_starts.push(u32(@needs.size))
  end = add_words(bytes, digits_end, edit @needs)
  end
}

// Adds where each of the line's other words starts, and returns where they end.
inline fn add_words(bytes: [u8], start: Int, edit words: List<u32>) -> Int {
  proved require start >= 0
  claim result >= 0 and not has_word_at(bytes, result)
  claim end_of_line(bytes, result) == end_of_line(bytes, start)
  claim has_grown_by(old words, words, words_from(bytes, start))

  spec all = words_from(bytes, start)
  var at = skip_blanks(bytes, start)
  while has_word_at(bytes, at) {
    invariant at >= 0 and (at >= bytes.size or not blank.has(bytes[at]))
    invariant all[words.size - old words.size..] == words_from(bytes, at)
    invariant has_grown_by(old words, words, all[..words.size - old words.size])

    proof passes_word(bytes, at)
    words.push(u32(at))
    at = skip_blanks(bytes, word_end(bytes, at))
  }

  at
}

// Fails with the first mistake in the costs.
fn check_costs(pieces: [Piece]) {
  claim if succeeds {
    every piece in pieces { piece.bad_cost is none }
  }

  var total = i128(0)
  for piece in pieces {
    if total + piece.total_cost > max_time {
      for step, cost in piece.costs {
        total += cost
        if total > max_time {
          fail BadCost { at: piece.name_starts[step], is_too_costly: true }
        }
      }
    }

    if piece.bad_cost is some(at) { fail BadCost { at, is_too_costly: false } }
    total += piece.total_cost
  }
}
