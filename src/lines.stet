// Splits a graph file into words, a piece on each core.
import parallel
import ./dag { max_time }
import ./parts
import ./rows { Rows }

// The steps as they're written. A name or a need is given by where it starts in the file.
pub data Lines { name_starts: List<u32>, costs: List<Int>, needs: Rows }

// The step whose name is `at` has no proper cost, or one that makes the total too large.
pub data BadCost { at: Int, is_too_costly: Bool }

const blank = ascii_set(" \t\r\x0c")

const piece_bytes = 256 * 1024

pub inline fn is_word_end(byte: u8) -> Bool { byte.is_space() or byte == '#' }

pub inline fn word_end(bytes: [u8], start: Int) -> Int {
  var at = start
  while at + 8 <= bytes.size {
    // This finds the first byte that's no higher than `#`, as all those that end a word are.
    eight = bytes.load_le64(at)
    low = (eight -% 0x2424_2424_2424_2424) & ~eight & 0x8080_8080_8080_8080
    if low == 0 {
      at += 8
      continue
    }

    at += low.trailing_zeros() / 8
    if is_word_end(bytes[at]) { return at }
    at += 1
  }

  while at < bytes.size and not is_word_end(bytes[at]) { at += 1 }
  at
}

// Reading stops before a step with no proper cost, whose name is at `bad_cost`.
type Piece {
  name_starts: List<u32> = [],
  costs: List<Int> = [],
  need_starts: List<u32> = [],  // For each step, the position in `needs` of its first.
  needs: List<u32> = [],
  total_cost: i128 = 0,
  bad_cost: Int? = none,
}

pub fn read(bytes: [u8], piece_size: Size = piece_bytes) -> Lines {
  var cuts: List<Int> = [0], at = 0
  while at < bytes.size {
    at = min(line_end(bytes, min(at + piece_size, bytes.size)) + 1, bytes.size)
    cuts.push(at)
  }

  var pieces = parallel.filled_by(cuts.size - 1, n => read_piece(bytes[..cuts[n + 1]], cuts[n]))
  check_costs(pieces)

  firsts = parts.starts(pieces.map(piece => piece.needs.size))
  var name_starts = List<List<u32>>()
  var costs = List<List<Int>>()
  var bounds = List<List<u32>>()
  var needs = List<List<u32>>()
  for piece in take pieces {
    name_starts.push(take piece.name_starts)
    costs.push(take piece.costs)
    bounds.push(take piece.need_starts)
    needs.push(take piece.needs)
  }

  bounds.push([0])
  Lines {
    name_starts: parts.joined(name_starts, 0, (_, start) => start),
    costs: parts.joined(costs, 0, (_, cost) => cost),
    needs: Rows.of_parts(
      parts.joined(bounds, 0, (piece, bound) => u32(firsts[piece] + bound)),
      parts.joined(needs, 0, (_, start) => start),
    ),
  }
}

fn line_end(bytes: [u8], at: Int) -> Int { at + bytes[at..].find_or_end('\n') }

// Returns where the line's next word starts, or else where its words end.
inline fn skip_blanks(bytes: [u8], start: Int) -> Int {
  var at = start
  while at < bytes.size and blank.has(bytes[at]) { at += 1 }
  at
}

inline fn has_word_at(bytes: [u8], at: Int) -> Bool {
  at < bytes.size and bytes[at] != '\n' and bytes[at] != '#'
}

simd fn read_piece(bytes: [u8], start: Int) -> Piece {
  var piece = Piece {}, at = start
  while at < bytes.size {
    at = skip_blanks(bytes, at)
    if has_word_at(bytes, at) {
      digits = skip_blanks(bytes, word_end(bytes, at))
      end = word_end(bytes, digits)
      cost = bytes[digits..end].parse_digits(10) else return Piece { ..piece, bad_cost: at }
      piece.name_starts.push(u32(at))
      piece.costs.push(cost)
      piece.total_cost += cost
      piece.need_starts.push(u32(piece.needs.size))

      at = skip_blanks(bytes, end)
      while has_word_at(bytes, at) {
        piece.needs.push(u32(at))
        at = skip_blanks(bytes, word_end(bytes, at))
      }
    }

    if at < bytes.size and bytes[at] == '#' { at = line_end(bytes, at) }
    at += 1
  }

  piece
}

// Fails with the first mistake in the costs.
fn check_costs(pieces: [Piece]) {
  var total = i128(0)
  for piece in pieces {
    if total + piece.total_cost > max_time {
      for step, cost in piece.costs {
        total += cost
        if total > max_time {
          fail BadCost { at: piece.name_starts[step], is_too_costly: true }
        }
      }
    }

    if piece.bad_cost is some(at) { fail BadCost { at, is_too_costly: false } }
    total += piece.total_cost
  }
}
