// Builds a graph's rows from its edges, on several cores.
import parallel
import ./nodes { nobody }
import ./piles { Piles, Ranges }
import ./rows { Rows }

pub data Edge { user: u32, need: u32 }

// Returns each node's needs, once each and in rising order, and the need of each repeated edge. The
// edges have to be in order of their needs, and dealt by the `ranges` of their users.
pub fn to_rows(
  take dealt: List<Piles<Edge>>,
  ranges: Ranges,
  node_count: Size,
) -> (Rows, List<u32>) {
  var bounds = List<u32>.filled(node_count + 1, 0)
  firsts = List.filled_by(ranges.count + 1, pile => min(ranges.first_of(pile), node_count))
  repeats = parallel.map_parts(edit bounds[1..], firsts, (pile, edit sizes) => {
    count_needs(dealt, pile, firsts[pile], edit sizes)
  })

  var starts = piles.starts(dealt, ranges.count), dropped = 0
  for pile, needs in repeats {
    dropped += needs.size
    starts[pile + 1] -= dropped
  }

  parallel.parts(edit bounds[1..], firsts, (pile, edit sizes) => {
    var total = u32(starts[pile])
    for edit size in sizes {
      total += size
      size = total
    }
  })

  var items = List<u32>.filled(starts[ranges.count], 0)
  parallel.parts(edit items, starts, (pile, edit out) => {
    row_starts = bounds[firsts[pile]..firsts[pile + 1]]
    var cursors = row_starts.map(start => Cursor { at: u32(start - starts[pile]), newest: nobody })
    for part in dealt {
      for edge in part.pile(pile) {
        edit cursor = cursors[edge.user - firsts[pile]]
        cursor.at += u32(replace(edit cursor.newest, edge.need) != edge.need)
        out[cursor.at - 1] = edge.need
      }
    }
  })

  (Rows.of_parts(bounds, items), repeats.flatten())
}

// Where a row's next need goes, and the one before it.
data Cursor { at: u32, newest: u32 }

// Counts the needs of one pile's nodes, which begin at `first`, and returns the repeats.
fn count_needs(dealt: [Piles<Edge>], pile: Int, first: Int, edit sizes: [u32]) -> List<u32> {
  var newest = List.filled(sizes.size, nobody), repeats = List<u32>()
  for part in dealt {
    for edge in part.pile(pile) {
      row = edge.user - first
      is_repeat = replace(edit newest[row], edge.need) == edge.need
      if is_repeat { repeats.push(edge.need) } else { sizes[row] += 1 }
    }
  }

  repeats
}
