// The bundles file, which has a line such as "7 cost 450 after 2 5 steps mesh skin" for each.
import parallel
import ./names { Names }
import ./parts
import ./plan { Plan }

// Each batch of this many pieces is put together on all cores, and then written.
const batch_size = 16

// The lines of the bundles from `first` up to `end`.
pub spec fn lines_of(plan: Plan, names: Names, first: Int, end: Int) -> [u8] {
  decreases max(end - first, 0)

  if end <= first {
    []
  } else {
    lines_of(plan, names, first, end - 1) + line_of(plan, names, end - 1)
  }
}

spec fn line_of(plan: Plan, names: Names, bundle: Int) -> [u8] {
  opaque

  signed_decimal(bundle)
    + " cost ".bytes
    + signed_decimal(plan.bundles.costs.get(bundle) else 0)
    + " after".bytes
    + spaced(plan.bundles.needs.listed(bundle))
    + " steps".bytes
    + plan.members.listed(bundle).flat_map(step => names.spaced(step))
    + ['\n']
}

spec fn spaced(numbers: [u32]) -> [u8] { numbers.flat_map(n => [' '] + signed_decimal(n)) }

// Returns all that it has passed to `add`, for the sake of claims.
pub fn write<E>(plan: Plan, names: Names, add: fn([u8]) fails E) -> ProofOnly<List<u8>> {
  // The file has every bundle's line, in order, and nothing else.
  claim if succeeds { result == lines_of(plan, names, 0, plan.bundles.size()) }

  weight = plan.steps.size() + plan.bundles.needs.items.size
  firsts = parts.cuts(plan.bundles.size(), weight)
  var sent: ProofOnly<List<u8>> = proof_only([]), done = 0
  while done < firsts.size - 1 {
    invariant 0 <= done < firsts.size and sent == lines_of(plan, names, 0, firsts[done])

    pieces = parallel.filled_by(
      min(batch_size, firsts.size - 1 - done),
      n => piece_of(plan, names, firsts[done + n], firsts[done + n + 1]),
    )

    for n, piece in pieces {
      invariant sent == lines_of(plan, names, 0, firsts[done + n])

      proof lines_join(plan, names, firsts[done + n], firsts[done + n + 1])
      send(piece, edit sent, add)
    }

    done += pieces.size
  }

  sent
}

// A claim can't see the calls of `add`, so they all have to go through here.
fn send<E>(piece: [u8], edit sent: ProofOnly<List<u8>>, add: fn([u8]) fails E) {
  add(piece)
  sent = proof_only(sent + piece)
}

proof fn lines_join(plan: Plan, names: Names, middle: Int, end: Int) {
  require 0 <= middle <= end
  decreases end
  claim lines_of(plan, names, 0, middle) + lines_of(plan, names, middle, end)
    == lines_of(plan, names, 0, end)

  if middle < end { lines_join(plan, names, middle, end - 1) }
}

fn piece_of(plan: Plan, names: Names, first: Int, end: Int) -> List<u8> {
  claim result == lines_of(plan, names, first, end)

  var piece = List<u8>()
  for bundle in first..end { add_line(plan, bundle, names, edit piece) }

  piece
}

fn add_line(plan: Plan, bundle: Int, names: Names, edit out: List<u8>) {
  claim out == old out + line_of(plan, names, bundle)

  out.extend_number(bundle, 10)
  out.extend(" cost ")
  out.extend_number(plan.bundles.costs[bundle], 10)
  out.extend(" after")
  add_numbers(plan.bundles.needs.row(bundle), edit out)
  out.extend(" steps")
  names.add_to(edit out, plan.members.row(bundle))
  out.push('\n')
}

inline fn add_numbers(numbers: [u32], edit out: List<u8>) {
  claim out == old out + spaced(numbers)

  for number in numbers {
    out.push(' ')
    out.extend_number(number, 10)
  }
}
