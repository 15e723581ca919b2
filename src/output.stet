// The bundles file, which has a line such as "7 cost 450 after 2 5 steps mesh skin" for each.
import parallel
import ./names { Names }
import ./parts
import ./plan { Plan }

// Each batch of this many pieces is put together on all cores, and then written.
const batch_size = 16

pub fn write<E>(plan: Plan, names: Names, add: fn([u8]) fails E) {
  weight = plan.steps.size() + plan.bundles.needs.items.size
  firsts = parts.cuts(plan.bundles.size(), weight)
  for done in 0..firsts.size - 1 by batch_size {
    pieces = parallel.filled_by(min(batch_size, firsts.size - 1 - done), n => {
      var piece = List<u8>()
      for bundle in firsts[done + n]..firsts[done + n + 1] {
        add_line(plan, bundle, names, edit piece)
      }

      piece
    })

    for piece in pieces { add(piece) }
  }
}

fn add_line(plan: Plan, bundle: Int, names: Names, edit out: List<u8>) {
  out.extend_number(bundle, 10)
  out.extend(" cost ")
  out.extend_number(plan.bundles.costs[bundle], 10)
  out.extend(" after")
  for need in plan.bundles.needs.row(bundle) {
    out.push(' ')
    out.extend_number(need, 10)
  }

  out.extend(" steps")
  names.add_to(edit out, plan.members.row(bundle))
  out.push('\n')
}
