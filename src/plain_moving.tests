// What --first does, in the owner's words. The real code has to agree with it.
import ./dag { Dag }
import ./rows { Rows }

// The bundles that this one waits for, directly or through others.
pub fn awaited_by(bundles: Dag, bundle: u32) -> Set<u32> {
  var found = Set<u32>(), to_visit = copy bundles.needs.row(bundle)
  while to_visit.pop() is some(next) {
    if found.add(next) { to_visit.extend(bundles.needs.row(next)) }
  }

  found
}

// Returns the bundles' old numbers in their new order, and the bundles as they're then written.
pub fn moved(bundles: Dag, wanted: u32) -> (List<u32>, Dag) {
  awaited = awaited_by(bundles, wanted)
  order = List
    .filled_by(bundles.size(), bundle => u32(bundle))
    .sorted_by(bundle => (bundle != wanted and not awaited.has(bundle), bundle))
  waits = order.map(bundle => {
    bundles.needs.row(bundle).map(need => u32(order.find(need) else panic("it's lost"))).sorted()
  })

  (order, Dag { costs: order.map(bundle => bundles.costs[bundle]), needs: Rows.of(waits) })
}
