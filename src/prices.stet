// Which merges a round may make. Prices decide which get the slack first, and their weights come
// from trying the shapes in examples/make-graph.sh.
//
// They also keep the rule that only small merges are made (small_merges.stet). That relies on the
// top price, on an edge's price being at least its delay, and on the whole of `sibling_price`.
import ./dag { Handoff }

// No round allows a higher price than this. It's the limit of 200 handoffs in NOTES.md.
const top_price_in_handoffs = 200

// A merge beside a node with many edges takes slack from every one of them, to save one handoff.
pub fn edge_price(delay: Int, edge_count: Int) -> i128 { i128(delay) * max(1, edge_count - 8) }

// Grouping siblings takes no handoff off any chain, so it waits for the merges that do.
pub fn sibling_price(delay: Int, handoff: Handoff) -> i128 { 2 * (i128(delay) + handoff) }

// The next round allows twice this one's price, or more if it takes that to let in another merge.
//
// A merge with a longer delay than `edge_delay` or `sibling_delay` could neither be made nor change
// the next price, so it needn't be offered.
pub type Prices {
  handoff: Handoff,
  limit: Int,
  allowed: i128,
  pub readonly next: i128,  // This stays at `allowed` if no dearer merge is worth making.
  of_interest: i128 = 0,
  pub readonly edge_delay: Int = 0,
  pub readonly sibling_delay: Int = 0,
}

pub fn Prices.new(allowed: i128, handoff: Handoff, limit: Int) -> Prices {
  var prices = Prices { handoff, limit, allowed, next: allowed }
  prices.look_up_to(top_price(handoff))
  prices
}

// Returns whether a merge is cheap enough for this round.
pub inline fn Prices.offer(edit self, price: i128) -> Bool {
  if price <= @allowed { return true }
  if price <= @of_interest { @put_off(price) }
  false
}

// Whether a price is too dear for every round.
pub inline fn Prices.is_never_allowed(self, price: i128) -> Bool { price > top_price(@handoff) }

fn Prices.put_off(edit self, price: i128) {
  @next = min(max(price, 2 * @allowed), top_price(@handoff))
  @look_up_to(if price <= 2 * @allowed { @allowed } else { price - 1 })
}

// No merge that fits has a longer delay than the limit.
fn Prices.look_up_to(edit self, price: i128) {
  @of_interest = price
  @edge_delay = Int(min(price, @limit))
  @sibling_delay = Int(min(price / 2 - @handoff, @limit))
}

fn top_price(handoff: Handoff) -> i128 { i128(handoff) * top_price_in_handoffs }
