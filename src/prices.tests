// Returns the next round's price, after merges at these prices have been offered.
fn next_after(allowed: Int, offers: [Int]) -> i128 {
  var prices = Prices(allowed, 10, 1_000_000)
  for price in offers { expect prices.offer(price) == (price <= allowed) }
  prices.next
}

test next_after {
  100, [5, 100]        => 100
  100, [500, 150, 101] => 200
  100, [500, 300, 400] => 300
  100, [2001]          => 100
  1500, [1501]         => 2000
  0, [7, 3]            => 3
}
