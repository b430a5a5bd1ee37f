// The room that each bidder's copies take up in the vault. The limit on a bid only counts the
// latest versions, so a bidder could otherwise have any number of files copied, and then grow each
// one.
import ./bid_limits { Length, MaxBid }

data Holding { bidder: Text, size: Length }

// `copies` are by number, and `totals` by bidder.
pub type Holdings { copies: Map<Int, Holding> = Map(), totals: Map<Text, i128> = Map() }
  claim every bidder: Text { (@totals.get(bidder) else 0) == bytes_of(@copies, bidder) }

spec fn bytes_of(copies: Map<Int, Holding>, bidder: Str) -> Int {
  copies.values().sum(held => if held.bidder == bidder { held.size } else { 0 })
}

pub fn Holdings.new() -> Holdings { Holdings {} }

// Twice the limit leaves room for a whole bid to be copied again, beside its earlier copies.
pub fn Holdings.has_room(self, bidder: Str, size: Length, max_bid: MaxBid) -> Bool {
  claim result == (bytes_of(@copies, bidder) + size <= 2 * max_bid)

  (@totals.get(bidder) else 0) + i128(size) <= 2 * i128(max_bid)
}

pub fn Holdings.add(edit self, number: Int, bidder: Str, size: Length) {
  claim @copies.get(number) == Holding { bidder, size }
  claim every other: Int {
    other == number or @copies.get(other) == (old @copies).get(other)
  }

  @remove(number)
  @copies[number] = Holding { bidder, size }
  @totals.get_or_insert(bidder, 0) += size
}

pub fn Holdings.remove(edit self, number: Int) {
  claim not @copies.has(number)
  claim every other: Int {
    other == number or @copies.get(other) == (old @copies).get(other)
  }

  held = @copies.swap_remove(number) else return
  @totals.get_or_insert(held.bidder, 0) -= held.size
}

test "each bidder has room for twice the limit, however large that is" {
  limit = each(1, 10, Int.max_value())
  var held = Holdings.new()
  held.add(0, "acme", limit)
  expect held.has_room("acme", limit, limit)
  held.add(1, "acme", limit)
  expect held.has_room("acme", 0, limit) and not held.has_room("acme", 1, limit)
  expect held.has_room("bolt", limit, limit)
  held.remove(0)
  expect held.has_room("acme", limit, limit)
}
