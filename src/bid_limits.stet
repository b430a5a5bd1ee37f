// The limit on a bid's size, which keeps one bidder from filling the vault. It goes by the files'
// lengths, since a sparse file is copied in full.

pub type MaxBid = Int where it >= 1, "has to be a whole number from 1 up"

pub data FileSize { path: Text, size: Int }

// Returns the paths of the files that take their own bidder's total above the limit.
pub fn over_limit(files: [FileSize], max_bid: MaxBid) -> Set<Text> {
  var over = Set<Text>()
  for _, bid in files.group_by(file => copy file.path.cut('/').0) {
    in_order = bid.sorted_by(file => (file.size, file.path[..]))
    fitting = count_fitting(in_order.map(file => file.size), max_bid)
    for file in in_order[fitting..] { over.add(file.path) }
  }

  over
}

// Returns how many of the first sizes fit within the limit together.
fn count_fitting(sizes: [Int], max_bid: MaxBid) -> Size {
  claim result <= sizes.size
  claim sizes[..result].sum() <= max_bid
  claim result == sizes.size or sizes[..result + 1].sum() > max_bid

  var room: Int = max_bid
  for at, size in sizes {
    invariant 0 <= room == max_bid - sizes[..at].sum()

    if size > room { return at }
    room -= size
  }

  sizes.size
}

expect count_fitting([1, Int.max_value(), Int.max_value()], Int.max_value()) == 1
