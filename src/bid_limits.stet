// The limit on a bid's size, which keeps one bidder from filling the vault. It goes by the files'
// lengths, since a sparse file is copied in full.
import ./subpaths

pub type MaxBid = Int where it >= 1, "has to be a whole number from 1 up"

pub type Length = Int where it >= 0
pub data FileSize { path: Text, size: Length }

// Returns the paths of the files that take their own bidder's total above the limit.
pub fn over_limit(files: [FileSize], max_bid: MaxBid) -> Set<Text> {
  var over = Set<Text>()
  for _, bid in files.group_by(file => copy subpaths.bidder_of(file.path)) {
    for file in excess(bid, max_bid) { over.add(file.path) }
  }

  over
}

// Returns the files of one bid that don't fit, when the smallest are taken first.
fn excess(bid: [FileSize], max_bid: MaxBid) -> List<FileSize> {
  // The harms: a bid that keeps to the limit loses a file, or one that doesn't fills the vault.
  claim if total(bid) <= max_bid { result.is_empty() }
  claim total(bid) - total(result) <= max_bid

  in_order = bid.sorted_by(file => (file.size, file.path[..]))
  in_order[count_fitting(in_order, max_bid)..]
}

spec fn total(files: [FileSize]) -> Int { files.sum(file => file.size) }

// Returns how many of the first files fit within the limit together.
fn count_fitting(files: [FileSize], max_bid: MaxBid) -> Size {
  claim result <= files.size
  claim total(files[..result]) <= max_bid
  claim result == files.size or total(files[..result + 1]) > max_bid

  var room: Int = max_bid
  for at, file in files {
    if file.size > room { return at }
    room -= file.size
  }

  files.size
}
