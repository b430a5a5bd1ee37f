import ./bid_limits { MaxBid }

// What the clerk asks of a run of the close.
pub data Plan {
  inbox_path: Path,
  vault_path: Path,
  deadline: Moment,
  was: Moment? = none,  // The deadline to move the vault from.
  interval: Duration,   // The time between provisional passes.
  max_bid: MaxBid,
}
