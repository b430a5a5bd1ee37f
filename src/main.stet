// bidfreeze INBOX VAULT --deadline TIME
//
// Exits with 0 once the bids are sealed, with 1 if it couldn't finish, and with 2 for a mistake in
// the command line.
import cli
import io
import time
import ./bid_limits { MaxBid }
import ./freezing
import ./receipts

// Seals each bidder's folder in INBOX as it stood at the deadline, into VAULT/sealed. Start it well
// before then. If it's stopped, run the same command again.
data Options {
  inbox: cli.File,                   // has a folder for each bidder, and is only read
  vault: cli.File,                   // a new or empty folder for the copies and the sealed bids
  deadline: time.Timestamp,          // when bidding closes, as in 2027-03-01T12:00:00+01:00
  interval: Interval = 1s,           // the time between provisional passes
  max_bid: MaxBid = 10_000_000_000,  // the most that one bidder's files may add up to
}

type Interval = Duration where it > 0s, "has to be more than 0s"

Options is cli.Cli {
  inbox as "INBOX", vault as "VAULT", deadline as "--deadline TIME", max_bid as "--max-bid BYTES"
}

fn main() -> u8 {
  options = cli.read<Options>("bidfreeze") catch e { return cli.report(e) }
  deadline = options.deadline.moment()
  all = freezing.freeze(
    options.inbox.path(),
    options.vault.path(),
    deadline,
    options.interval,
    options.max_bid,
  ) catch e {
    return io.report(1, "bidfreeze: {e}")
  }

  for summary in all {
    Console.print("{receipts.quote(summary.bidder)}: {summary.totals}")
  }

  Console.print("Sealed {all.size.with_noun("bid", "bids")} as of {deadline}.")
  0
}
