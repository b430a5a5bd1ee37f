// Exits with 0 once the work is done, with 1 if it couldn't be, and with 2 for a mistake in the
// command line.
import cli
import io
import time
import ./bid_limits { MaxBid }
import ./doubts
import ./freezing
import ./receipts
import ./sealed_vaults { SealedVault }
import ./warnings { Warnings }

// bidfreeze INBOX VAULT --deadline TIME
//   Seals each bidder's folder in INBOX as it stood at the deadline, into VAULT/sealed. Start it
//   well before then. If it's stopped, run the same command again.
// bidfreeze doubts VAULT
//   Lists the unproven files in a sealed vault.
data Options {
  first: cli.File,  // a folder with one for each bidder, which is only read, or a command
  vault: cli.File,  // for the copies and the sealed bids, and new or empty at the start
  deadline: time.Timestamp?,  // when bidding closes, as in 2027-03-01T12:00:00+01:00
  interval: Interval?,  // the time between provisional passes (default: 1s)
  max_bid: MaxBid?,  // the most that one bidder's files may add up to (default: 10000000000)
}

type Interval = Duration where it > 0s, "has to be more than 0s"

// The commands aren't cli's subcommands, in which the vault would be the first operand. The limits
// in package.stet go by position, so they would then have to let the inbox be changed.
Options is cli.Cli {
  first as "INBOX", vault as "VAULT", deadline as "--deadline TIME", max_bid as "--max-bid BYTES"
}

fn main() -> u8 {
  {
    options = cli.read<Options>("bidfreeze")
    match options.first.text() {
      "doubts" => {
        options.check_only([])
        list_doubts(options.vault.path())
      }
      else => {
        options.check_only(["--deadline", "--interval", "--max-bid"])
        deadline = options.deadline else fail mistake("--deadline is needed")
        close(
          options.first.path(),
          options.vault.path(),
          deadline.moment(),
          options.interval else 1s,
          options.max_bid else 10_000_000_000,
        )
      }
    }
  } catch e {
    return if e is cli.Error(wrong) { cli.report(wrong) } else { io.report(1, "bidfreeze: {e}") }
  }

  0
}

// Fails if an option was given that belongs to another command.
fn Options.check_only(self, allowed: [Str]) {
  given = [
    ("--deadline", @deadline is not none),
    ("--interval", @interval is not none),
    ("--max-bid", @max_bid is not none),
  ]
  for (name, is_given) in given {
    if is_given and not allowed.has(name) { fail mistake("{name} is for another command") }
  }
}

fn mistake(message: LogLine) -> cli.Error { cli.invalid("bidfreeze", message) }

fn close(
  inbox_path: Path,
  vault_path: Path,
  deadline: Moment,
  interval: Duration,
  max_bid: MaxBid,
) {
  all = freezing.freeze(inbox_path, vault_path, deadline, interval, max_bid)
  for summary in all {
    Console.print("{receipts.quote(summary.bidder)}: {summary.totals}")
  }

  Console.print("Sealed {all.size.with_noun("bid", "bids")} as of {deadline}.")
}

fn list_doubts(vault_path: Path) {
  all = doubts.list(open_and_warn(vault_path).receipts)
  for doubt in all { Console.print(doubt.text(none)) }
  Console.print("Doubts: {all.size}. Open: {all.count(doubt => doubt.is_open(none))}.")
}

// A receipt that's amiss only stops a release, but it's better to hear of it before the rulings.
fn open_and_warn(vault_path: Path) -> SealedVault {
  sealed = sealed_vaults.open(vault_path)
  var notices = Warnings.new()
  sealed.check_receipts() catch e { notices.give("{e}") }
  sealed
}
