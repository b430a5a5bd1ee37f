// Exits with 0 once the work is done, with 1 if it couldn't be, and with 2 for a mistake in the
// command line.
import cli
import io
import system { Setting }
import time
import unicode
import ./bid_limits { MaxBid }
import ./doubts { Choice }
import ./freezing
import ./plans { Plan }
import ./receipts
import ./releasing
import ./rulings
import ./sealed_vaults { SealedVault }
import ./warnings { Warnings }

// With an INBOX and --deadline, seals each bidder's folder as it stood then, into VAULT/sealed.
// Start it well before the deadline. If it's stopped, run the same command again.
// To move the deadline, stop it, and run it with the new --deadline and the old one as --was.
//
// `bidfreeze doubts VAULT` lists the unproven files in a sealed vault.
// `bidfreeze rule VAULT WHICH --take VERSION --by NAME --why TEXT` records which version counts.
// `bidfreeze release VAULT OUT` makes the evaluators' folder, once no doubt is open.
data Options {
  first: cli.File,  // has a folder for each bidder, and is only read (or else a command)
  vault: cli.File,  // for the copies and the sealed bids, and new or empty at the start
  third: cli.File?,  // for rule, a doubt's number or a reason, and for release, a new folder
  deadline: time.Timestamp?,  // when bidding closes, as in 2027-03-01T12:00:00+01:00
  was: time.Timestamp?,  // the vault's deadline until now, to move it from
  interval: Interval?,  // the time between provisional passes (1s by default)
  max_bid: MaxBid?,  // the most that one bid may add up to (10000000000 by default)
  choice: Choice?,  // the version that counts
  by: Words?,  // who made the ruling
  why: Words?,  // the grounds for it, which the bidder's evaluators will see
}

type Interval = Duration where it > 0s, "has to be more than 0s"
type Words = Text where not unicode.trim(it).is_empty(), "can't be blank"

// The commands aren't cli's subcommands, in which the vault would be the first operand. The limits
// in package.stet go by position, so they would then have to let the inbox be changed.
Options is cli.Cli {
  first as "INBOX",
  vault as "VAULT",
  third as "WHICH_OR_OUT",
  deadline as "--deadline TIME",
  was as "--was TIME",
  max_bid as "--max-bid BYTES",
  choice as "--take VERSION",
  by as "--by NAME"
}

fn main() -> u8 {
  {
    options = cli.read<Options>("bidfreeze")
    match options.first.text() {
      "doubts" => {
        options.check_only([])
        list_doubts(options.vault.path())
      }
      "rule" => {
        options.check_only(["third operand", "--take", "--by", "--why"])
        rule(options.vault.path(), options)
      }
      "release" => {
        options.check_only(["third operand"])
        out = options.third else fail mistake("OUT is needed")
        release(options.vault.path(), out.setting())
      }
      else => {
        options.check_only(["--deadline", "--was", "--interval", "--max-bid"])
        close(options.plan())
      }
    }
  } catch e {
    return if e is cli.Error(wrong) { cli.report(wrong) } else { io.report(1, "bidfreeze: {e}") }
  }

  0
}

// Fails if anything was given that belongs to another command.
fn Options.check_only(self, allowed: [Str]) {
  given = [
    ("third operand", @third is not none),
    ("--deadline", @deadline is not none),
    ("--was", @was is not none),
    ("--interval", @interval is not none),
    ("--max-bid", @max_bid is not none),
    ("--take", @choice is not none),
    ("--by", @by is not none),
    ("--why", @why is not none),
  ]
  for (name, is_given) in given {
    if is_given and not allowed.has(name) {
      fail mistake("this command takes no {system.unquoted_line(name)}")
    }
  }
}

fn mistake(message: LogLine) -> cli.Error { cli.invalid("bidfreeze", message) }

fn Options.plan(self) -> Plan {
  deadline = @deadline?.moment() else fail mistake("--deadline is needed")
  was = @was?.moment()
  if was == deadline { fail mistake("--was is the same moment as --deadline") }
  Plan {
    inbox_path: @first.path(),
    vault_path: @vault.path(),
    deadline,
    was,
    interval: @interval else 1s,
    max_bid: @max_bid else 10_000_000_000,
  }
}

fn close(plan: Plan) {
  all = freezing.freeze(plan)
  for summary in all {
    Console.print("{receipts.quote(summary.bidder)}: {summary.totals}")
  }

  Console.print("Sealed {all.size.with_noun("bid", "bids")} as of {plan.deadline}.")
}

fn list_doubts(vault_path: Path) {
  sealed = open_and_warn(io.Folder.open_to_read(vault_path))
  docket = sealed.read_docket()
  all = doubts.list(sealed.receipts)
  for doubt in all { Console.print(doubt.text(docket.ruled(doubt.place))) }
  Console.print("Doubts: {all.size}. Open: {docket.open_count(all)}.")
}

fn rule(vault_path: Path, options: Options) {
  given = options.third else fail mistake("WHICH is needed")
  which = rulings.parse_which(given.text())
    else fail mistake("WHICH has to be a doubt's number, or a reason as `doubts` prints it")

  choice = options.choice else fail mistake("--take is needed")
  by = options.by else fail mistake("--by is needed")
  why = options.why else fail mistake("--why is needed")
  sealed = open_and_warn(io.Folder.open_to_edit(vault_path))
  for doubt in sealed.rule(which, choice, by, why) { Console.print(doubt.text(choice)) }
}

fn release(vault_path: Path, out: Setting) {
  all = releasing.release(vault_path, out)
  for summary in all {
    counts = "{summary.timely} timely, {summary.by_ruling} by ruling"
    Console.print("{receipts.quote(summary.bidder)}: {counts}")
  }

  Console.print("Released {all.size.with_noun("bid", "bids")}.")
}

// A receipt that's amiss only stops a release, but it's better to hear of it before the rulings.
fn open_and_warn(take folder: io.Folder) -> SealedVault {
  sealed = sealed_vaults.open(folder)
  var notices = Warnings.new()
  sealed.check_receipts() catch e { notices.give("{e}") }
  sealed
}
