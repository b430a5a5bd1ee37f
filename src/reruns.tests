// These tests run the close again on a vault that's sealed, on a simulated machine.
import io
import server/scenarios { main_host, read_file, read_file_bytes, run_command, start_command, wait }
import ./copying
import ./inbox
import ./ledger { Ledger }
import ./plans { Plan }
import ./receipts
import ./sealing
import ./tender { command, deadline, stamps_in, upload, with_tool }
import ./vault
import ./vault_copies
import ./warnings { Warnings }

const totals = """
  "acme": 1 timely, 0 late, 0 unproven, 0 withdrawn
  Sealed 1 bid as of 2027-03-01T09:00:30.000Z.

  """

// Seals the inbox as builds did before `--max-bid` came in, with no limit in the ledger.
fn seal_with_no_limit() {
  wait(2s)
  main_host().run_function(() => {
    inbox_folder = io.Folder.open_to_read("inbox")
    plan = Plan { inbox_path: "inbox", vault_path: "vault", deadline, interval: 1s, max_bid: 1 }
    var store = vault.open(plan, inbox_folder)
    var notices = Warnings.held_back()
    store.ledger = Ledger.new(deadline)
    store.ledger.add_pass(
      inbox.make_provisional_pass(inbox_folder, deadline, edit notices, (_, _) => none)
    )
    tender.wait_until(1s)
    store.ledger.add_pass(inbox.make_closing_pass(inbox_folder, edit notices, (_, _) => none))
    for version in store.ledger.wanted() {
      copying.make_closing_copy(edit store, inbox_folder, version, lease_wait: 0s)
    }

    store.sync_copies()
    store.commit()
    sealing.seal(store.folder, receipts.write_up(store.ledger))
    vault_copies.remove_all(store.folder)
  })
}

test "an older vault that's sealed doesn't take a limit" with scenarios {
  with_tool(() => {
    upload("acme/price", "100\n")
    seal_with_no_limit()
    before = stamps_in("vault")
    run = run_command("{command} --max-bid 3")
    expect (run.exit_code, run.stdout) == (0, totals)
    expect run_command("doubts vault").stdout == "Doubts: 0. Open: 0.\n"
    expect stamps_in("vault") == before
    expect run_command("release vault out").exit_code == 0
    expect read_file("out/acme/bid/price") == "100\n"
  })
}

// `killed` stopped before it had cleared its copies away, and `wound_back` has had its ledger put
// back from before the close.
type Sealed = as_usual | no_limit | killed | wound_back

fn seal(kind: Sealed) {
  upload("acme/price", "100\n")
  if kind == :no_limit { return seal_with_no_limit() }
  process = start_command(command)
  wait(5s)
  earlier = read_file_bytes("vault/ledger") else panic("it was saved")
  expect process.wait_for_exit(1m) == 0
  main_host().edit_disk(disk => match kind {
    :killed => disk.write_file("vault/copies/0", "100\n")
    :wound_back => disk.write_file("vault/ledger", earlier)
    else => {}
  })
}

test "no run of the close changes anything in a sealed vault" with scenarios {
  with_tool(() => {
    kind = each(Sealed.all)
    seal(kind)
    upload("bolt/late", "1")
    before = stamps_in("vault")
    limit = each("", " --max-bid 3", " --max-bid 10000000000")
    (line, is_same_tender) = each(
      (copy command, true),
      ("{command} --was {deadline - 1h}", false),
      ("inbox vault --deadline {deadline + 1h}", false),
      ("inbox vault --deadline {deadline + 1h} --was {deadline}", false),
    )

    run = run_command(line + limit)
    expect stamps_in("vault") == before
    is_same_limit = kind == :no_limit or limit != " --max-bid 3"
    if is_same_tender and is_same_limit and kind != :wound_back {
      expect (run.exit_code, run.stdout) == (0, totals)
    } else {
      expect (run.exit_code, run.stdout) == (1, "")
    }
  })
}

test "each sealed vault keeps its own limit, and can still be released" with scenarios {
  with_tool(() => {
    upload("acme/{"a/".repeat(100)}price.txt", "100\n")
    upload("bolt/price.txt", "95\n")
    first = "inbox vault --deadline 2020-01-01T12:00:00Z"
    late = ["acme", "bolt"]
      .map(bidder => "\"{bidder}\": 0 timely, 1 late, 0 unproven, 0 withdrawn\n")
      .join("")
    released = """
      "acme": 0 timely, 0 by ruling
      "bolt": 0 timely, 0 by ruling
      Released 2 bids.

      """
    for (line, output) in [
      (copy first, "{late}Sealed 2 bids as of 2020-01-01T12:00:00.000Z.\n"),
      ("release vault out1", released),
    ] {
      run = run_command(line)
      expect (run.exit_code, run.stdout) == (0, output)
    }

    refused = run_command("{first} --max-bid 3")
    expect (refused.exit_code, refused.stdout) == (1, "") and refused.stderr.contains("10000000000")
    for (line, output) in [
      (
        "inbox second --deadline 2020-01-02T12:00:00Z --max-bid 3",
        "{late}Sealed 2 bids as of 2020-01-02T12:00:00.000Z.\n",
      ),
      ("doubts vault", "Doubts: 0. Open: 0.\n"),
      ("release vault out2", released),
    ] {
      run = run_command(line)
      expect (run.exit_code, run.stdout) == (0, output)
    }
  })
}
