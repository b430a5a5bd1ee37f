// These tests run the close again on a vault that's sealed, on a simulated machine.
import io
import server/scenarios { main_host, read_file, run_command, wait }
import ./copying
import ./inbox
import ./ledger { Ledger }
import ./main
import ./receipts
import ./sealing
import ./tender { command, deadline, stamps_in, upload }
import ./vault
import ./warnings { Warnings }

fn with_tool(scene: fn()) { scenarios.run(main.main, autostart: false, scene) }

const totals = """
  "acme": 1 timely, 0 late, 0 unproven, 0 withdrawn
  Sealed 1 bid as of 2027-03-01T09:00:30.000Z.

  """

// Seals the inbox as builds did before `--max-bid` came in, with no limit in the ledger.
fn seal_with_no_limit() {
  wait(2s)
  main_host().run_function(() => {
    top = io.Folder.open_to_read("inbox")
    var store = vault.open("vault", "inbox", top, deadline, 1), notices = Warnings.held_back()
    store.ledger = Ledger.new(deadline)
    store.ledger.add_pass(inbox.make_pass(top, none, edit notices, (_, _) => none))
    tender.wait_until(1s)
    store.ledger.add_pass(inbox.make_pass(top, none, edit notices, (_, _) => none))
    for wanted in store.ledger.wanted() {
      copying.copy_version(edit store, top, wanted, none, 0s, () => false)
    }

    store.sync_copies()
    store.save()
    sealing.seal(store.folder, receipts.write_up(store.ledger))
    store.remove_copies()
  })
}

test "an older vault that's sealed doesn't take a limit" with scenarios {
  with_tool(() => {
    upload("acme/price", "100\n")
    seal_with_no_limit()
    before = stamps_in("vault")
    run = run_command("{command} --max-bid 3")
    expect (run.exit_code, run.stdout) == (0, totals)
    expect run_command("doubts vault").stdout == "Doubts: 0. Open: 0.\n"
    expect stamps_in("vault") == before
    expect run_command("release vault out").exit_code == 0
    expect read_file("out/acme/bid/price") == "100\n"
  })
}
