import server/scenarios { CommandResult, main_host, run_command, start_command, write_file }
import ./tender { command, remove_inbox, seal_after_an_outage, upload, wait_until, with_tool }

const after_the_outage = """
  1 "acme" "price" not-seen-finished has:both ruling:open
  2 "bolt" "old" changed-late has:earlier ruling:open
  3 "bolt" "price" not-seen-finished has:set-aside ruling:open
  4 "crane" "price" not-a-file has:neither ruling:none
  Doubts: 4. Open: 3.

  """

test "the doubts are listed with no inbox, and running the close again changes none"
    with scenarios {
  with_tool(() => {
    seal_after_an_outage()
    upload("acme/another", "1")
    expect run_command(command).exit_code == 0
    remove_inbox()
    expect run_command("doubts vault") == CommandResult { stdout: after_the_outage }
  })
}

test "a receipt that's amiss gets a warning, and changes no number" with scenarios {
  with_tool(() => {
    seal_after_an_outage()
    main_host().edit_disk(disk => disk.write_file("vault/sealed/acme/receipt.txt", "Nothing."))
    expect run_command("doubts vault") == CommandResult {
      stdout: after_the_outage,
      stderr: "bidfreeze: warning: the vault's \"sealed/acme/receipt.txt\" has been altered\n",
    }
  })
}

test "doubts go by bidder and then path, quoted as on receipts" with scenarios {
  with_tool(() => {
    for path in ["a b/x", "a/z", "a/\"\n"] { upload(path, "1") }
    wait_until(1s)
    expect run_command(command).exit_code == 0
    expect run_command("doubts vault").stdout == """
      1 "a" "\\x22\\x0a" not-seen-finished has:set-aside ruling:open
      2 "a" "z" not-seen-finished has:set-aside ruling:open
      3 "a b" "x" not-seen-finished has:set-aside ruling:open
      Doubts: 3. Open: 3.

      """
  })
}

test "a vault that isn't sealed has no doubts yet" with scenarios {
  with_tool(() => {
    expect run_command("doubts vault").exit_code == 1
    write_file("notes/notes.txt", "Nothing was sealed here.\n")
    refusal = CommandResult { exit_code: 1, stderr: "bidfreeze: the vault isn't sealed\n" }
    expect run_command("doubts notes") == refusal

    upload("acme/price", "100")
    process = start_command(command)
    wait_until(-10s)
    expect run_command("doubts vault") == refusal
    expect process.wait_for_exit(1m) == 0
    expect run_command("doubts vault") == CommandResult { stdout: "Doubts: 0. Open: 0.\n" }
  })
}

test "an inbox with a command's name is written with its folder" with scenarios {
  with_tool(() => {
    write_file("doubts/acme/price", "100")
    for wrong in ["doubts", "doubts vault 1", "doubts vault --deadline 2020-01-01T12:00:00Z"] {
      expect run_command(wrong).exit_code == 2
    }

    expect run_command("./doubts vault --deadline 2020-01-01T12:00:00Z").exit_code == 0
  })
}

expect Reason.all.filter_map(reason => name_of(reason)).join(" ")
  == "changed-late too-close folder-moved still-open not-seen-finished over-limit not-copied "
    + "vanished not-a-file unreadable"
