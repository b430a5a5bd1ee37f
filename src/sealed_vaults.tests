// These tests run the `rule` command on a simulated machine.
import server/scenarios {
  CommandResult, check_all_or_nothing, check_concurrent, main_host, read_file_bytes, run_command,
  start_command,
}
import ./tender {
  command, remove_inbox, ruling, seal_after_an_outage, tree, upload, wait_until, with_tool,
}

fn refusal(message: Str) -> CommandResult {
  CommandResult { exit_code: 1, stderr: "bidfreeze: {message}\n" }
}

fn printed(line: Str) -> CommandResult { CommandResult { stdout: "{line}\n" } }

fn choices_on_record() -> List<Choice> {
  main_host().run_function(() => {
    sealed = open(io.Folder.open_to_read("vault"))
    docket = sealed.read_docket() catch _ { panic("the record can be read") }
    docket.rulings.map(made => made.choice)
  })
}

test "doubts are ruled on by reason and by number, and nothing that's sealed changes"
    with scenarios {
  with_tool(() => {
    seal_after_an_outage()
    remove_inbox()
    before = tree("vault")
    expect run_command(ruling("2", "set-aside"))
      == refusal(`"bolt" "old" doesn't have that version`)
    expect tree("vault") == before

    expect run_command(ruling("not-seen-finished", "earlier"))
      == printed(`1 "acme" "price" not-seen-finished has:both ruling:earlier`)
    expect run_command(ruling("not-seen-finished", "set-aside"))
      == printed(`3 "bolt" "price" not-seen-finished has:set-aside ruling:set-aside`)
    expect run_command(ruling("not-seen-finished", "set-aside"))
      == refusal("that would rule on no doubt")
    expect run_command(ruling("1", "set-aside")).exit_code == 0
    expect run_command(ruling("2", "none")).exit_code == 0
    expect run_command("doubts vault").stdout == """
      1 "acme" "price" not-seen-finished has:both ruling:set-aside
      2 "bolt" "old" changed-late has:earlier ruling:none
      3 "bolt" "price" not-seen-finished has:set-aside ruling:set-aside
      4 "crane" "price" not-a-file has:neither ruling:none
      Doubts: 4. Open: 0.

      """
    expect choices_on_record() == [:earlier, :set_aside, :set_aside, :neither]
    expect tree("vault").filter(((name, _)) => name != "rulings") == before
  })
}

test "a wrong command line exits with 2, and a ruling on no doubt with 1" with scenarios {
  with_tool(() => {
    expect run_command(ruling("1", "none")).exit_code == 1
    seal_after_an_outage()
    for (wrong, named) in [
      ("1 --take none --by Clerk --why ' '", "--why"),
      ("1 --take none --by '\t\u{a0}' --why Late.", "--by"),
      ("1 --take none --by '' --why Late.", "--by"),
      ("1 --take none --by Clerk", "--why"),
      ("1 --take none --why Late.", "--by"),
      ("1 --by Clerk --why Late.", "--take"),
      ("1 --take both --by Clerk --why Late.", "--take"),
      ("--take none --by Clerk --why Late.", "WHICH"),
      ("late --take none --by Clerk --why Late.", "WHICH"),
      ("1 --take none --by Clerk --why Late. --max-bid 5", "--max-bid"),
    ] {
      run = run_command("rule vault {wrong}")
      expect (run.exit_code, run.stdout) == (2, "") and run.stderr.contains(named)
    }

    expect run_command("{command} --by Clerk").exit_code == 2
    for which in ["0", "5", "9".repeat(30), "vanished", "not-a-file"] {
      expect run_command(ruling(which, "none")) == refusal("that would rule on no doubt")
    }

    expect choices_on_record().is_empty()
  })
}

test "twenty rulings at once are all kept" with scenarios {
  with_tool(() => {
    for number in 1..=20 { upload("bidder{number}/price", "100") }
    wait_until(1s)
    expect run_command(command).exit_code == 0
    var processes = List.filled_by(20, at => start_command(ruling("{at + 1}", "set-aside")))
    for process in processes { expect process.wait_for_exit(1m) == 0 }
    expect run_command("doubts vault").stdout.ends_with("\nDoubts: 20. Open: 0.\n")
    expect choices_on_record().size == 20
  })
}

test "a ruling is safe at every step of another, or of the close" with scenarios {
  set_time_limit(120s)
  with_tool(() => {
    seal_after_an_outage()
    mine = ruling("not-seen-finished", "set-aside")
    (first, second) = each((mine, ruling("1", "earlier")), (mine, command), (command, mine))
    check_concurrent(first, second, reads: ["doubts vault"])
  })
}

test "a crash leaves all of a ruling or none, and loses no earlier one" with scenarios {
  set_time_limit(120s)
  with_tool(() => {
    seal_after_an_outage()
    if each(false, true) { expect run_command(ruling("2", "earlier")).exit_code == 0 }
    check_all_or_nothing(ruling("not-seen-finished", "set-aside"), reads: ["doubts vault"])
  })
}

test "a record that's damaged in any byte, or cut short, is refused and kept" with scenarios {
  with_tool(() => {
    seal_after_an_outage()
    expect run_command(ruling("1", "earlier")).exit_code == 0
    intact = read_file_bytes("vault/rulings") else panic("it was saved")
    for at in 0..intact.size {
      var flipped = copy intact
      flipped[at] ^= 1
      for damaged in [flipped, copy intact[..at]] {
        main_host().edit_disk(disk => disk.write_file("vault/rulings", damaged))
        for line in ["doubts vault", ruling("2", "none")] {
          run = run_command(line)
          expect (run.exit_code, run.stdout) == (1, "") and run.stderr.contains("is damaged")
        }

        expect read_file_bytes("vault/rulings") == damaged
      }
    }
  })
}

test "another tender's record isn't taken for this one's" with scenarios {
  with_tool(() => {
    seal_after_an_outage()
    expect run_command(command.replace("vault", "other")).exit_code == 0
    expect run_command(ruling("1", "none").replace("vault", "other")).exit_code == 0
    record = read_file_bytes("other/rulings") else panic("it was saved")
    main_host().edit_disk(disk => disk.write_file("vault/rulings", record))
    run = run_command("doubts vault")
    expect run.exit_code == 1 and run.stderr.contains("another tender's")
  })
}
