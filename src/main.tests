// These tests run the real main on a simulated machine.
import file_details
import io
import sim
import system { FileTime }
import server/scenarios {
  main_host, power_loss, read_file, run_command, set_disk_fault, start_command, write_file,
}
import ./tender {
  act, command, deadline, outcome, sealed, set_aside, tree, upload, wait_until, watch_and_crash,
  with_tool,
}

test "bids are sealed at the deadline, and a second run changes nothing" with scenarios {
  with_tool(() => {
    upload("acme/price", "100")
    upload("acme/draft", "1")
    upload("loose", "?")
    process = start_command(command)
    wait_until(-10s)
    upload("acme/price", "95")
    act(top => top.remove("acme/draft"))
    wait_until(-500ms)
    upload("bolt/plans/a", "just in time")
    expect process.exit_code() is none

    expect process.wait_for_exit(5s) == 0
    expect process.stdout() == """
      "acme": 1 timely, 0 late, 0 unproven, 1 withdrawn
      "bolt": 1 timely, 0 late, 0 unproven, 0 withdrawn
      Sealed 2 bids as of 2027-03-01T09:00:30.000Z.

      """
    expect process.stderr().count("\"loose\" isn't a bidder's folder") == 1

    upload("acme/price", "90")
    expect run_command(command).stdout == process.stdout()
    expect outcome("acme/price") == ("timely", "95")
    expect outcome("acme/draft") == ("withdrawn", none)
    expect outcome("bolt/plans/a") == ("timely", "just in time")
  })
}

test "late changes don't get in, however they're dressed up" with scenarios {
  with_tool(() => {
    for name in ["kept", "changed", "removed", "withdrawn"] { upload("acme/{name}", "early") }
    upload("bolt/annex/old", "early")
    upload("bolt/spare/old", "early")
    process = start_command(command)
    wait_until(-10s)
    act(top => top.rename("acme/withdrawn", "bolt/parked"))
    wait_until(-5s)
    process.signal(:kill)

    wait_until(5s)
    upload("acme/changed", "later")
    upload("acme/new", "later")
    act(top => {
      for path in ["acme/changed", "acme/new"] {
        file_details.set_metadata(top, path, modified: FileTime.of(deadline - 1h))
      }

      top.remove("acme/removed")
      top.rename("bolt/parked", "acme/withdrawn")
      top.rename("bolt/spare", "acme/spare")
    })

    expect run_command(command).exit_code == 0
    expect outcome("acme/kept") == ("timely", "early")
    expect outcome("acme/changed") == ("unproven", "early")
    expect outcome("acme/new") == ("late", none)
    expect outcome("acme/removed") == ("unproven", "early")
    expect outcome("acme/withdrawn") == ("late", none)
    expect outcome("acme/spare/old") == ("unproven", none)
    expect set_aside("acme/spare/old") == "early"
    expect outcome("bolt/annex/old") == ("timely", "early")
    expect outcome("bolt/spare/old") == ("unproven", "early")
  })
}

test "a folder that may have been away at the deadline is unproven" with scenarios {
  with_tool(() => {
    upload("acme/price", "100")
    upload("bolt/price", "200")
    watch_and_crash()
    act(top => top.rename("acme", "away"))
    wait_until(5s)
    act(top => top.rename("away", "acme"))
    expect run_command(command).exit_code == 0
    expect outcome("acme/price") == ("unproven", "100")
    expect outcome("bolt/price") == ("timely", "200")
  })
}

test "a withdrawal that no pass saw is proved by its folder's change time" with scenarios {
  with_tool(() => {
    upload("acme/price", "100")
    watch_and_crash()
    act(top => top.remove("acme/price"))
    wait_until(1m)
    expect run_command(command).exit_code == 0
    expect outcome("acme/price") == ("withdrawn", none)
  })
}

// A folder that's shut by its mode can still be looked up, and one that's denied can't.
fn set_acmes_access(is_allowed: Bool, is_by_mode: Bool) {
  if is_by_mode {
    act(_ => file_details.chmod("inbox/acme", if is_allowed { 0o700 } else { 0o000 }))
  } else {
    main_host().edit_disk(disk => disk.denied = if is_allowed { [] } else { ["inbox/acme"] })
  }
}

test "a file that was seen finished isn't withdrawn by a pass that can't list its folder"
    with scenarios {
  with_tool(() => {
    upload("acme/price", "100")
    main_host().edit_disk(disk => disk.free_bytes = 1 << 20)  // So that it gets no copy yet.
    process = start_command(command)
    wait_until(-200ms)
    is_by_mode = each(true, false)
    set_acmes_access(false, is_by_mode)
    wait_until(-30ms)
    expect process.stderr().contains("\"inbox/acme\": access is denied")
    expect tree("vault/copies").is_empty()

    is_listed_at_close = each(true, false)
    main_host().edit_disk(disk => disk.free_bytes = 1 << 30)
    if is_listed_at_close { set_acmes_access(true, is_by_mode) }
    expect process.wait_for_exit(1m) == 0
    if is_listed_at_close {
      expect outcome("acme/price") == ("timely", "100")
    } else {
      expect outcome("acme/price") == ("unproven", none)
      expect run_command("doubts vault").stdout.contains(`"acme" "price" unreadable has:neither`)
    }
  })
}

test "where Linux won't report writers, only what was copied in time is timely" with scenarios {
  with_tool(() => {
    upload("acme/price", "100")
    act(top => file_details.set_metadata(top, "acme/price", user: 1001))
    main_host().edit_disk(disk => disk.free_bytes = 1 << 20)
    was_copied = each(false, true)
    act(_ => {
      io.make_folders("vault")
      file_details.chown("vault", 1000, none)
    })

    main_host().edit_disk(disk => disk.user = 1000)
    process = start_command(command)
    wait_until(if was_copied { -5s } else { -10ms })
    main_host().edit_disk(disk => disk.free_bytes = 1 << 30)
    expect process.wait_for_exit(1m) == 0
    expect outcome("acme/price") == if was_copied { ("timely", "100") } else { ("unproven", none) }
    if not was_copied { expect_not_seen_finished("acme") }
  })
}

fn expect_not_seen_finished(bidder: Str) {
  receipt = read_file("vault/sealed/{bidder}/receipt.txt") else ""
  expect receipt.contains("It wasn't seen finished before the deadline.")
}

test "what came while the program was stopped is set aside" with scenarios {
  with_tool(() => {
    upload("acme/price", "100")
    watch_and_crash()
    wait_until(-2s)
    upload("acme/price", "90")
    wait_until(1s)
    expect run_command(command).exit_code == 0
    expect outcome("acme/price") == ("unproven", "100")
    expect set_aside("acme/price") == "90"
    expect_not_seen_finished("acme")
  })
}

test "nothing is timely if the program is first started after the deadline" with scenarios {
  with_tool(() => {
    upload("acme/price", "100")
    wait_until(1h)
    expect run_command("inbox vault --deadline 2027-03-01T10:00:01Z").exit_code == 0
    expect outcome("acme/price") == ("unproven", none)
    expect set_aside("acme/price") == "100"
    expect_not_seen_finished("acme")
  })
}

test "a vault that was sealed by older rules reports what its receipts say" with scenarios {
  with_tool(() => {
    for bidder in ["acme", "bolt"] { upload("{bidder}/price", "100") }
    wait_until(1s)
    expect run_command(command).exit_code == 0
    older = (read_file("vault/sealed/acme/receipt.txt") else "").replace(
      "0 timely, 0 late, 1 unproven",
      "1 timely, 0 late, 0 unproven",
    )
    main_host().edit_disk(disk => {
      disk.write_file("vault/sealed/acme/receipt.txt", older)
      disk.denied = ["vault/sealed/bolt/receipt.txt"]
    })

    expect run_command(command).stdout.lines()[..2] == [
      "\"acme\": 1 timely, 0 late, 0 unproven, 0 withdrawn",
      "\"bolt\": 0 timely, 0 late, 1 unproven, 0 withdrawn",
    ]
  })
}

test "mistakes are refused" with scenarios {
  with_tool(() => {
    expect run_command("--help").stdout.contains("usage")
    expect run_command("inbox vault").exit_code == 2
    expect run_command("inbox vault --deadline 2027-03-01T12:00:00").exit_code == 2
    expect run_command("{command} --interval 0s").exit_code == 2
    missing = run_command(command)
    expect (missing.exit_code, missing.stderr)
      == (1, "bidfreeze: \"inbox\": no such file or folder\n")
  })
}

test "a tender that closed long ago is sealed and released, with mistakes on the way"
    with scenarios {
  with_tool(() => {
    upload("acme/price.txt", "100\n")
    upload("Zinc/price.txt", "95\n")
    upload("Zinc/forms/bond.txt", "signed\n")
    upload("the \"best\" firm/price.txt", "90\n")
    upload("loose.txt", "Nobody's.\n")
    write_file("other/acme/price.txt", "1\n")
    long_ago = "--deadline 2020-01-01T13:00:00+01:00"
    closed = run_command("inbox vault {long_ago}")
    expect closed.exit_code == 0 and closed.stderr.contains("loose.txt")
    expect closed.stdout == """
      "Zinc": 0 timely, 2 late, 0 unproven, 0 withdrawn
      "acme": 0 timely, 1 late, 0 unproven, 0 withdrawn
      "the \\x22best\\x22 firm": 0 timely, 1 late, 0 unproven, 0 withdrawn
      Sealed 3 bids as of 2020-01-01T12:00:00.000Z.

      """

    for (line, exit_code, word) in [
      ("other vault {long_ago}", 1, "another"),
      ("inbox inbox/vault {long_ago}", 1, "inside"),
      ("inbox other {long_ago}", 1, "empty"),
      ("rule vault late --take none --by Clerk --why 'It was late.'", 2, "WHICH"),
      ("release vault", 2, "OUT"),
    ] {
      run = run_command(line)
      expect (run.exit_code, run.stdout) == (exit_code, "") and run.stderr.contains(word)
    }

    released = run_command("release vault panel/round1/out")
    expect released.exit_code == 0
    expect released.stdout == """
      "Zinc": 0 timely, 0 by ruling
      "acme": 0 timely, 0 by ruling
      "the \\x22best\\x22 firm": 0 timely, 0 by ruling
      Released 3 bids.

      """
  })
}

// Leaves one file with a provisional copy that has changed late, and one that was seen finished
// while the vault was too full to copy it.
fn crash_and_pass_the_deadline() {
  upload("acme/price", "100")
  process = start_command(command)
  wait_until(-10s)
  main_host().edit_disk(disk => disk.free_bytes = 1 << 20)
  upload("bolt/plans/price", "200")
  wait_until(-5s)
  process.signal(:kill)
  main_host().edit_disk(disk => disk.free_bytes = 1 << 30)
  wait_until(1s)
  upload("acme/price", "90")
  act(top => top.sync_tree())
  act(_ => io.sync_parent("inbox"))
}

const last_operation = 400

test "a crash at any point of the close loses nothing" with scenarios {
  set_time_limit(120s)
  with_tool(() => {
    crash_and_pass_the_deadline()
    operation = each(1..=last_operation)
    is_power_cut = each(false, true)
    process = start_command(command)
    (_, crash) = sim.pause_at_file_operation(
      operation,
      1m,
      () => process.wait_for_exit(1m),
      _ => {
        if is_power_cut { power_loss() } else { process.signal(:kill) }
      },
    )
    if operation == last_operation { expect crash is none }

    // Both bids are sealed, or neither.
    expect (sealed("acme/price"), sealed("bolt/plans/price")) is (none, none)
      | (some("100"), some("200"))
    expect run_command(command).exit_code == 0
    power_loss()
    expect outcome("acme/price") == ("unproven", "100")
    expect outcome("bolt/plans/price") == ("timely", "200")
  })
}

test "a change at any point of the close doesn't get in" with scenarios {
  set_time_limit(120s)
  with_tool(() => {
    crash_and_pass_the_deadline()
    operation = each(1..=last_operation)
    (run, change) = sim.pause_at_file_operation(
      operation,
      1m,
      () => run_command(command),
      _ => { upload("bolt/plans/price", "199") },
    )
    if operation == last_operation { expect change is none }
    expect run.exit_code == 0
    expect outcome("bolt/plans/price") is ("late", none)
      | ("unproven", none)
      | ("timely", some("200"))
  })
}

test "a disk error at any point of the close costs nobody a timely file" with scenarios {
  set_time_limit(120s)
  with_tool(() => {
    crash_and_pass_the_deadline()
    call = each(0..=last_operation)
    main_host().edit_disk(disk => disk.failing_calls = [call])
    _ = run_command(command)
    was_reached = main_host().edit_disk(disk => replace(edit disk.failing_calls, []).is_empty())
    if call == last_operation { expect not was_reached }
    expect run_command(command).exit_code == 0
    expect outcome("acme/price") == ("unproven", "100")
    expect outcome("bolt/plans/price") == ("timely", "200")
  })
}

test "a full vault delays the seal, and the closing pass still stands" with scenarios {
  with_tool(() => {
    crash_and_pass_the_deadline()
    upload("bolt/plans/late", "1")
    main_host().edit_disk(disk => disk.free_bytes = 1 << 20)
    refused = run_command(command)
    expect refused.exit_code == 1 and refused.stderr.contains("\"bolt/plans/price\" couldn't be")
    expect sealed("acme/price") is none

    main_host().edit_disk(disk => disk.free_bytes = 1 << 30)
    upload("bolt/late", "1")
    expect run_command(command).exit_code == 0
    expect outcome("bolt/plans/price") == ("timely", "200")
  })
}

test "a slow disk doesn't delay the closing pass" with scenarios {
  with_tool(() => {
    upload("acme/price", "100")
    process = start_command(command)
    wait_until(-3s)
    set_disk_fault(:slow(20s))
    upload("bolt/price", "200")
    wait_until(1s)
    upload("acme/price", "90")
    expect process.wait_for_exit(1h) == 0
    expect outcome("acme/price") == ("timely", "100")
    expect outcome("bolt/price") == ("timely", "200")
  })
}

test "a second run gives way to the first" with scenarios {
  with_tool(() => {
    upload("acme/price", "100")
    first = start_command(command)
    wait_until(-10s)
    second = run_command(command)
    expect second.exit_code == 1 and second.stderr.contains("another run")
    expect first.wait_for_exit(1m) == 0
    expect outcome("acme/price") == ("timely", "100")
  })
}

test "a copy that the vault has lost isn't replaced by a rival's" with scenarios {
  with_tool(() => {
    upload("acme/price", "100")
    watch_and_crash()
    main_host().run_function(() => io.remove_tree("vault/copies"))
    upload("bolt/price", "200")
    refused = run_command(command)
    expect sealed("acme/price") is none
    expect refused.exit_code == 1 and refused.stderr.contains("has lost 1 of its copies")
  })
}

// This is the repair that README.md gives.
test "a lost copy's number can be found by putting empty files in the gaps" with scenarios {
  with_tool(() => {
    upload("acme/price", "100")
    upload("bolt/price", "2000")
    watch_and_crash()
    main_host().run_function(() => io.remove("vault/copies/1"))
    for number in 1..=5 { write_file("vault/copies/{number}", "") }
    refused = run_command(command)
    expect refused.exit_code == 1 and refused.stderr.contains("copy number 1 is damaged")
    expect tree("vault/copies").map(((name, _)) => name) == ["0", "1"]

    write_file("vault/copies/1", "2000")
    expect run_command(command).exit_code == 0
    expect outcome("bolt/price") == ("timely", "2000")
  })
}

type Damage = removed | cut_short | overwritten | added_to | swapped

fn damage_copy(number: Size, damage: Damage) {
  main_host().run_function(() => {
    copies = io.Folder.open_to_edit("vault/copies")
    name = "{number}"
    if damage != :removed { file_details.set_metadata(copies, name, mode: 0o600) }
    match damage {
      :removed => copies.remove(name)
      :cut_short => copies.open_to_write(name).resize(1)
      :overwritten => copies.open_to_write(name).write_at(0, "9")
      :added_to => copies.open_to_write(name).add("0")
      :swapped => _ = copies.swap("0", "1")
    }
  })
}

test "whatever befalls the vault's copies, no bid is sealed with other bytes" with scenarios {
  with_tool(() => {
    upload("acme/price", "100")
    upload("bolt/price", "200")
    var process = start_command(command)
    wait_until(-10s)
    is_restarted = each(false, true)
    if is_restarted { process.signal(:kill) }
    number = each(0, 1)
    damage = each(Damage.all)
    damage_copy(number, damage)
    upload("cork/price", "300")
    if is_restarted { process = start_command(command) }

    expect process.wait_for_exit(1m) == 1
    for bidder in ["acme", "bolt", "cork"] { expect sealed("{bidder}/price") is none }

    // Once the copies are put back, the same command finishes.
    main_host().run_function(() => {
      for at, contents in ["100", "200"] {
        io.remove("vault/copies/{at}")
        io.save("vault/copies/{at}", contents)
      }
    })

    expect run_command(command).exit_code == 0
    expect outcome("acme/price") == ("timely", "100")
    expect outcome("bolt/price") == ("timely", "200")
    expect outcome("cork/price") == ("timely", "300")
  })
}

test "bids aren't sealed from an inbox that has been replaced" with scenarios {
  with_tool(() => {
    upload("acme/price", "100")
    process = start_command(command)
    wait_until(-10s)
    act(_ => io.rename("inbox", "old"))
    upload("acme/price", "95")
    expect process.wait_for_exit(1m) == 1
    expect process.stderr().contains("the inbox has been replaced")
    expect sealed("acme/price") is none
  })
}

type Replacement = moved | removed | swapped | relinked

fn replace_inbox(how: Replacement) {
  act(_ => {
    io.make_folders("new")
    match how {
      :moved => io.rename("inbox", "old")
      :removed => io.remove_tree("inbox")
      :swapped => _ = io.swap("inbox", "new")
      :relinked => {
        io.remove("inbox")
        file_details.make_symlink("new", "inbox")
      }
    }
  })
}

test "however the inbox is replaced before the deadline, nothing stale is sealed" with scenarios {
  with_tool(() => {
    how = each(Replacement.all)
    upload("acme/price", "100")
    if how == :relinked {
      act(_ => {
        io.rename("inbox", "old")
        file_details.make_symlink("old", "inbox")
      })
    }

    process = start_command(command)
    wait_until(each(-20s, -1500ms, -100ms))
    replace_inbox(how)
    upload("acme/price", "95")
    expect process.wait_for_exit(1m) == 1
    expect sealed("acme/price") is none
  })
}

test "the agency may take the inbox away to close the bidding" with scenarios {
  with_tool(() => {
    upload("acme/price", "100")
    process = start_command(command)
    is_held_up = each(false, true)
    wait_until(-60ms)  // The fake disk takes long enough that it's replaced in the last 50 ms.
    if is_held_up { main_host().pause(1s) }
    replace_inbox(:moved)
    upload("acme/price", "95")
    expect process.wait_for_exit(1m) == 0
    expect outcome("acme/price") == ("timely", "100")
    expect process.stderr().contains("warning: the inbox has been replaced")
  })
}
