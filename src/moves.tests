// These tests move the deadline, with the real main on a simulated machine.
import io
import sim
import time
import server/scenarios {
  CommandResult, main_host, power_loss, read_file, run_command, start_command, wait,
}
import ./tender {
  act, command, deadline, outcome, tree, upload, wait_until, watch_and_crash, with_tool,
}

// These take offsets from the first deadline.
fn closing_at(offset: Duration) -> Text { "inbox vault --deadline {deadline + offset}" }
fn moving(from: Duration, to: Duration) -> Text { "{closing_at(to)} --was {deadline + from}" }

// The simulated machine doesn't list its file systems.
const warning =
  "bidfreeze: warning: can't tell whether the inbox's file system keeps honest change times\n"

// It lives long enough to copy what has just been uploaded.
fn run_and_kill(line: Str) {
  process = start_command(line)
  wait(2s)
  expect process.exit_code() is none
  process.signal(:kill)
}

// Checks the lines between a receipt's name and its totals. Returns when each move was made.
fn check_moves(bidder: Str, offsets: [Duration]) -> List<Moment> {
  lines = (read_file("vault/sealed/{bidder}/receipt.txt") else "").lines().map(line => copy line)
  expect lines[1] == "Deadline: {deadline + offsets[offsets.size - 1]}"
  expect lines[offsets.size + 1].starts_with("Files: ")
  List.filled_by(offsets.size - 1, at => {
    start = "Moved from {deadline + offsets[at]} to {deadline + offsets[at + 1]} at "
    made = lines[at + 2].strip_prefix(start) else panic("it's another move")
    time.parse(made) else panic("it's no time")
  })
}

fn expect_refused(line: Str, words: Str) {
  before = tree("vault")
  run = run_command(line)
  expect (run.exit_code, run.stdout) == (1, "") and run.stderr.contains(words)
  expect tree("vault") == before
}

test "an extension keeps the copies and withdrawals, even if the old deadline went by"
    with scenarios {
  with_tool(() => {
    upload("acme/price", "100")
    upload("bolt/old", "regret")
    var process = start_command(command)
    wait_until(-10s)
    act(top => top.remove("bolt/old"))
    wait_until(-2s)
    process.signal(:kill)

    is_prompt = each(true, false)
    if is_prompt { process = start_command(moving(0s, 5s)) }
    wait_until(1s)
    upload("acme/price", "90")
    upload("crane/price", "80")
    wait_until(2s)
    if not is_prompt { process = start_command(moving(0s, 5s)) }
    expect process.wait_for_exit(1m) == 0
    expect process.stdout() == """
      "acme": 1 timely, 0 late, 0 unproven, 0 withdrawn
      "bolt": 0 timely, 0 late, 0 unproven, 1 withdrawn
      "crane": 1 timely, 0 late, 0 unproven, 0 withdrawn
      Sealed 3 bids as of 2027-03-01T09:00:35.000Z.

      """
    expect outcome("acme/price") == ("timely", "90")

    as_sealed = tree("vault")
    for again in [moving(0s, 5s), closing_at(5s)] {
      expect run_command(again) == CommandResult { stdout: process.stdout(), stderr: warning }
      expect tree("vault") == as_sealed
    }

    asked = deadline + if is_prompt { -2s } else { 2s }
    expect run_command("release vault out").exit_code == 0
    for bidder in ["acme", "bolt", "crane"] {
      expect asked <= check_moves(bidder, [0s, 5s])[0] < asked + 100ms
      expect read_file("out/{bidder}/receipt.txt") == read_file("vault/sealed/{bidder}/receipt.txt")
    }
  })
}

test "a deadline that's brought forward is the one that counts" with scenarios {
  with_tool(() => {
    upload("acme/price", "100")
    run_and_kill(closing_at(1h))
    wait_until(-4s)
    process = start_command(moving(1h, 0s))
    wait_until(-100ms)
    expect process.exit_code() is none
    expect process.wait_for_exit(1s) == 0
    expect outcome("acme/price") == ("timely", "100")
    _ = check_moves("acme", [1h, 0s])
  })
}

test "each move is recorded once, and only the vault's own deadline can be moved" with scenarios {
  with_tool(() => {
    upload("acme/price", "100")
    for line in [command, moving(0s, 20s), moving(0s, 20s), closing_at(20s)] { run_and_kill(line) }
    for wrong in [command, moving(0s, 10s), moving(10s, 20s)] {
      expect_refused(wrong, "another deadline, 2027-03-01T09:00:50.000Z")
    }

    expect run_command(moving(20s, 10s)).exit_code == 0
    expect check_moves("acme", [0s, 20s, 10s]).is_sorted()
  })
}

test "a move that was undone can be made again" with scenarios {
  with_tool(() => {
    upload("acme/price", "100")
    for line in [command, moving(0s, 5s), moving(5s, 0s)] { run_and_kill(line) }
    expect run_command(moving(0s, 5s)).exit_code == 0
    _ = check_moves("acme", [0s, 5s, 0s, 5s])
  })
}

test "a vault that's in use isn't moved" with scenarios {
  with_tool(() => {
    upload("acme/price", "100")
    first = start_command(command)
    wait_until(-10s)
    expect_refused(moving(0s, 1h), "another run")
    expect first.wait_for_exit(11s) == 0
    _ = check_moves("acme", [0s])
  })
}

test "a new vault isn't moved or made, and a sealed one isn't moved" with scenarios {
  with_tool(() => {
    upload("acme/price", "100")
    wait_until(1s)
    expect run_command(moving(0s, 1h)) == CommandResult {
      exit_code: 1,
      stderr: warning + "bidfreeze: the vault is new, so it has no deadline to move\n",
    }

    expect not main_host().run_function(() => io.exists("vault"))
    act(_ => io.make_folders("vault"))
    expect_refused(moving(0s, 1h), "is new")

    first = run_command(command)
    expect first.exit_code == 0
    for wrong in [moving(0s, 1h), moving(1h, 0s)] {
      expect_refused(wrong, "is sealed, so its deadline stays at 2027-03-01T09:00:30.000Z")
    }

    expect_refused(closing_at(1h), "another deadline, 2027-03-01T09:00:30.000Z")
    expect run_command(command) == CommandResult { stdout: first.stdout, stderr: warning }
  })
}

test "a vault that has saved its closing pass isn't moved" with scenarios {
  with_tool(() => {
    upload("acme/price", "100")
    main_host().edit_disk(disk => disk.free_bytes = 1 << 20)
    expect run_command(command).stderr.contains("nothing is sealed yet")
    expect_refused(moving(0s, 1h), "has saved its closing pass")
  })
}

test "a move isn't made with another limit or inbox, or while a copy is lost" with scenarios {
  with_tool(() => {
    upload("acme/price", "100")
    upload("acme/plan", "a long bridge")
    run_and_kill("{command} --max-bid 5")
    right = "{moving(0s, 5s)} --max-bid 5"
    expect_refused(moving(0s, 5s), "another limit, --max-bid 5")
    act(_ => io.make_folders("other"))
    expect_refused(right.replace("inbox", "other"), "another inbox")
    act(_ => io.rename("vault/copies/0", "mislaid"))
    expect_refused(right, "has lost 1 of its copies")

    act(_ => io.rename("mislaid", "vault/copies/0"))
    expect run_command(right).exit_code == 0
    expect outcome("acme/price") == ("timely", "100")
    expect outcome("acme/plan") == ("unproven", none)
  })
}

test "a wrong --was exits with 2" with scenarios {
  with_tool(() => {
    upload("acme/price", "100")
    watch_and_crash()
    before = tree("vault")
    for wrong in [
      "{closing_at(5s)} --was noon",
      "{closing_at(5s)} --was 2027-03-01T09:00:30",
      "{command} --was 2027-03-01T10:00:30+01:00",
      "doubts vault --was {deadline}",
      "rule vault 1 --take none --by Clerk --why Late. --was {deadline}",
      "release vault out --was {deadline}",
    ] {
      run = run_command(wrong)
      expect (run.exit_code, run.stdout) == (2, "") and run.stderr.contains("--was")
    }

    expect run_command("inbox vault --was {deadline}").exit_code == 2
    expect tree("vault") == before
  })
}

type Change = rewritten | withdrawn | finished | moved_in

test "the deadline isn't moved back past a change that the vault has noted" with scenarios {
  with_tool(() => {
    upload("acme/price", "100")
    upload("bolt/annex/plan", "bridge")
    change = each(Change.all)
    var writer: io.File? = main_host().run_function(() => io.open_to_write("inbox/acme/slow"))
    process = start_command(closing_at(1h))
    wait_until(1s)
    match change {
      :rewritten => upload("acme/price", "90")
      :withdrawn => act(top => top.remove("acme/price"))
      :finished => main_host().run_function(() => (writer.take() else panic("it's open")).close())
      :moved_in => act(top => top.rename("bolt/annex", "acme/annex"))
    }

    wait_until(5s)
    process.signal(:kill)
    expect_refused(moving(1h, 0s), "its deadline, 2027-03-01T10:00:30.000Z, can only move to after")
  })
}

test "it's moved back to a time that has gone by, if nothing was noted since" with scenarios {
  with_tool(() => {
    for name in ["kept", "changed", "removed"] { upload("acme/{name}", "early") }
    run_and_kill(closing_at(1h))
    wait_until(1s)
    if each(false, true) { run_and_kill(closing_at(1h)) }
    upload("acme/changed", "later")
    upload("acme/new", "later")
    act(top => top.remove("acme/removed"))
    wait_until(each(1m, 2h))

    expect run_command(moving(1h, 0s)).exit_code == 0
    expect outcome("acme/kept") == ("timely", "early")
    expect outcome("acme/changed") == ("unproven", "early")
    expect outcome("acme/removed") == ("unproven", "early")
    expect outcome("acme/new") == ("late", none)
    _ = check_moves("acme", [1h, 0s])
  })
}

// Leaves a vault that has been moved once, to 5 s. Its one copy is all that's left of its file.
fn prepare_second_move() {
  upload("acme/price", "100")
  for line in [command, moving(0s, 5s)] { run_and_kill(line) }
  wait_until(11s)
  upload("acme/price", "90")
  act(top => top.sync_tree())
  act(_ => io.sync_parent("inbox"))
}

// The vault has to be at one deadline or the other, with just the moves that lead there.
fn check_whole_or_not_at_all() -> Bool {
  is_moved = run_command(closing_at(1h)).stderr.contains("deadline, {deadline + 10s}")
  if each(false, true) {
    expect run_command(moving(5s, 10s)).exit_code == 0
    _ = check_moves("acme", [0s, 5s, 10s])
  } else {
    expect run_command(closing_at(if is_moved { 10s } else { 5s })).exit_code == 0
    _ = check_moves("acme", [0s, 5s, 10s][..if is_moved { 3 } else { 2 }])
  }

  expect outcome("acme/price") == ("unproven", "100")
  is_moved
}

// The move has been saved by then. The tests of the close go on from there.
const last_operation = 60

test "a crash at any point of a move leaves all of it or none" with scenarios {
  set_time_limit(120s)
  with_tool(() => {
    prepare_second_move()
    operation = each(1..=last_operation)
    is_power_cut = each(false, true)
    process = start_command(moving(5s, 10s))
    (_, crash) = sim.pause_at_file_operation(
      operation,
      1m,
      () => process.wait_for_exit(1m),
      _ => {
        if is_power_cut { power_loss() } else { process.signal(:kill) }
      },
    )
    expect crash is not none
    is_moved = check_whole_or_not_at_all()
    if operation == 1 { expect not is_moved }
    if operation == last_operation { expect is_moved }
  })
}

test "so does a disk error" with scenarios {
  set_time_limit(120s)
  with_tool(() => {
    prepare_second_move()
    call = each(0..=last_operation)
    main_host().edit_disk(disk => disk.failing_calls = [call])
    run = run_command(moving(5s, 10s))
    is_moved = check_whole_or_not_at_all()
    if run.exit_code == 0 or call == last_operation { expect is_moved }
  })
}

test "of two moves at once, just one is made" with scenarios {
  set_time_limit(120s)
  with_tool(() => {
    prepare_second_move()
    first = start_command(moving(5s, 10s))
    (first_code, second) = sim.pause_at_file_operation(
      each(1..=last_operation),
      1m,
      () => first.wait_for_exit(1m),
      _ => run_command(moving(5s, 8s)).exit_code,
    )
    expect (first_code, second) is (some(0), some(1)) | (some(1), some(0))
    _ = check_moves("acme", [0s, 5s, if first_code == 0 { 10s } else { 8s }])
  })
}
