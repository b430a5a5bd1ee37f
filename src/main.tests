// These tests run the real main on a simulated machine.
import file_details
import system { FileTime }
import server/scenarios { read_file, run_command, start_command }
import ./tender { act, command, deadline, outcome, upload, wait_until, watch_and_crash }

fn with_tool(scene: fn()) { scenarios.run(main, autostart: false, scene) }

test "bids are sealed at the deadline, and a second run changes nothing" with scenarios {
  with_tool(() => {
    upload("acme/price", "100")
    upload("acme/draft", "1")
    upload("loose", "?")
    process = start_command(command)
    wait_until(-10s)
    upload("acme/price", "95")
    act(top => top.remove("acme/draft"))
    wait_until(-200ms)
    upload("bolt/plans/a", "just in time")
    expect process.exit_code() is none

    expect process.wait_for_exit(5s) == 0
    expect process.stdout() == """
      "acme": 1 timely, 0 late, 0 unproven, 1 withdrawn
      "bolt": 1 timely, 0 late, 0 unproven, 0 withdrawn
      Sealed 2 bids as of 2027-03-01T09:00:30.000Z.

      """
    expect process.stderr().count("\"loose\" isn't a bidder's folder") == 1

    upload("acme/price", "90")
    expect run_command(command).stdout == process.stdout()
    expect outcome("acme/price") == ("timely", "95")
    expect outcome("acme/draft") == ("withdrawn", none)
    expect outcome("bolt/plans/a") == ("timely", "just in time")
  })
}

test "late changes don't get in, however they're dressed up" with scenarios {
  with_tool(() => {
    for name in ["kept", "changed", "removed", "withdrawn"] { upload("acme/{name}", "early") }
    upload("bolt/annex/old", "early")
    upload("bolt/spare/old", "early")
    process = start_command(command)
    wait_until(-10s)
    act(top => top.rename("acme/withdrawn", "bolt/parked"))
    wait_until(-5s)
    process.signal(:kill)

    wait_until(5s)
    upload("acme/changed", "later")
    upload("acme/new", "later")
    act(top => {
      for path in ["acme/changed", "acme/new"] {
        file_details.set_metadata(top, path, modified: FileTime.of(deadline - 1h))
      }

      top.remove("acme/removed")
      top.rename("bolt/parked", "acme/withdrawn")
      top.rename("bolt/spare", "acme/spare")
    })

    expect run_command(command).exit_code == 0
    expect outcome("acme/kept") == ("timely", "early")
    expect outcome("acme/changed") == ("unproven", "early")
    expect outcome("acme/new") == ("late", none)
    expect outcome("acme/removed") == ("unproven", "early")
    expect outcome("acme/withdrawn") == ("late", none)
    expect outcome("acme/spare/old") == ("unproven", none)
    expect read_file("vault/sealed/acme/set-aside/spare/old") == "early"
    expect outcome("bolt/annex/old") == ("timely", "early")
    expect outcome("bolt/spare/old") == ("unproven", "early")
  })
}

test "a folder that may have been away at the deadline is unproven" with scenarios {
  with_tool(() => {
    upload("acme/price", "100")
    upload("bolt/price", "200")
    watch_and_crash()
    act(top => top.rename("acme", "away"))
    wait_until(5s)
    act(top => top.rename("away", "acme"))
    expect run_command(command).exit_code == 0
    expect outcome("acme/price") == ("unproven", "100")
    expect outcome("bolt/price") == ("timely", "200")
  })
}

test "a withdrawal that no pass saw is proved by its folder's change time" with scenarios {
  with_tool(() => {
    upload("acme/price", "100")
    watch_and_crash()
    act(top => top.remove("acme/price"))
    wait_until(1m)
    expect run_command(command).exit_code == 0
    expect outcome("acme/price") == ("withdrawn", none)
  })
}

test "mistakes are refused" with scenarios {
  with_tool(() => {
    expect run_command("--help").stdout.contains("usage")
    expect run_command("inbox vault").exit_code == 2
    expect run_command("inbox vault --deadline 2027-03-01T12:00:00").exit_code == 2
    expect run_command("{command} --interval 0s").exit_code == 2
    missing = run_command(command)
    expect (missing.exit_code, missing.stderr)
      == (1, "bidfreeze: \"inbox\": no such file or folder\n")
  })
}
