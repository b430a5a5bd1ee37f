// Bidders act while the real main is closing the tender, on a simulated machine.
import file_details
import system { FileTime }
import server/scenarios { HostProcess, start_command, wait }
import ./tender {
  act, close_around, command, deadline, miss_the_last_passes, outcome, set_aside, upload,
  wait_until, with_tool,
}
import ./subpaths

const twins: List<Text> = ["acme", "bolt"]

// Any of these may be a file or a folder.
table Spot | path: Str {
  a        | "a"
  b        | "b"
  a_x      | "a/x"
  a_y      | "a/y"
  b_x      | "b/x"
}

// There's no step for a hard link, which Linux doesn't report under the file's old name.
type Step = write(Spot) | backdate(Spot) | remove(Spot) | move(Spot, Spot)
type Steps = List<Step> where it.size <= 4

// Each of the twins takes the steps in its own folder. One that the system refuses does nothing.
fn play(steps: [Step], label: Str) {
  for index, step in steps {
    act(
      top => for bidder in twins {
        home = top.subfolder(bidder)
        match step {
          :write(spot) => {
            top.make_folders(subpaths.parent("{bidder}/{spot.path}"), durable: false)
            file = home.open_to_write(spot.path, durable: false)
            file.write_at(0, "{label}{index}")
            file.close()
          }
          :backdate(spot) => {
            file_details.set_metadata(home, spot.path, modified: FileTime.of(deadline - 1h))
          }
          :remove(spot) => home.remove_tree(spot.path, durable: false)
          :move(from, to) => home.rename(from.path, to.path, durable: false)
        } catch _ {}
      }
    )
  }
}

fn open_tender() -> HostProcess {
  for bidder in twins {
    for path in ["a/x", "a/y", "b"] { upload("{bidder}/{path}", "ok") }
  }

  start_command(command)
}

// The closing pass takes fewer file operations than this, so the last come after it.
const last_operation = 30

type Operation = Int where 1 <= it <= last_operation

test "a rewrite during the closing pass costs the first bidder what it costs the last"
    with scenarios {
  with_tool(() => {
    operation = each(1..=last_operation)
    close_around(open_tender(), operation, () => play([:write(:b)], "l"))
    expect outcome("acme/b") == outcome("bolt/b")
    if operation == 1 { expect outcome("acme/b") == ("unproven", "ok") }
    if operation == last_operation { expect outcome("acme/b") == ("timely", "ok") }
    expect outcome("acme/a/x") == ("timely", "ok")
  })
}

test "a late change to a folder only casts doubt on its files if the one above changed too"
    with scenarios {
  with_tool(() => {
    did_both_change = each(false, true)
    close_around(open_tender(), each(1..=20), () => {
      play([:backdate(:a)], "l")
      if did_both_change { play([:remove(:b)], "l") }
    })

    for bidder in twins {
      expect outcome("{bidder}/a/x") == (if did_both_change { "unproven" } else { "timely" }, "ok")
    }
  })
}

test "late removals from a folder and the one above cast the same doubt for everyone"
    with scenarios {
  with_tool(() => {
    close_around(open_tender(), each(1..=20), () => play([:remove(:a_y), :remove(:b)], "l"))
    for bidder in twins { expect outcome("{bidder}/a/x") == ("unproven", "ok") }
  })
}

// The fake disk's writes take no time. But the end of a long one looks just like this: a writer
// closes the file after the deadline, and its stamp is from before.
test "a write that ends during the closing pass is unproven, for the first bidder and the last"
    with scenarios {
  with_tool(() => {
    process = open_tender()
    wait_until(-200ms)
    miss_the_last_passes()
    play([:write(:b)], "u")
    close_around(process, each(1..=20), () => {
      act(top => for bidder in twins { top.open_to_write("{bidder}/b", durable: false).close() })
    })

    for bidder in twins {
      expect outcome("{bidder}/b") == ("unproven", "ok")
      expect set_aside("{bidder}/b") == "u0"
    }
  })
}

// Touching the folder has the second look replace all that the closing pass saw there.
test "a writer can't slip away between the closing pass and the second look" with scenarios {
  with_tool(() => {
    process = open_tender()
    wait_until(-20ms)
    play([:backdate(:a)], "u")
    close_around(process, each(1..=last_operation), () => {
      act(top => top.open_to_write("bolt/a/x", durable: false).close())
    })

    expect outcome("bolt/a/x") == ("unproven", "ok")
    expect outcome("bolt/a/y") == ("timely", "ok")
  })
}

test "bidders who act alike during the close fare alike" (
  watched: Steps,
  withdrawn: Spot?,
  late: Steps,
  operation: Operation,
) with scenarios {
  set_time_limit(120s)
  with_tool(() => {
    process = open_tender()
    wait(2s)
    play(watched, "w")
    wait_until(-500ms)
    if withdrawn is some(spot) { play([:remove(spot)], "u") }
    close_around(process, operation, () => play(late, "l"))
    for spot in Spot.all {
      expect outcome("acme/{spot.path}") == outcome("bolt/{spot.path}")
    }
  })
}

// What may keep a write's end from being reported.
type Mishap = nothing | stopped | suspended | no_watches | hard_link

test "a file is timely just if it was seen finished, whatever befalls the watch" with scenarios {
  with_tool(() => {
    mishap = each(Mishap.all)
    was_seen = each(false, true)
    if mishap == :no_watches {
      scenarios.main_host().edit_disk(disk => disk.max_watches = 0)
    }

    var process = open_tender()
    large = "x".repeat(5_000_000)
    wait_until(-700ms)
    if not was_seen { miss_the_last_passes() }
    upload("acme/large", large)
    upload("acme/small", "ok")
    if mishap == :hard_link {
      act(top => file_details.make_hard_link_in(top, "acme/large", "elsewhere"))
    }

    wait_until(-200ms)
    if mishap == :suspended { scenarios.main_host().pause(1s) }
    if mishap == :stopped {
      process.signal(:kill)
      wait_until(1s)
      process = start_command(command)
    }

    expect process.wait_for_exit(1m) == 0
    (mark, contents) = outcome("acme/large")
    expect (mark, contents?.size)
      == if was_seen { ("timely", large.size) } else { ("unproven", none) }
    expect outcome("acme/small") == if was_seen { ("timely", "ok") } else { ("unproven", none) }
    expect process.stderr().contains("wasn't fully watched")
      == (mishap is not :nothing | :hard_link)
  })
}

test "without a watch, the bids are still sealed, with a warning" with scenarios {
  with_tool(() => {
    scenarios.main_host().edit_disk(disk => disk.max_watches = each(0, 2))
    process = open_tender()
    expect process.wait_for_exit(1m) == 0
    expect process.stderr().count("the inbox can't be watched") == 1
    expect outcome("acme/b") == ("timely", "ok")
  })
}
