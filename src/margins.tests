// Bidders finish their uploads shortly before the deadline, on a simulated machine.
import server/scenarios { main_host, set_disk_fault, start_command }
import ./tender { act, command, outcome, set_aside, upload, wait_until, with_tool }

// Writes a price for each bidder, and keeps the files open until `closed`.
fn upload_slowly(bidders: [Text], written: Duration, closed: Duration) {
  wait_until(written - 20ms)  // The fake disk takes a few milliseconds to make the files.
  act(top => {
    var files = bidders.map(bidder => {
      top.make_folders(bidder, durable: false)
      top.open_to_write("{bidder}/price", durable: false)
    })

    wait_until(written)
    for file in files { file.add("100") }
    wait_until(closed)
    for file in take files { file.close() }
  })
}

test "an upload that's open during a pass is timely if it's closed 0.8 s early" with scenarios {
  with_tool(() => {
    upload("bolt/price", "200")
    process = start_command(command)
    upload_slowly(["acme"], -1200ms, -800ms)
    expect process.wait_for_exit(1m) == 0
    expect outcome("acme/price") == ("timely", "100")
  })
}

table Interval | option: Str {
  usual        | ""
  brisk        | " --interval 700ms"
  ten_seconds  | " --interval 10s"
  an_hour      | " --interval 1h"
}

// What a rival can do to the program: spoil its watch, or keep the vault's disk busy.
type Trouble = nothing | no_watch | slow_vault
type Milliseconds = Int where 0 <= it <= 2500

const twins: List<Text> = ["acme", "zinc"]

test "a file that's closed half a second early is timely, and a later one is at least set aside" (
  interval: Interval,
  trouble: Trouble,
  closed_early_by: Milliseconds,
  open_for: Milliseconds,
) with scenarios {
  set_time_limit(120s)
  with_tool(() => {
    if trouble == :no_watch { main_host().edit_disk(disk => disk.max_watches = 0) }
    upload("bolt/price", "200")
    wait_until(-8s)
    process = start_command(command + interval.option)
    wait_until(-6s)
    if trouble == :slow_vault { set_disk_fault(:slow(20s), optional: true) }
    upload("bolt/price", "199")

    closed = Duration.from_ms(-closed_early_by)
    upload_slowly(twins, closed - Duration.from_ms(open_for + 10), closed)
    wait_until(1s)
    set_disk_fault(:ok)
    expect process.wait_for_exit(1h) == 0

    expect outcome("acme/price") == outcome("zinc/price")
    if closed_early_by >= 500 or outcome("acme/price").0 == "timely" {
      expect outcome("acme/price") == ("timely", "100")
    } else {
      expect outcome("acme/price") == ("unproven", none)
      expect set_aside("acme/price") == "100"
    }
  })
}
