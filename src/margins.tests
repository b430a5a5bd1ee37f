// Bidders finish their uploads shortly before the deadline, on a simulated machine.
import server/scenarios { start_command }
import ./main
import ./tender { act, command, outcome, upload, wait_until }

// Writes a price for each bidder, and keeps the files open until `closed`.
fn upload_slowly(bidders: [Text], written: Duration, closed: Duration) {
  wait_until(written)
  act(top => {
    var files = bidders.map(bidder => {
      top.make_folders(bidder, durable: false)
      top.open_to_write("{bidder}/price", durable: false)
    })

    for file in files { file.add("100") }
    wait_until(closed)
    for file in take files { file.close() }
  })
}

test "an upload that's open during a pass is timely if it's closed 0.8 s early" with scenarios {
  scenarios.run(main.main, autostart: false, () => {
    upload("bolt/price", "200")
    process = start_command(command)
    upload_slowly(["acme"], -1200ms, -800ms)
    expect process.wait_for_exit(1m) == 0
    expect outcome("acme/price") == ("timely", "100")
  })
}
