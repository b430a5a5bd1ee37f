// A rival's large file is being copied while others act, on a simulated machine. The fake disk
// takes 2 ms to read each MiB.
import server/scenarios { run_command, start_command }
import ./main
import ./tender { act, close_around, command, outcome, upload, wait_until }

fn upload_large(mebibytes: Int) {
  upload("cork/large", "start")
  act(top => {
    file = top.open_to_write("cork/large", durable: false)
    file.resize(mebibytes << 20)
    file.close()
  })
}

test "a rival's large file hides neither an upload nor a withdrawal" with scenarios {
  set_time_limit(120s)
  scenarios.run(main.main, autostart: false, () => {
    upload("bolt/price", "200")
    process = start_command(command)
    wait_until(-540ms)
    upload_large(200)
    wait_until(-420ms)
    upload("acme/price", "100")
    act(top => top.remove("bolt/price"))
    close_around(process, 1, () => {
      upload("acme/price", "90")
      upload("bolt/note", "late")
      act(top => top.remove("cork/large"))
    })

    expect outcome("acme/price") == ("unproven", "100")
    expect outcome("bolt/price") == ("withdrawn", none)
  })
}
