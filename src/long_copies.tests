// A rival's large file is being copied while others act, on a simulated machine. The fake disk
// takes 2 ms to read each MiB.
import io
import server/scenarios { main_host, read_file_bytes, run_command, start_command, wait }
import ./tender { act, close_around, command, outcome, upload, wait_until, with_tool }

fn upload_large(mebibytes: Int) {
  upload("cork/large", "start")
  act(top => {
    file = top.open_to_write("cork/large", durable: false)
    file.resize(mebibytes << 20)
    file.close()
  })
}

test "a rival's large file hides neither an upload nor a withdrawal" with scenarios {
  set_time_limit(120s)
  with_tool(() => {
    upload("bolt/price", "200")
    process = start_command(command)
    wait_until(-540ms)
    upload_large(200)
    wait_until(-420ms)
    upload("acme/price", "100")
    act(top => top.remove("bolt/price"))
    close_around(process, 1, () => {
      upload("acme/price", "90")
      upload("bolt/note", "late")
      act(top => top.remove("cork/large"))
    })

    expect outcome("acme/price") == ("unproven", "100")
    expect outcome("bolt/price") == ("withdrawn", none)
  })
}

fn copy_sizes() -> List<Int> {
  main_host().run_function(() => io.list("vault/copies").map(entry => entry.stat.size))
}

type Meanwhile = nothing | rewritten | removed

test "smaller files don't wait for a long copy, and it's finished all the same" with scenarios {
  set_time_limit(120s)
  with_tool(() => {
    wait_until(-5s)
    upload_large(100)
    process = start_command("{command} --interval 20ms")
    meanwhile = each(Meanwhile.all)
    for size in 1..=3 {
      wait(30ms)
      upload("acme/{size}", "x".repeat(size))
      wait(100ms)  // Half of this is for its stamp to settle.
      expect copy_sizes().has(size)
      if size == 1 and meanwhile == :removed { act(top => top.remove("cork/large")) }
      if size == 1 and meanwhile == :rewritten {
        act(top => top.open_to_write("cork/large", durable: false).write_at(0, "fresh"))
      }
    }

    wait_until(-3s)
    expect copy_sizes().size == if meanwhile == :removed { 3 } else { 4 }
    process.signal(:kill)
    wait_until(1s)
    original = read_file_bytes("inbox/cork/large")
    upload("cork/large", "late")
    expect run_command(command).exit_code == 0
    is_same = read_file_bytes("vault/sealed/cork/bid/large") == original
    expect is_same
  })
}
