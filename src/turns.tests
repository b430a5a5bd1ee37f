// A rival keeps changing its files while another bidder waits for a copy, on a simulated machine.
// The fake disk takes 2 ms to read a file, or each MiB of one.
import file_details
import io
import system { FileTime }
import server/scenarios { run_command, start_command, wait }
import ./main
import ./tender { act, command, deadline, outcome, upload, wait_until }

fn with_tool(scene: fn()) { scenarios.run(main.main, autostart: false, scene) }

const rival_files = 400

// Touches the next ten of a rival's files.
fn touch_some(top: io.Folder, rival: Str, turn: Int) {
  for number in turn * 10..(turn + 1) * 10 {
    path = "{rival}/0/{number % rival_files}"
    file_details.set_metadata(top, path, modified: FileTime.of(deadline))
  }
}

test "a rival who keeps touching smaller files doesn't cost me mine" with scenarios {
  with_tool(() => {
    for number in 0..rival_files { upload("acme/0/{number}", "1") }
    process = start_command("{command} --interval 50ms")
    for turn in 0..400 {
      act(top => touch_some(top, "acme", turn))
      if turn == 50 { upload("bolt/price", "95") }
      wait(10ms)
    }

    process.signal(:kill)
    wait_until(2s)
    act(top => top.remove("bolt/price"))
    expect run_command(command).exit_code == 0
    expect outcome("bolt/price") == ("unproven", "95")
  })
}
