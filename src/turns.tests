// A rival keeps changing its files while another bidder waits for a copy, on a simulated machine.
// The fake disk takes 2 ms to read a file, or each MiB of one.
import file_details
import io
import system { FileTime }
import server/scenarios { run_command, start_command, wait }
import ./main
import ./tender { act, command, deadline, outcome, upload, wait_until }

fn with_tool(scene: fn()) { scenarios.run(main.main, autostart: false, scene) }

const rival_files = 400

// Touches the next ten of a rival's files.
fn touch_some(top: io.Folder, rival: Str, turn: Int) {
  for number in turn * 10..(turn + 1) * 10 {
    path = "{rival}/0/{number % rival_files}"
    file_details.set_metadata(top, path, modified: FileTime.of(deadline))
  }
}

test "a rival who keeps touching smaller files doesn't cost me mine" with scenarios {
  with_tool(() => {
    for number in 0..rival_files { upload("acme/0/{number}", "1") }
    process = start_command("{command} --interval 50ms")
    for turn in 0..400 {
      act(top => touch_some(top, "acme", turn))
      if turn == 50 { upload("bolt/price", "95") }
      wait(10ms)
    }

    process.signal(:kill)
    wait_until(2s)
    act(top => top.remove("bolt/price"))
    expect run_command(command).exit_code == 0
    expect outcome("bolt/price") == ("unproven", "95")
  })
}

// Each of these gives the rival more to copy than there's time for. A folder that's renamed does so
// without giving any file a new stamp.
type Trick = touches | adds_files | renames_folder

fn play(trick: Trick, rival: Str, turn: Int) {
  act(top => match trick {
    :touches => touch_some(top, rival, turn)
    :adds_files => for number in turn * 10..(turn + 1) * 10 {
      top.save("{rival}/0/{number + rival_files}", "1", durable: false)
      top.remove("{rival}/0/{number}", durable: false)
    }
    :renames_folder => if turn % 30 == 0 {
      top.rename("{rival}/{turn / 30}", "{rival}/{turn / 30 + 1}", durable: false)
    }
  })
}

// The rival's files take 0.8 s to copy, so README.md has mine wait 1.6 s, besides the saves.
test "whatever a rival keeps doing, my file only waits for those that came before it"
    with scenarios {
  set_time_limit(120s)
  with_tool(() => {
    trick = each(Trick.all)
    (rival, price) = each(("acme", "9".repeat(3 << 20)), ("zinc", "95"))
    for number in 0..rival_files { upload("{rival}/0/{number}", "1") }
    process = start_command("{command} --interval 50ms")
    for turn in 0..250 {
      play(trick, rival, turn)
      if turn == 20 { upload("bolt/price", price) }
      wait(10ms)
    }

    process.signal(:kill)
    act(top => top.remove_tree(rival, durable: false))
    wait_until(2s)
    upload("bolt/price", "late")
    expect run_command(command).exit_code == 0
    is_kept = outcome("bolt/price") == ("unproven", price)
    expect is_kept
  })
}
