// Helpers for tests that play a tender against the real main, on a simulated machine.
import clock
import file_details
import io
import sim
import server/scenarios { HostProcess, main_host, read_file, run_command, start_command }
import ./main
import ./stamps { Stamp }

// A simulated run starts at nine o'clock.
pub const deadline = Moment.from_seconds(1_803_891_630)
pub const command = "inbox vault --deadline 2027-03-01T09:00:30Z"

pub fn with_tool(scene: fn()) { scenarios.run(main.main, autostart: false, scene) }

// Waits until this long after the deadline.
pub fn wait_until(offset: Duration) { _ = clock.sleep_until(deadline + offset) }

// Changes the inbox, as a bidder would.
pub fn act<E>(change: fn(io.Folder) fails E | io.Error) {
  main_host().run_function(() => {
    {
      io.make_folders("inbox", durable: false)
      change(io.Folder.open_to_edit("inbox"))
    } catch _ {
      panic("a bidder's change failed")
    }
  })
}

// Writes a file in place.
pub fn upload(path: Str, contents: Str) {
  act(top => {
    (folder, _) = path.cut_last('/')
    if path.has('/') { top.make_folders(folder, durable: false) }
    file = top.open_to_write(path, durable: false)
    file.resize(0)
    file.add(contents)
    file.close()  // The fake disk only reports a dropped file as closed at its next call.
  })
}

// Runs the program until a few seconds before the deadline, and kills it.
pub fn watch_and_crash() {
  process = start_command(command)
  wait_until(-5s)
  process.signal(:kill)
}

// Holds the program up from now until the last 50 ms, so that it makes no more provisional passes.
pub fn miss_the_last_passes() { main_host().pause(deadline - 40ms - Clock.now()) }

// Holds the program up at one of the file operations of the close, while bidders act, and then lets
// it finish.
pub fn close_around(process: HostProcess, operation: Int, late_steps: concurrent fn()) {
  wait_until(-5ms)
  (exit_code, acted) = sim.pause_at_file_operation(
    operation,
    1m,
    () => process.wait_for_exit(1m),
    _ => {
      wait_until(10ms)
      late_steps()
    },
  )
  expect exit_code == 0 and acted is not none
}

pub fn sealed(path: Str) -> Text? { read_sealed("bid", path) }
pub fn set_aside(path: Str) -> Text? { read_sealed("set-aside", path) }

fn read_sealed(section: Str, path: Str) -> Text? {
  (bidder, some(below)) = path.cut('/') else panic("the path is in a bid")
  read_file("vault/sealed/{bidder}/{section}/{below}")
}

// Returns how the receipt marks a file, and what the sealed bid has there.
pub fn outcome(path: Str) -> (Text, Text?) {
  (bidder, some(below)) = path.cut('/') else panic("the path is in a bid")
  receipt = read_file("vault/sealed/{bidder}/receipt.txt") else ""
  mark = receipt.lines().filter_map(line => line.strip_suffix(" \"{below}\"")).join(" and ")
  (mark, sealed(path))
}

// Seals a tender that had an outage at the deadline. Acme's plan is timely,
// Bolt's note is late, and its draft is withdrawn. The other four files are unproven.
pub fn seal_after_an_outage() {
  upload("acme/plan", "bridge")
  upload("acme/price", "100")
  upload("bolt/old", "stale")
  upload("bolt/draft", "regret")
  process = start_command(command)
  wait_until(-10s)
  act(top => top.remove("bolt/draft"))
  wait_until(-5s)
  process.signal(:kill)

  wait_until(-2s)
  upload("acme/price", "90")
  upload("bolt/price", "95")
  act(top => {
    top.make_folders("crane")
    file_details.make_symlink("plan", "inbox/crane/price")
  })

  wait_until(100ms)
  upload("bolt/old", "fresh")
  upload("bolt/note", "late")
  expect run_command(command).exit_code == 0
}

pub fn remove_inbox() { main_host().run_function(() => io.remove_tree("inbox")) }

pub fn ruling(which: Str, choice: Str) -> Text {
  "rule vault {which} --take {choice} --by Clerk --why 'It was only a little late.'"
}

// Returns each file below a folder, with its bytes.
pub fn tree(folder: Path) -> List<(Text, List<u8>)> {
  main_host().run_function(() => {
    top = io.Folder.open_to_read(folder)
    files = top.walk("", _ => true).filter(entry => entry.stat.kind != :folder)
    files.map(file => (file.name, top.read(file.name)))
  })
}

// Returns the stamp of a folder and of everything in it. Any change there gives another answer.
pub fn stamps_in(folder: Path) -> List<(Text, Stamp)> {
  main_host().run_function(() => {
    top = io.Folder.open_to_read(folder)
    below = top.walk("", _ => true).map(entry => {
      metadata = file_details.metadata_in(top, entry.name) else panic("it was listed")
      (entry.name, Stamp.of(metadata))
    })

    below + [("", Stamp.of(file_details.metadata_of(top)))]
  })
}
