// Plays generated tenders, and compares what's sealed with what really was in the inbox.
import file_details
import system { FileTime }
import server/scenarios { main_host, run_command, start_command, wait }
import ./main
import ./tender { act, command, deadline, outcome, upload, wait_until }

// Any of these may be a file or a folder.
table Place | path: Str {
  acme_a    | "acme/a"
  acme_b    | "acme/b"
  acme_a_x  | "acme/a/x"
  acme_b_x  | "acme/b/x"
  bolt_a    | "bolt/a"
  bolt_a_x  | "bolt/a/x"
}

type Step =
  | write(Place)
  | backdate(Place)
  | remove(Place)
  | move(Place, Place)
  | link(Place, Place)
  | swap_bidders

type Steps = List<Step> where it.size <= 5
type State = Map<Text, Text>

// A step that the system refuses, such as a write to a folder, does nothing. Each write is of a
// text that was never used before.
fn take_step(step: Step, contents: Str) {
  act(top => {
    match step {
      :write(place) => {
        top.make_folders(place.path.cut_last('/').0, durable: false)
        top.open_to_write(place.path, durable: false).write_at(0, contents)
      }
      :backdate(place) => {
        file_details.set_metadata(top, place.path, modified: FileTime.of(deadline - 1h))
      }
      :remove(place) => top.remove_tree(place.path, durable: false)
      :move(from, to) => top.rename(from.path, to.path, durable: false)
      :link(from, to) => file_details.make_hard_link_in(top, from.path, to.path)
      :swap_bidders => _ = top.swap("acme", "bolt", durable: false)
    } catch _ {}
  })
}

fn files_in(folder: Path) -> State {
  main_host().run_function(() => {
    top = io.Folder.open_to_read(folder)
    files = top.walk("", _ => true).filter(entry => entry.stat.kind == :file)
    Map.of(files, file => (file.name, top.read_text(file.name)))
  })
}

// Takes the steps, and returns the state of the inbox after each.
fn play(steps: Steps, label: Str) -> List<State> {
  var states = List<State>()
  for index, step in steps {
    take_step(step, "{label}{index}")
    states.push(files_in("inbox"))
    wait(400ms)
  }

  states
}

test "what's sealed agrees with what really happened" (
  watched: Steps,
  unwatched: Steps,
  late: Steps,
) with scenarios {
  set_time_limit(120s)
  scenarios.run(main.main, autostart: false, () => {
    for path in ["acme/a/x", "acme/b", "bolt/a"] {
      upload(path, path.first_bytes(1) + "{path.size}")
    }

    var in_time = [files_in("inbox")] + List<State>()
    wait_until(-15s)
    process = start_command(command)
    wait(2s)
    in_time += play(watched, "w")
    wait_until(-5s)
    process.signal(:kill)
    last_seen = files_in("inbox")
    in_time += play(unwatched, "u")
    at_deadline = files_in("inbox")
    wait_until(1ms)
    _ = play(late, "l")
    expect run_command(command).exit_code == 0

    sealed = files_in("vault/sealed")
    for name, _ in sealed {
      (bidder, rest) = name.cut('/')
      below = rest?.strip_prefix("bid/") else continue
      path = "{bidder}/{below}"
      (mark, contents) = outcome(path)

      // It was in that place in time. If it was withdrawn in plain sight, it was put back in time.
      expect in_time.any(state => state.get(path) == contents)
      if mark != "timely" { expect (mark, last_seen.get(path)) == ("unproven", contents) }
      if mark == "timely" or late.is_empty() { expect at_deadline.get(path) == contents }
    }

    for path, contents in at_deadline {
      if late.is_empty() { expect outcome(path) == ("timely", contents) }
      if last_seen.get(path) == contents { expect outcome(path).1 == contents }
    }
  })
}
