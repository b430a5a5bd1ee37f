// Plays generated tenders, and compares what's sealed with what really was in the inbox.
import file_details
import system { FileTime }
import server/scenarios { HostProcess, run_command, start_command, wait }
import ./tender {
  act, close_around, command, deadline, miss_the_last_passes, outcome, set_aside, stamps_in, tree,
  upload, wait_until, with_tool,
}

// Any of these may be a file or a folder.
table Place | path: Str {
  acme_a    | "acme/a"
  acme_b    | "acme/b"
  acme_a_x  | "acme/a/x"
  acme_b_x  | "acme/b/x"
  bolt_a    | "bolt/a"
  bolt_a_x  | "bolt/a/x"
}

type Step =
  | write(Place)
  | backdate(Place)
  | remove(Place)
  | move(Place, Place)
  | link(Place, Place)
  | swap_bidders

type Steps = List<Step> where it.size <= 5
type State = Map<Text, Text>

// A step that the system refuses, such as a write to a folder, does nothing. Each write is of a
// text that was never used before.
fn take_step(step: Step, contents: Str) {
  act(top => {
    match step {
      :write(place) => {
        top.make_folders(place.path.cut_last('/').0, durable: false)
        top.open_to_write(place.path, durable: false).write_at(0, contents)
      }
      :backdate(place) => {
        file_details.set_metadata(top, place.path, modified: FileTime.of(deadline - 1h))
      }
      :remove(place) => top.remove_tree(place.path, durable: false)
      :move(from, to) => top.rename(from.path, to.path, durable: false)
      :link(from, to) => file_details.make_hard_link_in(top, from.path, to.path)
      :swap_bidders => _ = top.swap("acme", "bolt", durable: false)
    } catch _ {}
  })
}

fn files_in(folder: Path) -> State {
  Map.of(tree(folder), ((name, contents)) => (name, copy (contents.utf8() else panic("it's text"))))
}

// Takes the steps, and returns the state of the inbox after each.
fn play(steps: Steps, label: Str, gap: Duration = 400ms) -> List<State> {
  var states = List<State>()
  for index, step in steps {
    take_step(step, "{label}{index}")
    states.push(files_in("inbox"))
    wait(gap)
  }

  states
}

// What the inbox really held. `last_seen` is as of the last provisional pass, and `left_alone`
// has the files that weren't touched between that and the deadline.
data Truth {
  first: State,
  in_time: List<State>,
  last_seen: State,
  at_deadline: State,
  left_alone: List<Text>,
}

// Plays a tender until just before the deadline. No pass sees the `unwatched` steps.
fn open_tender(watched: Steps, unwatched: Steps, is_stopped: Bool) -> (HostProcess, Truth) {
  for path in ["acme/a/x", "acme/b", "bolt/a"] { upload(path, path.first_bytes(1) + "{path.size}") }

  first = files_in("inbox")
  var in_time: List<State> = [first]
  wait_until(-15s)
  process = start_command(command)
  wait(2s)
  in_time += play(watched, "w")
  wait_until(-800ms)
  if is_stopped { process.signal(:kill) } else { miss_the_last_passes() }
  last_seen = files_in("inbox")
  seen = stamps_in("inbox")
  in_time += play(unwatched, "u", gap: 100ms)
  at_deadline = files_in("inbox")
  left_alone = stamps_in("inbox").filter_map(((path, stamp)) => {
    if at_deadline.has(path) and seen.has((path, stamp)) { copy path } else { none }
  })

  (process, Truth { first, in_time, last_seen, at_deadline, left_alone })
}

// These hold whenever the late steps were taken.
fn check_outcome(truth: Truth, had_late_steps: Bool) {
  for name, _ in files_in("vault/sealed") {
    (bidder, rest) = name.cut('/')
    below = rest?.strip_prefix("bid/") else continue
    path = "{bidder}/{below}"
    (mark, contents) = outcome(path)

    // It was in that place in time. If it was withdrawn in plain sight, it was put back in time.
    expect truth.in_time.any(state => state.get(path) == contents)
    if mark != "timely" {
      expect (mark, truth.last_seen.get(path)) == ("unproven", contents)
    }

    if mark == "timely" {
      expect truth.at_deadline.get(path) == contents and truth.left_alone.has(path)
    }

    if not had_late_steps { expect truth.at_deadline.has(path) }
  }

  for path, contents in truth.at_deadline {
    if not had_late_steps and truth.left_alone.has(path) {
      expect outcome(path) == ("timely", contents)
    } else if not had_late_steps {
      expect outcome(path) == ("unproven", truth.last_seen.get(path))
      expect set_aside(path) == contents
    }

    if truth.last_seen.get(path) == contents { expect outcome(path).1 == contents }
  }

  for path in every_path() {
    (mark, contents) = outcome(path)
    was_seen = truth.last_seen.has(path)
    was_there = truth.at_deadline.has(path)
    if mark == "late" { expect had_late_steps and not was_seen and contents is none }
    if mark == "withdrawn" {
      expect truth.in_time.any(state => state.has(path)) and not (was_seen and was_there)
      expect contents is none
    }

    if (was_seen or truth.first.has(path)) and not was_there and not had_late_steps {
      expect mark == "withdrawn"
    }
  }
}

// The places in either bidder's folder, and those that moving a folder most often leads to.
fn every_path() -> List<Text> {
  ["acme", "bolt"].flat_map(bidder => {
    ["a", "b", "a/x", "b/x", "a/x/x", "b/x/x"].map(below => "{bidder}/{below}")
  })
}

test "what's sealed agrees with what really happened" (
  watched: Steps,
  unwatched: Steps,
  late: Steps,
) with scenarios {
  set_time_limit(120s)
  with_tool(() => {
    (_, truth) = open_tender(watched, unwatched, is_stopped: true)
    wait_until(1ms)
    _ = play(late, "l")
    expect run_command(command).exit_code == 0
    check_outcome(truth, not late.is_empty())

    // The closing pass came after all the late steps, so it has to account for them. The first is
    // so early that the disk's clock, which lags, may stamp it as before the deadline.
    at_close = files_in("inbox")
    for path, contents in at_close {
      if contents.starts_with("l") and contents != "l0" {
        expect outcome(path).0 == if truth.last_seen.has(path) { "unproven" } else { "late" }
      }
    }

    for path, _ in truth.first {
      if not truth.last_seen.has(path) and not at_close.has(path) {
        expect outcome(path).0 == "withdrawn"
      }
    }
  })
}

// Each file operation of the closing pass, and the first of those that follow it.
type Operation = Int where 1 <= it <= 80

test "that holds too if the program is running, and bidders act in the middle of the close" (
  watched: Steps,
  unwatched: Steps,
  late: Steps,
  operation: Operation,
) with scenarios {
  set_time_limit(120s)
  with_tool(() => {
    (process, truth) = open_tender(watched, unwatched, is_stopped: false)
    close_around(process, operation, () => { _ = play(late, "l") })
    check_outcome(truth, not late.is_empty())
  })
}

test "and if the deadline is moved back to a time that has gone by, unless that's refused" (
  watched: Steps,
  late: Steps,
  unwatched: Steps,
) with scenarios {
  set_time_limit(120s)
  with_tool(() => {
    for path in ["acme/a/x", "acme/b", "bolt/a"] { upload(path, "f{path.size}") }
    first = files_in("inbox")
    process = start_command("inbox vault --deadline {deadline + 1h}")
    wait(2s)
    in_time = [first] + play(watched, "w")
    last_seen = files_in("inbox")
    wait_until(100ms)
    _ = play(late, "l")
    process.signal(:kill)
    _ = play(unwatched, "u")

    before = tree("vault")
    code = run_command("{command} --was {deadline + 1h}").exit_code
    if code == 0 {
      left_alone = last_seen.keys()
      truth = Truth { first, in_time, last_seen, at_deadline: last_seen, left_alone }
      check_outcome(truth, not (late + unwatched).is_empty())
    } else {
      expect code == 1 and not late.is_empty() and tree("vault") == before
    }
  })
}
