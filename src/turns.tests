// A rival keeps changing its files while another bidder waits for a copy, on a simulated machine.
// The fake disk takes 2 ms to read a file, or each MiB of one.
import file_details
import io
import system { FileTime }
import server/scenarios { run_command, start_command, wait }
import ./stamps { Stamp }
import ./tender { act, command, deadline, outcome, upload, wait_until, with_tool }

const rival_files = 400

// Touches the next ten of a rival's files.
fn touch_some(top: io.Folder, rival: Str, turn: Int) {
  for number in turn * 10..(turn + 1) * 10 {
    path = "{rival}/0/{number % rival_files}"
    file_details.set_metadata(top, path, modified: FileTime.of(deadline))
  }
}

test "a rival who keeps touching smaller files doesn't cost me mine" with scenarios {
  with_tool(() => {
    for number in 0..rival_files { upload("acme/0/{number}", "1") }
    process = start_command("{command} --interval 50ms")
    for turn in 0..400 {
      act(top => touch_some(top, "acme", turn))
      if turn == 50 { upload("bolt/price", "95") }
      wait(10ms)
    }

    process.signal(:kill)
    wait_until(2s)
    act(top => top.remove("bolt/price"))
    expect run_command(command).exit_code == 0
    expect outcome("bolt/price") == ("unproven", "95")
  })
}

// Each of these gives the rival more to copy than there's time for. A folder that's renamed does so
// without giving any file a new stamp.
type Trick = touches | adds_files | renames_folder

fn play(trick: Trick, rival: Str, turn: Int) {
  act(top => match trick {
    :touches => touch_some(top, rival, turn)
    :adds_files => for number in turn * 10..(turn + 1) * 10 {
      top.save("{rival}/0/{number + rival_files}", "1", durable: false)
      top.remove("{rival}/0/{number}", durable: false)
    }
    :renames_folder => if turn % 30 == 0 {
      top.rename("{rival}/{turn / 30}", "{rival}/{turn / 30 + 1}", durable: false)
    }
  })
}

// The rival's files take 0.8 s to copy, so README.md has mine wait 1.6 s, besides the saves.
test "whatever a rival keeps doing, my file only waits for those that came before it"
    with scenarios {
  set_time_limit(120s)
  with_tool(() => {
    trick = each(Trick.all)
    (rival, price) = each(("acme", "9".repeat(3 << 20)), ("zinc", "95"))
    for number in 0..rival_files { upload("{rival}/0/{number}", "1") }
    process = start_command("{command} --interval 50ms")
    for turn in 0..250 {
      play(trick, rival, turn)
      if turn == 20 { upload("bolt/price", price) }
      wait(10ms)
    }

    process.signal(:kill)
    act(top => top.remove_tree(rival, durable: false))
    wait_until(2s)
    upload("bolt/price", "late")
    expect run_command(command).exit_code == 0
    is_kept = outcome("bolt/price") == ("unproven", price)
    expect is_kept
  })
}

// A version here takes as many milliseconds to copy as it has bytes, and pauses after each 20.
type Cost = Int where 1 <= it <= 100
type Costs = List<Cost> where it.size <= 6

// One that's `stuck` fails each time, after all its work.
data Job { version: Version, left: Int, is_stuck: Bool }

fn job(inode: Int, size: Int, is_stuck: Bool = false) -> Job {
  stamp = Stamp { inode, size, changed: Moment.from_ms(-inode) }
  Job { version: Version { path: "{inode}", stamp }, left: size, is_stuck }
}

test "a version waits at most twice as long as it and those before it take" (
  before: Costs,
  are_stuck: Bool,
  mine: Cost,
  each_round: Costs,
  turns_in_a_round: Cost,
) {
  var turns = Turns.new(), jobs = List<Job>(), count = 1, waited = 0
  for cost in before {
    jobs.push(job(count, cost, are_stuck))
    count += 1
  }

  jobs.push(job(0, mine))
  loop {
    turns.update(jobs.map(job => job.version).sorted_by(version => version.stamp.size))
    for _ in 0..turns_in_a_round {
      turn = turns.next() else panic("mine is still waiting")
      at = jobs.find_where(job => job.version == turn.version) else panic("it's wanted")
      spent = min(jobs[at].left, 20)
      jobs[at].left -= spent
      waited += spent
      expect waited <= 2 * (before.sum() + mine) + 40
      turns.end(turn, Duration.from_ms(spent), has_paused: jobs[at].left > 0)
      if jobs[at].left > 0 { continue }
      if turn.version.path == "0" { return }
      if jobs[at].is_stuck { jobs[at].left = turn.version.stamp.size } else { _ = jobs.remove(at) }
    }

    for cost in each_round {
      jobs.push(job(count, cost))
      count += 1
    }
  }
}

test "a small version that comes later still gets half of the time" {
  (large, small) = (job(1, 1000).version, job(2, 10).version)
  var turns = Turns.new()
  turns.update([large])
  turns.end(turns.next() else panic("one is waiting"), 5s, has_paused: true)
  turns.update([small, large])
  for expected in [small, large, small, large] {
    turn = turns.next() else panic("two are waiting")
    expect turn.version == expected
    turns.end(turn, 20ms, has_paused: true)
  }
}
