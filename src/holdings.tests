import io
import server/scenarios { main_host, start_command, wait }
import ./tender { act, command, outcome, upload, wait_until, with_tool }

const limited = "{command} --max-bid 10"

// Returns what the vault's copies hold, sorted. One that goes while it's listed is left out.
fn copies() -> List<Text> {
  main_host()
    .run_function(() => {
      names = io.list_names("vault/copies")
      names.filter_map(name => {
        io.read_text("vault/copies/{name}") catch io.Error { reason: :missing, .. } { return none }
      })
    })
    .sorted()
}

// Leaves Acme with 18 bytes of copies, and no file that's within the limit.
fn grow_two_files() {
  for name in ["a", "b"] {
    upload("acme/{name}", name.repeat(9))
    wait(3s)
    upload("acme/{name}", name.repeat(11))
    wait(3s)
  }
}

test "a copy that would take a bidder past twice the limit waits for the close" with scenarios {
  with_tool(() => {
    upload("bolt/price", "200")
    var process = start_command(limited)
    grow_two_files()
    if each(false, true) {
      process.signal(:kill)
      process = start_command(limited)
    }

    wait_until(-3s)
    upload("acme/c", "ccccccccc")
    upload("bolt/note", "rival")
    wait_until(-100ms)
    expect copies() == ["200", "aaaaaaaaa", "bbbbbbbbb", "rival"]
    expect process.wait_for_exit(1m) == 0
    expect outcome("acme/a") == ("unproven", "aaaaaaaaa")
    expect outcome("acme/b") == ("unproven", "bbbbbbbbb")
    expect outcome("acme/c") == ("timely", "ccccccccc")
  })
}

test "a copy that's waiting is made once a withdrawal leaves room" with scenarios {
  with_tool(() => {
    act(top => top.make_folders("acme"))
    _process = start_command(limited)
    grow_two_files()
    upload("acme/fits", "..")
    upload("acme/c", "c".repeat(3))
    wait(3s)
    expect copies() == ["..", "aaaaaaaaa", "bbbbbbbbb"]
    act(top => top.remove("acme/a"))
    wait(3s)
    expect copies() == ["..", "bbbbbbbbb", "ccc"]
  })
}

test "a bid of just the limit can be rewritten again and again" with scenarios {
  with_tool(() => {
    upload("acme/price", "first")
    _process = start_command(limited)
    for digit in 0..5 {
      upload("acme/price", "{digit}".repeat(10))
      wait(3s)
      expect copies() == ["{digit}".repeat(10)]
    }
  })
}

type Name = a | b | c | d
type Small = Int where 0 <= it <= 12
type Step = write(Name, Small) | remove(Name) | restart
type Steps = List<Step> where it.size <= 12

test "whatever a bidder does, its copies never come to more than twice the limit" (steps: Steps)
    with scenarios {
  set_time_limit(120s)
  with_tool(() => {
    upload("acme/a", "x".repeat(9))
    var process = start_command("{limited} --interval 200ms")
    wait(1s)
    grow_two_files()
    for step in steps {
      match step {
        :write(name, size) => upload("acme/{name}", "x".repeat(size))
        :remove(name) => act(top => top.remove("acme/{name}"))
        :restart => {
          process.signal(:kill)
          process = start_command("{limited} --interval 200ms")
        }
      }

      for _ in 0..5 {
        wait(100ms)
        expect copies().sum(contents => contents.size) <= 20
      }
    }
  })
}
