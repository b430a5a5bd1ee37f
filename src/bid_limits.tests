import server/scenarios { read_file, run_command, start_command }
import ./tender { act, command, outcome, set_aside, upload, wait_until, with_tool }

test "the smallest files of each bid come first, with ties by path" with scenarios {
  with_tool(() => {
    for name in ["c", "b", "a"] { upload("acme/{name}", "four") }
    upload("acme/d", "to")
    upload("bolt/price", "0123456789")
    expect run_command("{command} --max-bid 10").exit_code == 0
    expect outcome("acme/d") == ("timely", "to")
    for name in ["a", "b"] { expect outcome("acme/{name}") == ("timely", "four") }
    expect outcome("acme/c") == ("unproven", none) and set_aside("acme/c") is none
    expect (read_file("vault/sealed/acme/receipt.txt") else "").contains("Limit: 10 bytes")
    expect outcome("bolt/price") == ("timely", "0123456789")
  })
}

test "a file that outgrows the limit keeps its earlier copy" with scenarios {
  with_tool(() => {
    upload("acme/price", "100")
    process = start_command("{command} --max-bid 10")
    wait_until(-3s)
    upload("acme/price", "10000000000")
    expect process.wait_for_exit(1m) == 0
    expect outcome("acme/price") == ("unproven", "100") and set_aside("acme/price") is none
  })
}

test "lengths that add up to more than an Int holds are simply over the limit" {
  most = Int.max_value()
  files = [("a/x", most), ("a/y", most), ("a/z", 1), ("b/x", most)].map(((path, size)) => FileSize {
    path,
    size,
  })

  expect over_limit(files, most) == Set<Text>.of(["a/x", "a/y"])
}

const long_past = "inbox vault --deadline 2020-01-01T12:00:00Z"

const all_late = """
  "acme": 0 timely, 1 late, 0 unproven, 0 withdrawn
  "bolt": 0 timely, 2 late, 0 unproven, 0 withdrawn
  Sealed 2 bids as of 2020-01-01T12:00:00.000Z.

  """

test "late files don't count, and a vault keeps its limit" with scenarios {
  with_tool(() => {
    upload("acme/price.txt", "100\n")
    upload("bolt/a", "1\n")
    upload("bolt/b", "22\n")
    (option, limit) = each((" --max-bid 3", "3"), ("", "10000000000"))
    for given in [option, " --max-bid {limit}"] {
      run = run_command(long_past + given)
      expect (run.exit_code, run.stdout) == (0, all_late)
    }

    refused = run_command("{long_past} --max-bid 4")
    expect (refused.exit_code, refused.stdout) == (1, "")
    expect refused.stderr.contains("another limit, --max-bid {limit}\n")
  })
}

test "the limit is a whole number from 1 up" with scenarios {
  with_tool(() => {
    refused = run_command("{long_past} --max-bid={each("0", "10GB", "-1", "1.5", "1e3", "")}")
    expect (refused.exit_code, refused.stdout) == (2, "") and refused.stderr.contains("--max-bid")
  })
}

type Small = Int where 0 <= it <= 6
type Limit = Int where 1 <= it <= 15

// A file that's `unseen` comes in time, while the program is stopped.
type Arrival = early | unseen | late

data Upload { is_acmes: Bool, length: Small, arrival: Arrival }

type Uploads = List<Upload> where it.size <= 8

fn path_of(at: Int, file: Upload) -> Text { "{if file.is_acmes { "acme" } else { "bolt" }}/{at}" }

test "a file is over the limit just if it is with its own bidder's smaller ones" (
  files: Uploads,
  limit: Limit,
) with scenarios {
  set_time_limit(120s)
  with_tool(() => {
    // A folder that came late would change the inbox, which casts doubt on others that changed.
    act(top => for bidder in ["acme", "bolt"] { top.make_folders(bidder) })
    upload("cork/price", "1")
    for arrival in Arrival.all {
      if arrival == :late { wait_until(1s) }
      for at, file in files {
        if file.arrival == arrival { upload(path_of(at, file), "x".repeat(file.length)) }
      }

      if arrival == :early {
        process = start_command("{command} --max-bid {limit} --interval 10s")
        wait_until(-5s)
        process.signal(:kill)
      }
    }

    expect run_command("{command} --max-bid {limit}").exit_code == 0
    expect outcome("cork/price") == ("timely", "1")
    for at, file in files {
      var (early_total, total) = (0, 0)
      for other_at, other in files {
        if other.is_acmes != file.is_acmes or (other.length, other_at) > (file.length, at) {
          continue
        }

        if other.arrival == :early { early_total += other.length }
        if other.arrival != :late { total += other.length }
      }

      (path, contents) = (path_of(at, file), "x".repeat(file.length))
      expect outcome(path) == match file.arrival {
        :late => ("late", none)
        :early if total <= limit => ("timely", contents)
        :early if early_total <= limit => ("unproven", contents)
        :early | :unseen => ("unproven", none)
      }

      is_set_aside = file.arrival == :unseen and total <= limit
      expect set_aside(path) == if is_set_aside { contents } else { none }
    }
  })
}
