import ./receipts { Line }
import ./stamps { Stamp }

const noon = Moment.from_seconds(1_800_000_000)

fn version(number: Size) -> StoredCopy {
  StoredCopy { number, stamp: Stamp { inode: 1, size: 1, changed: noon }, sha256: "" }
}

// The earlier copy is always number 1, and the one that's set aside is number 2.
fn line(path: Str, reason: Reason, has_earlier: Bool, has_set_aside: Bool) -> Line {
  verdict = Verdict {
    reason,
    sealed: if has_earlier { version(1) } else { none },
    set_aside: if has_set_aside { version(2) } else { none },
  }

  Line { path, verdict, found: none }
}

fn receipt(bidder: Str, lines: [Line]) -> Receipt { Receipt { bidder, deadline: noon, lines } }

fn Docket.numbers_ruled(edit self, all: [Receipt], which: Which, choice: Choice) -> List<Int> {
  @rule(all, which, choice, noon, "Clerk", "Because.").map(doubt => doubt.number)
}

fn Docket.bid(self, of: Receipt) -> List<(Text, Int)> {
  @released(of).map(file => (file.path, Int(file.stored.number)))
}

test "a reason covers the open doubts that have the version, and a number covers any" {
  all = [
    receipt("acme", [line("a", :still_open, true, true), line("b", :vanished, true, false)]),
    receipt("bolt", [line("a", :still_open, false, true), line("b", :still_open, false, false)]),
  ]
  var docket = Docket.new()
  expect docket.numbers_ruled(all, :reason(:still_open), :earlier) == [1]
  expect docket.numbers_ruled(all, :reason(:still_open), :neither) == [3]
  expect docket.numbers_ruled(all, :reason(:still_open), :neither) fails :no_doubt
  expect docket.numbers_ruled(all, :number(each(0, 5)), :neither) fails :no_doubt
  expect docket.numbers_ruled(all, :number(2), :set_aside) fails :lacks_version(_)
  expect docket.open_count(doubts.list(all)) == 1

  expect docket.numbers_ruled(all, :number(1), :set_aside) == [1]
  expect docket.numbers_ruled(all, :number(4), :neither) == [4]
  expect docket.rulings.map(ruling => ruling.choice) == [:earlier, :neither, :set_aside, :neither]
  expect docket.bid(all[0]) == [("a", 2)] and docket.bid(all[1]).is_empty()
}

test "a file and a folder can't be ruled in at one path, together or in turn" {
  all = [
    receipt("acme", [
      line("a", :folder_changed, true, false),
      line("a.txt", :unchanged, true, false),
      line("a/b/c", :folder_changed, true, true),
    ]),
    receipt("bolt", [line("a", :folder_changed, true, false)]),
  ]
  var docket = Docket.new()
  expect docket.numbers_ruled(all, :reason(:folder_changed), :earlier) fails :clash(Place {
    bidder: "acme",
    path: "a",
  })

  expect docket.rulings.is_empty()

  (first, second) = each((1, 2), (2, 1))
  expect docket.numbers_ruled(all, :number(first), :earlier) == [first]
  expect docket.numbers_ruled(all, :number(second), :earlier) fails :clash(_)
  expect docket.numbers_ruled(all, :number(3), :earlier) == [3]
  expect docket.numbers_ruled(all, :number(first), :neither) == [first]
  expect docket.numbers_ruled(all, :number(second), :earlier) == [second]
}

table Spot   | bidder: Str | path: Str {
  acme_a     | "acme"      | "a"
  acme_a_b   | "acme"      | "a/b"
  acme_a_b_c | "acme"      | "a/b/c"
  acme_ab    | "acme"      | "ab"
  bolt_a     | "bolt"      | "a"
  bolt_a_b   | "bolt"      | "a/b"
}

table Mark  | reason: Reason | has_earlier: Bool | has_set_aside: Bool {
  both      | :too_close     | true              | true
  earlier   | :too_close     | true              | false
  set_aside | :too_close     | false             | true
  neither   | :too_close     | false             | false
  other     | :still_open    | true              | true
  timely    | :unchanged     | true              | false
  late      | :arrived_late  | false             | false
  withdrawn | :withdrawn     | false             | false
}

type Number = Int where 0 <= it <= 7
type Request = by_number(Number, Choice) | by_reason(Choice)

// A file in the plain model, which follows what README.md says of `rule`.
data Modeled { spot: Spot, mark: Mark, ruled: Choice? = none }

fn Modeled.has(self, choice: Choice) -> Bool {
  choice == :neither or if choice == :earlier { @mark.has_earlier } else { @mark.has_set_aside }
}

fn Modeled.is_in(self) -> Bool { @mark == :timely or @ruled is some(:earlier | :set_aside) }

fn would_clash(files: [Modeled]) -> Bool {
  paths = files.filter(file => file.is_in()).map(file => "{file.spot.bidder}/{file.spot.path}")
  paths.any(path => paths.any(other => other.starts_with("{path}/")))
}

// Returns the numbers that are ruled on, which are none if it's refused.
fn rule_plainly(edit files: List<Modeled>, request: Request) -> List<Int> {
  var after = copy files, numbers = List<Int>(), number = 0
  for edit file in after {
    if file.mark is :timely | :late | :withdrawn { continue }
    number += 1
    (is_covered, choice) = match request {
      :by_number(given, choice) => (given == number, choice)
      :by_reason(choice) => (file.ruled is none and file.mark is not :neither | :other, choice)
    }

    if is_covered and file.has(choice) {
      file.ruled = choice
      numbers.push(number)
    }
  }

  if would_clash(after) { return [] }
  files = after
  numbers
}

test "any run of rulings agrees with a plain model" (marks: [Mark; 6], requests: List<Request>) {
  var files = List<Modeled>()
  for at, spot in Spot.all {
    files.push(Modeled { spot, mark: marks[at] })
    if would_clash(files) { _ = files.pop() }  // Timely files were in the inbox together.
  }

  all = ["acme", "bolt"].map(bidder => {
    receipt(bidder, files.filter(file => file.spot.bidder == bidder).map(file => {
      line(file.spot.path, file.mark.reason, file.mark.has_earlier, file.mark.has_set_aside)
    }))
  })

  var docket = Docket.new()
  for request in requests {
    numbers = match request {
      :by_number(number, choice) => docket.numbers_ruled(all, :number(number), choice)
      :by_reason(choice) => docket.numbers_ruled(all, :reason(:too_close), choice)
    } catch _ {
      []
    }

    expect numbers == rule_plainly(edit files, request)
    for sealed in all {
      own = files.filter(file => file.spot.bidder == sealed.bidder and file.is_in())
      expect docket.bid(sealed)
        == own.map(file => (copy file.spot.path, if file.ruled == :set_aside { 2 } else { 1 }))
    }
  }
}

test "each bidder's history has its own rulings, oldest first, and no text can add a line" {
  all = ["acme", "bolt"].map(bidder => receipt(bidder, [line("a\n", :too_close, true, true)]))
  var docket = Docket.new()
  _ = docket.rule(all, :reason(:too_close), :set_aside, noon, "Clerk", "All alike.")
  _ = docket.rule(all, :number(2), :neither, noon - 1s, "\"Chief\"", "No.\n\"a\" earlier")
  first = `"a\x0a" set-aside at 2027-01-15T08:00:00.000Z by "Clerk": "All alike."`
  second = `"a\x0a" none at 2027-01-15T07:59:59.000Z by "\x22Chief\x22": "No.\x0a\x22a\x22 earlier"`
  expect docket.texts().get("acme") == "{first}\n"
  expect docket.texts().get("bolt") == "{first}\n{second}\n"
}
