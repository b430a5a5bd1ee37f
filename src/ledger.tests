import ./passes { Entry }
import ./rechecks { Changes }
import ./verdicts { Sighting }

const noon = Moment.from_seconds(1_800_000_000)
const morning = noon - 3h

fn version(size: Int, changed: Moment = morning) -> Stamp { Stamp { inode: 1, size, changed } }

fn file(stamp: Stamp, activity: Activity = :at_rest) -> Entry {
  :file(Sighting { stamp, activity }, morning)
}

// A pass of one second, over an inbox in which acme's folder has only just changed.
fn pass_at(started: Moment, found: [(Str, Entry)]) -> Pass {
  var entries = Map<Text, Entry>()
  entries[""] = :folder(morning, morning)
  entries["acme"] = :folder(morning, started + 1ms)
  for (path, entry) in found { entries[path] = entry }
  Pass { started, ended: started + 1s, entries }
}

// A ledger that has a provisional copy of acme/bid, as number 1.
fn with_one_copy() -> Ledger {
  var ledger = Ledger.new(noon)
  ledger.add_pass(pass_at(noon - 1h, [("acme/bid", file(version(5)))]))
  ledger.add_copy("acme/bid", StoredCopy { number: 1, stamp: version(5), sha256: "" }, noon - 59m)
  ledger
}

test "finished files are wanted, smallest first, and only once" {
  var ledger = with_one_copy()
  ledger.add_pass(pass_at(noon - 1m, [
    ("acme/bid", file(version(5))),
    ("acme/large", file(version(900))),
    ("acme/open", file(version(1), :being_written)),
    ("acme/fresh", file(version(1), :just_changed)),
    ("acme/future", file(version(1, noon + 24h))),
    ("bolt/small", file(version(2))),
    ("loose", file(version(1))),
  ]))
  expect ledger.wanted().map(version => version.path) == ["bolt/small", "acme/large"]
}

test "a finished version stays so, though it's opened again without being changed" {
  var ledger = with_one_copy()
  ledger.add_pass(pass_at(noon - 1m, [("acme/bid", file(version(5), :being_written))]))
  expect ledger.known_activity("acme/bid", version(5)) == :at_rest
}

test "a file that's seen to be gone loses its copy" {
  var ledger = with_one_copy()
  ledger.add_pass(pass_at(noon - 1m, []))
  expect ledger.copy_numbers().is_empty()
  ledger.add_pass(pass_at(noon, []))
  expect ledger.verdict("acme/bid", false) == Verdict { reason: :withdrawn }
}

test "a pass that straddles the deadline, or can't see a file, withdraws nothing" {
  var ledger = with_one_copy()
  ledger.add_pass(pass_at(noon - 1m, [("acme", :folder(morning, none))]))
  ledger.add_pass(pass_at(noon - 1s, []))
  expect not ledger.is_closed()
  ledger.add_pass(pass_at(noon, []))
  expect ledger.verdict("acme/bid", false)
    is some(Verdict { reason: :vanished, sealed: some(_), .. })
}

test "the earlier copy stands until the one that was there at the deadline is made" {
  var ledger = with_one_copy()
  revised = version(6, noon - 5s)
  ledger.add_pass(pass_at(noon - 2s, [("acme/bid", file(revised))]))
  ledger.add_pass(pass_at(noon, [
    ("acme/bid", file(revised)),
    ("acme/late", file(version(1, noon))),
  ]))
  expect ledger.wanted() == [Version { path: "acme/bid", stamp: revised }]
  expect ledger.verdict("acme/bid", false)
    is some(Verdict { reason: :not_copied, sealed: some(_), .. })

  stored = StoredCopy { number: 2, stamp: revised, sha256: "" }
  ledger.add_copy("acme/bid", stored, noon + 2s)
  expect ledger.verdict("acme/bid", false) == Verdict { reason: :unchanged, sealed: stored }
  expect ledger.wanted().is_empty()
}

test "receipts cover what was seen, and what couldn't be, but not loose files" {
  var ledger = with_one_copy()
  ledger.add_pass(pass_at(noon, [
    ("acme/locked", :folder(morning, none)),
    ("mounted", :unknown),
    ("loose", file(version(1))),
  ]))
  expect ledger.bidders == Set<Text>.of(["acme", "mounted"])
  expect ledger.paths() == ["acme/bid", "acme/locked/", "mounted/"]
}

test "what changed during the closing pass is judged by the second look" {
  var ledger = with_one_copy()
  ledger.add_pass(pass_at(noon, [
    ("acme/bid", file(version(5))),
    ("acme/kept", file(version(6))),
    ("acme/removed", file(version(7))),
  ]))
  late = file(version(5, noon + 1s))
  ledger.add_recheck(Recheck {
    changes: Changes { touched: Set<Text>.of(["acme/bid", "acme/removed", "bolt"]) },
    pass: pass_at(noon + 1s, [
      ("acme/bid", late),
      ("bolt", :folder(noon + 1s, noon + 1s)),
      ("bolt/bid", late),
    ]),
  })

  expect ledger.bidders == Set<Text>.of(["acme", "bolt"])
  expect ledger.paths() == ["acme/bid", "acme/kept", "bolt/bid"]
  expect ledger.wanted().map(version => version.path) == ["acme/kept"]
  expect ledger.verdict("acme/bid", false)
    is some(Verdict { reason: :changed_late, sealed: some(_), .. })
  expect ledger.verdict("bolt/bid", false) == Verdict { reason: :arrived_late }
}

test "the ledger knows when it last noted anything, and a pass with no news changes nothing" {
  var ledger = with_one_copy()
  expect ledger.last_noted == noon - 59m

  is_withdrawn = each(false, true)
  news: List<(Str, Entry)> = if is_withdrawn {
    []
  } else {
    [("acme/bid", file(version(6), :being_written))]
  }

  ledger.add_pass(pass_at(noon - 2m, news))
  expect ledger.last_noted == noon - 2m + 1s

  before = copy ledger
  ledger.add_pass(pass_at(noon - 1m, news))
  expect ledger == before
}

test "a pass that's added after a later copy doesn't hide when that was made" {
  var ledger = with_one_copy()
  ledger.add_pass(pass_at(noon - 59m - 2s, []))
  expect ledger.last_noted == noon - 59m
}

fn move_to(to: Moment) -> Move { Move { from: noon, to, made: noon - 1m } }

test "a move keeps the copies, and files are judged by the new deadline" {
  var ledger = with_one_copy()
  to = each(noon - 30m, noon + 1h)
  ledger.move_deadline(move_to(to), noon - 1m)
  expect (ledger.deadline, ledger.moves) == (to, [move_to(to)])
  expect ledger.was_last_moved(noon, to) and not ledger.was_last_moved(noon + 1s, to)

  ledger.add_pass(pass_at(to, [
    ("acme/bid", file(version(5))),
    ("acme/early", file(version(1, to - 1m))),
    ("acme/late", file(version(1, to))),
  ]))
  expect ledger.paths().map(path => ledger.verdict(path, false)?.reason)
    == [:unchanged, :not_finished, :arrived_late]
}

test "a move is refused from another deadline, or once the ledger is closed" {
  var ledger = with_one_copy()
  expect ledger.move_deadline(
    Move { ..move_to(noon + 1h), from: noon + 1us },
    noon,
  ) fails :other_deadline
  ledger.add_pass(pass_at(noon, []))
  expect ledger.move_deadline(move_to(noon + 1h), noon) fails :closed
  expect ledger.deadline == noon and ledger.moves.is_empty()
}

test "the deadline goes back as far as just after the last thing that was noted" {
  var ledger = with_one_copy()
  ledger.add_pass(pass_at(noon - 2m, [("acme/bid", file(version(5)))]))
  expect ledger.move_deadline(move_to(noon - 59m), noon - 1m) fails :noted_since(_)
  ledger.move_deadline(move_to(noon - 59m + 1us), noon - 1m)

  var empty = Ledger.new(noon)
  empty.move_deadline(move_to(Moment.epoch()), noon - 1m)
}

test "an older ledger goes back to just after it was saved, and never past a copy's stamp" {
  var ledger = Ledger { ..with_one_copy(), last_noted: none }
  expect ledger.move_deadline(move_to(morning), morning - 1h) fails :noted_since(_)
  expect ledger.move_deadline(move_to(noon - 30m), noon - 30m) fails :noted_since(_)
  ledger.move_deadline(move_to(noon - 29m), noon - 30m)
}
