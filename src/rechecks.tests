import ./passes { Entry }
import ./stamps { Stamp }
import ./verdicts { Sighting }

fn at(seconds: Int) -> Moment { Moment.from_seconds(seconds) }

fn version(changed: Int) -> Sighting {
  Sighting { stamp: Stamp { inode: 1, size: 1, changed: at(changed) }, activity: :at_rest }
}

fn pass_of(entries: [(Text, Entry)]) -> Pass {
  Pass { started: at(100), ended: at(101), entries: Map.of_pairs(entries) }
}

fn first() -> Pass {
  pass_of([
    ("", :folder(at(0), at(10))),
    ("acme", :folder(at(10), at(10))),
    ("acme/price", :file(version(5), at(10))),
    ("acme/terms", :file(version(5), at(10))),
    ("acme/annex", :folder(at(10), at(10))),
    ("acme/plans", :folder(at(10), at(10))),
    ("acme/plans/a", :file(version(5), at(10))),
  ])
}

// Since the first look, acme has rewritten its price and added a file to two of its folders.
fn sample() -> Recheck {
  Recheck {
    changes: Changes { touched: Set<Text>.of(["acme/price", "acme/new", "acme/plans/new"]) },
    pass: pass_of([
      ("", :folder(at(0), at(10))),
      ("acme", :folder(at(10), at(100))),
      ("acme/price", :file(version(100), at(100))),
      ("acme/new", :file(version(100), at(100))),
      ("acme/plans", :folder(at(100), at(100))),
      ("acme/plans/new", :file(version(100), at(100))),
    ]),
  }
}

test "a change affects its own path and those below it" {
  changes = Changes { touched: Set<Text>.of(["acme/plans"]) }
  expect changes.affect(each("acme/plans", "acme/plans/a", "acme/plans/a/b"))
  expect not changes.affect(each("", "acme", "acme/plan", "acme/plans2", "bolt/plans"))
}

test "what was touched is as the second look found it" {
  expect sample().find(first(), "acme/price") == :file(version(100), at(100))
  expect sample().find(first(), "acme/new") == :file(version(100), at(100))
}

test "the rest is as the first look found it, with any doubt that its folders now cast" {
  expect sample().find(first(), "acme/terms") == :file(version(5), at(10))
  expect sample().find(first(), "acme/plans/a") == :file(version(5), at(100))
  expect sample().find(first(), "acme/annex/old") == :absent(at(10))
  expect sample().find(first(), "acme/old") == :absent(at(100))
}

test "a writer that the first look found still counts once the second finds none" {
  var open = first()
  open.entries["acme/price"] = :file(Sighting { ..version(100), activity: :being_written }, at(100))
  expect sample().find(open, "acme/price") == open.find("acme/price")
}
