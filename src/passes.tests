fn at(seconds: Int) -> Moment { Moment.from_seconds(seconds) }

const sighting = Sighting { stamp: Stamp { inode: 1, size: 1, changed: at(1) }, activity: :at_rest }

fn sample() -> Pass {
  entries = Map<Text, Entry>.of_pairs([
    ("", :folder(at(0), at(90))),
    ("acme", :folder(at(10), at(20))),
    ("acme/bid", :file(sighting, at(11))),
    ("acme/link", :special(at(12))),
    ("acme/moved", :folder(at(50), at(5))),
    ("acme/locked", :folder(at(13), none)),
    ("acme/mount", :unknown),
  ])
  Pass { started: at(100), ended: at(101), entries }
}

test "what's at a path" {
  expect sample().find("acme/bid") == :file(sighting, at(11))
  expect sample().find("acme/link") == :special(at(12))
  expect sample().find("acme/locked") == :absent(at(13))
  expect sample().find("acme/mount") == :hidden
}

test "a path has been missing for as long as the nearest thing above it has stood still" {
  expect sample().find("acme/old") == :absent(at(20))
  expect sample().find("acme/a/b/c") == :absent(at(20))
  expect sample().find("acme/moved/old") == :absent(at(50))
  expect sample().find("acme/bid/old") == :absent(at(11))
  expect sample().find("other/bid") == :absent(at(90))
}

test "nothing is missing from a folder that couldn't be listed" {
  expect sample().find("acme/locked/bid") == :hidden
  expect sample().find("acme/mount/a/bid") == :hidden
}
