const noon = Moment.from_seconds(1_800_000_000)
const long_before = noon - 1h

fn version(changed: Moment) -> Stamp { Stamp { inode: 7, size: 3, changed } }
fn at_rest(changed: Moment) -> Sighting { Sighting { stamp: version(changed), activity: :at_rest } }

fn copied(changed: Moment) -> StoredCopy {
  StoredCopy { number: 1, stamp: version(changed), sha256: "" }
}

fn seen_early() -> History { :seen(at_rest(long_before), copied(long_before)) }

// Judges a file that was copied after the close, and seen at rest in time if its stamp allows that.
fn newcomer(changed: Moment) -> Verdict {
  history: History = if changed < noon { :seen(at_rest(changed), none) } else { :unseen }
  judge(noon, history, :file(at_rest(changed), long_before), copied(changed))
}

test "the edges of the deadline" {
  expect newcomer(noon - 50ms) == Verdict { reason: :unchanged, sealed: copied(noon - 50ms) }
  expect newcomer(noon - 49ms) == Verdict { reason: :too_close, set_aside: copied(noon - 49ms) }
  expect newcomer(noon - 1us).reason == :too_close
  expect newcomer(noon) == Verdict { reason: :arrived_late }
  expect newcomer(noon + 24h * 365_000) == Verdict { reason: :arrived_late }
}

test "a disk that keeps whole seconds leaves the last second in doubt" {
  expect newcomer(noon - 1s).reason == :too_close
  expect newcomer(noon - 2s).reason == :unchanged
}

test "a late change keeps the earlier copy" {
  expect judge(noon, seen_early(), :file(at_rest(noon + 1s), long_before), none)
    == Verdict { reason: :changed_late, sealed: copied(long_before) }
}

test "an upload that ran past the deadline is late, but a finished one that changed is unproven" {
  late = Finding.file(at_rest(noon + 1s), long_before)
  uploading = Sighting { stamp: version(long_before), activity: :being_written }
  expect judge(noon, :seen(uploading, none), late, none) == Verdict { reason: :arrived_late }
  expect judge(noon, :seen(at_rest(long_before), none), late, none)
    == Verdict { reason: :changed_late }
}

test "an old file in a folder that may have come late is set aside" {
  expect judge(noon, :unseen, :file(at_rest(long_before), noon + 1s), copied(long_before))
    == Verdict { reason: :folder_changed, set_aside: copied(long_before) }
}

test "a writer leaves a doubt, whichever side of the deadline it was seen on" {
  open = Sighting { stamp: version(long_before), activity: :being_written }
  expected = Verdict { reason: :still_open, set_aside: copied(long_before) }
  expect judge(noon, :unseen, :file(open, long_before), copied(long_before)) == expected
  expect judge(noon, :seen(open, none), :file(at_rest(long_before), noon), copied(long_before))
    == Verdict { ..expected, reason: :not_finished }
}

test "a version has to have been seen with no writer, or copied, however old it is" {
  stamp = Stamp { ..version(long_before), size: each(3, 400_000_000) }
  stored = StoredCopy { number: 1, stamp, sha256: "" }
  found = Finding.file(Sighting { stamp, activity: :at_rest }, long_before)
  doubtful = Verdict { reason: :not_finished, set_aside: stored }
  expect judge(noon, :unseen, found, stored) == doubtful
  for activity in [Activity.unchecked, :just_changed] {
    expect judge(noon, :seen(Sighting { stamp, activity }, none), found, stored) == doubtful
  }

  expect judge(noon, :seen(at_rest(noon - 2h), copied(noon - 2h)), found, stored)
    == Verdict { ..doubtful, sealed: copied(noon - 2h) }
  expect judge(noon, :seen(Sighting { stamp, activity: :at_rest }, none), found, stored)
    == Verdict { reason: :unchanged, sealed: stored }

  unchecked = Sighting { stamp, activity: :unchecked }
  expect judge(noon, :seen(unchecked, none), :file(unchecked, long_before), stored) == doubtful
  expect judge(noon, :seen(unchecked, stored), :file(unchecked, long_before), none)
    == Verdict { reason: :unchecked, sealed: stored }
}

test "a missing file is withdrawn only if it's known to have gone in time" {
  expect judge(noon, seen_early(), :absent(noon - 1s), none) == Verdict { reason: :withdrawn }
  expect judge(noon, :withdrawn, :absent(noon + 1s), none) == Verdict { reason: :withdrawn }
  expect judge(noon, seen_early(), :absent(noon + 1s), none)
    == Verdict { reason: :vanished, sealed: copied(long_before) }
  expect judge(noon, seen_early(), :hidden, none)
    == Verdict { reason: :unreadable, sealed: copied(long_before) }
}
