// The rule that decides what becomes of one path. It's given the deadline and the evidence about
// that path, and never the bidder, the clock or a place in the queue.
import bytes { Bytes }
import ./stamps { Stamp }

// Whether a file was at rest. Its stamp alone can't say: a long write is stamped as it begins, and
// writes through a mapping may not be stamped at all.
pub type Activity =
  | at_rest
  | unchecked     // The system wouldn't say whether anyone had it open for writing.
  | just_changed  // Another change could still have got the same stamp.
  | being_written

pub data Sighting { stamp: Stamp, activity: Activity }

// The bytes of one version, which the vault keeps under `number`.
pub data StoredCopy { number: Size, stamp: Stamp, sha256: Text }

// What the passes before the deadline knew of a path. A copy may be older than the last sighting.
pub type History = unseen | withdrawn | seen(Sighting, StoredCopy?)

// What a pass found at a path. Each `since` is a time from which that's known to have been so.
pub type Finding =
  | file(Sighting, since: Moment)  // The path has led to this inode since then.
  | special(since: Moment)         // A link, a pipe or the like, which is never opened.
  | absent(since: Moment)
  | hidden  // It, or a folder above it, couldn't be examined.

pub Sighting is Bytes
pub StoredCopy is Bytes
pub History is Bytes

pub type Status = timely | late | unproven | withdrawn

pub table Reason | status: Status | text: Str {
  unchanged      | :timely        | "It was in place, and unchanged since before the deadline."
  unchecked      | :timely        | "It was unchanged since before the deadline. Open writers couldn't be checked."
  arrived_late   | :late          | "It arrived or changed after the deadline, and no finished version was seen before."
  changed_late   | :unproven      | "It changed after the deadline, so what it held at the deadline isn't known."
  too_close      | :unproven      | "It changed too close to the deadline for the system's clock to tell."
  folder_changed | :unproven      | "A folder above it may have been moved into place after the deadline."
  still_open     | :unproven      | "It was open for writing around the deadline."
  not_finished   | :unproven      | "It wasn't seen finished before the deadline."
  over_limit     | :unproven      | "It takes the bid's total size above the limit."
  not_copied     | :unproven      | "It was there at the deadline, but changed or couldn't be read before it was copied."
  vanished       | :unproven      | "It was gone after the deadline, and may have been removed before or after it."
  not_a_file     | :unproven      | "It's a link or a special file, and wasn't opened."
  unreadable     | :unproven      | "It, or a folder above it, couldn't be examined."
  withdrawn      | :withdrawn     | "It was removed before the deadline."
}

// `sealed` goes in the bid. `set_aside` is a version that may have been in time, which is kept
// outside the bid for the agency to rule on.
pub data Verdict { reason: Reason, sealed: StoredCopy? = none, set_aside: StoredCopy? = none }

pub fn History.earlier_copy(self) -> StoredCopy? {
  if self is :seen(_, stored) { stored } else { none }
}

// Returns the earlier copy if it's of this very version.
pub fn History.copy_of(self, stamp: Stamp) -> StoredCopy? {
  if @earlier_copy() is some(stored) and stored.stamp == stamp { stored } else { none }
}

// Whether this version is the last that was seen, and it was at rest then or has been copied.
pub fn History.is_known_finished(self, stamp: Stamp) -> Bool {
  self is :seen(sighting, _)
    and sighting.stamp == stamp
    and (sighting.activity == :at_rest or @copy_of(stamp) is not none)
}

// `finding` is from the closing pass, and `closing_copy` was made after that.
pub fn judge(
  deadline: Moment,
  history: History,
  finding: Finding,
  closing_copy: StoredCopy?,
  is_over_limit: Bool = false,
) -> Verdict {
  // A file is timely just when it's known to have been there and finished, and it was copied.
  claim (result.reason.status == :timely)
    == (finding is :file(sighting, since)
      and was_there(deadline, sighting, since)
      and not is_over_limit
      and was_seen_finished(history, sighting.stamp)
      and (is_of(last_copy(history), sighting.stamp) or is_of(closing_copy, sighting.stamp)))
  claim if result.reason.status == :timely {
    finding is :file(sighting, _)
      and is_of(result.sealed, sighting.stamp)
      and (result.sealed == last_copy(history) or result.sealed == closing_copy)
  }

  // Any other file keeps its earlier copy, and is marked unproven, unless it had gone in time.
  claim if result.reason.status != :timely {
    result.sealed == if had_gone(deadline, finding) { none } else { last_copy(history) }
  }

  claim if result.sealed is not none { result.reason.status is :timely | :unproven }

  // A file is withdrawn just when it's known to have gone in time, and isn't seen to be back.
  claim (result.reason.status == :withdrawn) == match finding {
    :absent(since) => since <= deadline or history == :withdrawn
    :hidden => history == :withdrawn
    :file(_, _) | :special(_) => false
  }

  // A file that would be timely if it had been copied says so.
  claim (result.reason == :not_copied)
    == (result.reason.status != :timely
      and finding is :file(sighting, since)
      and was_there(deadline, sighting, since)
      and not is_over_limit
      and was_seen_finished(history, sighting.stamp))

  // So does one that only had to be seen finished, and it's set aside.
  claim (result.reason == :not_finished)
    == (finding is :file(sighting, since)
      and was_there(deadline, sighting, since)
      and not is_over_limit
      and not was_seen_finished(history, sighting.stamp))
  claim if result.reason == :not_finished and finding is :file(sighting, _) {
    if is_of(closing_copy, sighting.stamp) { result.set_aside == closing_copy }
  }

  // The limit only bears on files that are stamped in time, and they aren't set aside.
  claim (result.reason == :over_limit)
    == (is_over_limit and finding is :file(sighting, _) and sighting.stamp.changed < deadline)
  claim if result.reason == :over_limit { result.set_aside is none }

  // Nobody is called late without a stamp that shows it.
  claim if result.reason.status == :late {
    finding is :file(sighting, _) and sighting.stamp.changed >= deadline
  }

  claim if result.set_aside is some(stored) {
    result.reason.status == :unproven and stored.stamp.changed < deadline
  }

  earlier = history.earlier_copy()
  match finding {
    :file(sighting, _) if sighting.stamp.changed >= deadline => {
      was_finished = history is :seen(before, _) and before.activity != :being_written
      reason = if was_finished or earlier is not none { Reason.changed_late } else { :arrived_late }
      Verdict { reason, sealed: earlier }
    }
    :file(_, _) if is_over_limit => Verdict { reason: :over_limit, sealed: earlier }
    :file(sighting, since) => {
      reason = doubt(deadline, history, sighting, since)
      judge_early_stamp(history, sighting, reason, closing_copy)
    }
    :special(since) if since <= deadline => Verdict { reason: :not_a_file }
    :special(_) => Verdict { reason: :not_a_file, sealed: earlier }
    :absent(since) if since <= deadline => Verdict { reason: :withdrawn }
    :absent(_) | :hidden if history is :withdrawn => Verdict { reason: :withdrawn }
    :absent(_) => Verdict { reason: :vanished, sealed: earlier }
    :hidden => Verdict { reason: :unreadable, sealed: earlier }
  }
}

// Judges a file whose stamp is from before the deadline.
fn judge_early_stamp(
  history: History,
  sighting: Sighting,
  reason_to_doubt: Reason?,
  closing_copy: StoredCopy?,
) -> Verdict {
  stamp = sighting.stamp
  new_copy = if closing_copy is some(made) and made.stamp == stamp { closing_copy } else { none }
  if reason_to_doubt is some(reason) {
    return Verdict { reason, sealed: history.earlier_copy(), set_aside: new_copy }
  }

  sealed = history.copy_of(stamp) else new_copy
  if sealed is none {
    return Verdict { reason: :not_copied, sealed: history.earlier_copy() }
  }

  Verdict { reason: if sighting.activity == :unchecked { :unchecked } else { :unchanged }, sealed }
}

// Returns why an early stamp doesn't prove that this version was at its path at the deadline.
fn doubt(deadline: Moment, history: History, sighting: Sighting, since: Moment) -> Reason? {
  if sighting.stamp.settled() > deadline or sighting.activity == :just_changed { return :too_close }
  if since > deadline { return :folder_changed }
  if sighting.activity == :being_written { return :still_open }

  // A writer may leave no stamp and no report, so nothing that's found afterwards can stand in for
  // this. Where Linux won't report writers, only a copy shows what the file held in time.
  was_at_rest =
    history is :seen(before, _) and before.stamp == sighting.stamp and before.activity == :at_rest
  if was_at_rest or history.copy_of(sighting.stamp) is not none { none } else { :not_finished }
}

pub spec fn last_copy(history: History) -> StoredCopy? {
  match history {
    :seen(_, stored) => stored
    :unseen | :withdrawn => none
  }
}

spec fn is_of(stored: StoredCopy?, stamp: Stamp) -> Bool {
  stored is some(kept) and kept.stamp == stamp
}

spec fn was_there(deadline: Moment, sighting: Sighting, since: Moment) -> Bool {
  sighting.stamp.changed < deadline
    and sighting.stamp.settled() <= deadline
    and since <= deadline
    and sighting.activity is :at_rest | :unchecked
}

spec fn was_seen_finished(history: History, stamp: Stamp) -> Bool {
  was_seen_at_rest(history, stamp) or is_of(last_copy(history), stamp)
}

pub spec fn was_seen_at_rest(history: History, stamp: Stamp) -> Bool {
  history is :seen(before, _) and before == Sighting { stamp, activity: :at_rest }
}

spec fn had_gone(deadline: Moment, finding: Finding) -> Bool {
  finding is :absent(since) | :special(since) and since <= deadline
}

// The harm: a change that really came after the deadline passes as timely, because the kernel's
// clock was running behind when it was stamped.
pub proof fn a_late_change_is_never_timely(
  deadline: Moment,
  really_changed: Moment,
  history: History,
  sighting: Sighting,
  since: Moment,
  closing_copy: StoredCopy?,
  is_over_limit: Bool,
) {
  require really_changed > deadline, really_changed <= sighting.stamp.changed + 50ms

  claim judge(deadline, history, :file(sighting, since), closing_copy, is_over_limit).reason.status
    != :timely
}

// The harm: bytes that were written late are sealed as timely. A writer that's already at a file
// may leave no stamp and no report. So the bytes have to be from a copy that was made in time, or
// of a version that had no writer in time, whatever is found at the close.
pub proof fn late_bytes_are_never_timely(
  deadline: Moment,
  history: History,
  finding: Finding,
  closing_copy: StoredCopy?,
  is_over_limit: Bool,
) {
  spec verdict = judge(deadline, history, finding, closing_copy, is_over_limit)
  claim if verdict.reason.status == :timely {
    verdict.sealed is some(stored)
      and (last_copy(history) == stored or was_seen_at_rest(history, stored.stamp))
  }
}

// The harm: a bidder withdraws in time, and is held to the bid anyway, or gets it back in later.
pub proof fn a_withdrawn_file_stays_out(
  deadline: Moment,
  finding: Finding,
  closing_copy: StoredCopy?,
  is_over_limit: Bool,
) {
  require not (finding is :file(sighting, since)
    and sighting.stamp.changed < deadline
    and since <= deadline)

  claim judge(deadline, :withdrawn, finding, closing_copy, is_over_limit).sealed is none
}
