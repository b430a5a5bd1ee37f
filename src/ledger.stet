// All the evidence about one tender: what the passes saw, and which versions have been copied.
import bytes { Bytes }
import ./bid_limits { FileSize, MaxBid }
import ./passes { Pass }
import ./rechecks { Recheck }
import ./stamps { Stamp }
import ./verdicts { Activity, Finding, History, StoredCopy, Verdict }
import ./subpaths

// The most withdrawn names that are kept for one bidder. All of the ledger is saved at the close.
pub const max_withdrawn = 10_000

pub type Ledger {
  pub readonly deadline: Moment,
  pub readonly bidders: Set<Text> = Set(),
  histories: Map<Text, History> = Map(),
  closing: Pass? = none,
  closing_copies: Map<Text, StoredCopy> = Map(),
  recheck: Recheck? = none,
  pub readonly max_bid: MaxBid? = none,  // A new ledger has none yet, and nor has an older vault's.
  // When `histories` last changed. An older vault's ledger doesn't say.
  last_noted: Moment? = none,
  pub readonly moves: List<Move> = [],       // Oldest first.
  pub readonly abridged: Set<Text> = Set(),  // The bidders who have had withdrawn names dropped.
}
  claim every _, history in @histories {
    if history is :seen(_, some(stored)) { stored.stamp.changed < @deadline }
  }
  claim if @closing is some(pass) { pass.started >= @deadline }
  // The moves lead to the deadline with no gap, and none comes twice running.
  claim every i in 0..@moves.size {
    @moves[i].from != @moves[i].to
      and @moves[i].to == if i + 1 < @moves.size { @moves[i + 1].from } else { @deadline }
  }

// A change of the deadline.
pub data Move { from: Moment, to: Moment, made: Moment }

pub Ledger is Bytes
pub Move is Bytes

// Why a move can't be made. `noted_since` has the time that the new deadline would have to be
// after.
pub type Refusal = closed | other_deadline | noted_since(Moment)

// One version of the file at a path.
pub data Version { path: Text, stamp: Stamp }

pub fn Ledger.new(deadline: Moment) -> Ledger { Ledger { deadline } }

// A ledger that already has a limit keeps it.
pub fn Ledger.adopt_limit(edit self, max_bid: MaxBid) {
  claim identical(self, Ledger { ..old self, max_bid: old @max_bid else max_bid })

  if @max_bid is none { @max_bid = max_bid }
}

pub fn Ledger.is_closed(self) -> Bool { @closing is not none }

// Whether this was the latest move, so that asking for it again is no new one.
pub fn Ledger.was_last_moved(self, from: Moment, to: Moment) -> Bool {
  @moves.last() is some(last) and last.from == from and last.to == to
}

// The ledger only keeps what was last known of each path, so it can't be wound back. An earlier
// deadline has to come after all that it has noted, or a late change could pass for a timely one.
// `last_saved` stands in for when that was, in an older vault.
pub fn Ledger.move_deadline(edit self, move: Move, last_saved: Moment) {
  require move.from != move.to

  // It changes the deadline and records that, or else does nothing. All the evidence is kept.
  claim if succeeds {
    identical(self, Ledger { ..old self, deadline: move.to, moves: @moves })
      and @moves == old @moves + [move]
      and @was_last_moved(move.from, move.to)
  } else {
    identical(self, old self)
  }

  // It's made just when the ledger is open and at the old deadline, and isn't being wound back.
  claim succeeds
    == (not (old self).is_closed()
      and move.from == old @deadline
      and (move.to > move.from or (old self).is_all_from_before(move.to, last_saved)))

  // The harm: what was seen or copied late comes to count as seen or copied in time.
  claim if @deadline < old @deadline and @has_noted_since(@deadline) { @histories.is_empty() }

  if @is_closed() { fail Refusal.closed }
  if move.from != @deadline { fail Refusal.other_deadline }
  if move.to < @deadline and @known_by(last_saved) is some(known) and known >= move.to {
    fail Refusal.noted_since(known)
  }

  @deadline = move.to
  @moves.push(move)
}

spec fn Ledger.is_all_from_before(self, time: Moment, last_saved: Moment) -> Bool {
  every _, history in @histories {
    (@last_noted else last_saved) < time
      and if verdicts.last_copy(history) is some(stored) { stored.stamp.changed < time }
  }
}

// Returns a time by which all that's noted was known, or none if nothing is. The copies' stamps
// count too, in case a clock was set back.
fn Ledger.known_by(self, last_saved: Moment) -> Moment? {
  if @histories.is_empty() { return none }
  var known = @last_noted else last_saved
  for _, history in @histories {
    if history.earlier_copy() is some(stored) { known = max(known, stored.stamp.changed) }
  }

  known
}

fn Ledger.history(self, path: Str) -> History { @histories.get(path) else :unseen }

// A pass that ends before the deadline is provisional, and the first to start after it is the
// closing pass. One that straddles it counts for nobody, or it would favor whoever it saw first.
pub fn Ledger.add_pass(edit self, take pass: Pass) {
  claim @deadline == old @deadline and @moves == old @moves
  claim if (old self).is_closed() { identical(self, old self) }
  claim if (old pass).started < @deadline <= (old pass).ended { identical(self, old self) }
  claim if (old pass).started >= @deadline {
    @is_closed() and identical(@histories, old @histories)
  }

  claim if not (old self).is_closed() and @is_closed() { @closing == old pass }

  // Once a provisional pass has seen that a file is gone, no copy of it is left to seal.
  claim if not @is_closed() and (old pass).ended < @deadline {
    every path, history in @histories {
      if (old pass).find(path) is :absent(_) { history == :withdrawn }
    }
  }

  // Nothing else costs a file its copy: not a change, and not being out of sight.
  claim every path: Text {
    if (old pass).find(path) is :file(_, _) | :hidden {
      verdicts.last_copy(@history(path)) == verdicts.last_copy((old self).history(path))
    }
  }

  // A provisional pass notes every file that it finds in a bid. But a version that was already
  // known to be finished stays so, since no write could have left its stamp as it was.
  claim if not @is_closed() and (old pass).ended < @deadline {
    every path, entry in (old pass).entries {
      if entry is :file(sighting, _) and subpaths.is_in_a_bid(path) {
        if (old self).history(path).is_known_finished(sighting.stamp) {
          @history(path) == (old self).history(path)
        } else {
          @history(path) is :seen(noted, _) and noted == sighting
        }
      }
    }
  }

  // The harm: a name is dropped, and its bidder isn't told.
  claim every path, _ in old @histories {
    @histories.has(path) or @abridged.has(subpaths.bidder_of(path))
  }

  claim every bidder in old @abridged { @abridged.has(bidder) }

  // Whatever it changes is on record as noted no earlier than the pass ended.
  claim if old @last_noted is some(before) { @has_noted_since(before) }
  claim every path: Text {
    @history(path) == (old self).history(path) or @has_noted_since((old pass).ended)
  }

  if @is_closed() { return }
  if pass.started >= @deadline {
    @bidders.extend(pass.bidders())
    @closing = pass
  } else if pass.ended < @deadline {
    @bidders.extend(pass.bidders())
    @add_provisional(pass)
    @drop_excess_withdrawn(pass.ended)
  }
}

// A pass that finds nothing new leaves the ledger as it was, so that it needn't be saved again.
fn Ledger.add_provisional(edit self, pass: Pass) {
  for path, entry in pass.entries {
    if entry is :file(sighting, _) and subpaths.is_in_a_bid(path) {
      history = @history(path)
      seen = History.seen(sighting, history.earlier_copy())
      if not history.is_known_finished(sighting.stamp) and seen != history {
        @histories[path] = seen
        @last_noted = later_of(@last_noted, pass.ended)
      }
    }
  }

  for path, edit history in @histories {
    if history != :withdrawn and pass.find(path) is :absent(_) | :special(_) {
      history = :withdrawn
      @last_noted = later_of(@last_noted, pass.ended)
    }
  }
}

// A withdrawn file has no copy, so dropping its name can't get it into a bid.
fn Ledger.drop_excess_withdrawn(edit self, now: Moment) {
  claim @deadline == old @deadline and @moves == old @moves and @closing == old @closing
  claim every path, history in @histories { (old @histories).get(path) == history }
  claim every path, history in old @histories {
    @histories.get(path) == history
      or (history == :withdrawn
        and not @histories.has(path)
        and @abridged.has(subpaths.bidder_of(path))
        and @has_noted_since(now))
  }

  claim every bidder in old @abridged { @abridged.has(bidder) }
  claim if old @last_noted is some(before) { @has_noted_since(before) }

  excess = @excess_withdrawn()
  if excess.is_empty() { return }
  for path in excess { @abridged.add(subpaths.bidder_of(path)) }
  prove every path in excess { @abridged.has(subpaths.bidder_of(path)) }
  @histories.retain((path, _) => not excess.has(path))
  @last_noted = later_of(@last_noted, now)
}

// Returns each bidder's withdrawn paths, apart from the last that were first seen.
fn Ledger.excess_withdrawn(self) -> Set<Text> {
  claim every path in result { @history(path) == :withdrawn }

  var counts = Map<Text, Int>(), excess = Set<Text>()
  for path, history in reverse @histories {
    if history != :withdrawn { continue }
    edit count = counts.get_or_insert(subpaths.bidder_of(path), 0)
    count += 1
    if count > max_withdrawn { excess.add(path) }
  }

  excess
}

spec fn Ledger.has_noted_since(self, time: Moment) -> Bool {
  @last_noted is some(noted) and noted >= time
}

// The passes have their own thread, so one may be added after a copy that was made later.
fn later_of(noted: Moment?, time: Moment) -> Moment { max(noted else time, time) }

// Records the second look, which comes straight after the closing pass and before any more copies.
pub fn Ledger.add_recheck(edit self, take recheck: Recheck) {
  require @is_closed() and @recheck is none
  claim @deadline == old @deadline and identical(@histories, old @histories)
  claim @recheck == old recheck and @closing == old @closing and @moves == old @moves
  claim @abridged == old @abridged

  @bidders.extend(recheck.pass.bidders())
  @recheck = recheck
}

// Returns what was at a path at the close, or none until then.
fn Ledger.finding(self, path: Str) -> Finding? {
  pass = try @closing
  if @recheck is some(recheck) { recheck.find(pass, path) } else { pass.find(path) }
}

// Returns the activity of a version that was copied before the deadline.
pub fn Ledger.known_activity(self, path: Str, stamp: Stamp) -> Activity? {
  history = @history(path)
  :seen(sighting, some(stored)) = history else return none
  if sighting.stamp == stamp and stored.stamp == stamp { sighting.activity } else { none }
}

// Returns the paths whose latest versions take their bids above the limit. Late ones don't count.
pub fn Ledger.over_limit(self) -> Set<Text> {
  max_bid = @max_bid else return Set()
  files = @latest_versions().filter_map(version => {
    if version.stamp.changed >= @deadline { return none }
    FileSize { path: version.path, size: version.stamp.size }
  })

  bid_limits.over_limit(files, max_bid)
}

fn Ledger.latest_versions(self) -> List<Version> {
  if @is_closed() {
    return @paths().filter_map(path => Version { path, stamp: try @closing_stamp(path) })
  }

  @histories.filter_map((path, history) => {
    if history is :seen(sighting, _) { Version { path, stamp: sighting.stamp } } else { none }
  })
}

// Returns the versions that need a copy, smallest first, whoever they belong to. They're copied in
// that order after the close. Until then, `Turns` also goes by how long each has waited.
pub fn Ledger.wanted(self) -> List<Version> {
  claim every version in result { version.stamp.changed < @deadline }
  claim every i in 1..result.size { result[i - 1].stamp.size <= result[i].stamp.size }
  claim every version: Version {
    result.has(version) == (@uncopied().has(version) and not @over_limit().has(version.path))
  }

  over_limit = @over_limit()
  versions = @uncopied().filter(version => not over_limit.has(version.path))
  versions.sorted_by(version => (version.stamp.size, version.stamp.changed, version.stamp.inode))
}

fn Ledger.uncopied(self) -> List<Version> {
  claim every version in result { version.stamp.changed < @deadline }

  // Until the close, every finished version that has no copy is here.
  claim if not @is_closed() {
    every path, history in @histories {
      if history is :seen(sighting, stored)
          and sighting.activity is :at_rest | :unchecked
          and sighting.stamp.changed < @deadline
          and stored?.stamp != sighting.stamp {
        result.has(Version { path, stamp: sighting.stamp })
      }
    }
  }

  // After it, so is every version that only needs a copy to be timely, or wasn't seen finished.
  claim every path: Text {
    if subpaths.is_in_a_bid(path)
        and @verdict(path, false) is some(verdict)
        and (verdict.reason == :not_copied
          or (verdict.reason == :not_finished and verdict.set_aside is none)) {
      @closing_stamp(path) is some(stamp) and result.has(Version { path, stamp })
    }
  }

  if @is_closed() { @wanted_at_close() } else { @wanted_early() }
}

fn Ledger.wanted_early(self) -> List<Version> {
  @histories.filter_map((path, history) => {
    :seen(sighting, _) = history else return none
    if sighting.activity is :being_written | :just_changed { return none }
    @want(path, sighting.stamp)
  })
}

fn Ledger.wanted_at_close(self) -> List<Version> {
  claim every version in result { version.stamp.changed < @deadline }
  claim every path: Text {
    if subpaths.is_in_a_bid(path)
        and @closing_stamp(path) is some(stamp)
        and stamp.changed < @deadline
        and @history(path).copy_of(stamp) is none
        and @closing_copies.get(path)?.stamp != stamp {
      result.has(Version { path, stamp })
    }
  }

  @paths().filter_map(path => {
    stamp = try @closing_stamp(path)
    if @closing_copies.get(path)?.stamp == stamp { none } else { @want(path, stamp) }
  })
}

fn Ledger.want(self, path: Str, stamp: Stamp) -> Version? {
  if stamp.changed >= @deadline or @history(path).copy_of(stamp) is not none { return none }
  Version { path, stamp }
}

// Records a copy of a version that `wanted` returned since the last pass.
pub fn Ledger.add_copy(edit self, path: Str, stored: StoredCopy, now: Moment) {
  require stored.stamp.changed < @deadline
  claim @deadline == old @deadline and @moves == old @moves and @abridged == old @abridged
  claim if old @last_noted is some(before) { @has_noted_since(before) }
  claim @is_closed() or @has_noted_since(now)

  // The copy is kept, and one that's made after the close doesn't displace the earlier one.
  claim if @is_closed() {
    @closing_copies.get(path) == stored and identical(@histories, old @histories)
  } else {
    verdicts.last_copy(@history(path)) == stored
  }

  claim every other: Text {
    other == path or @history(other) == (old self).history(other)
  }

  // Copying one file has no bearing on any other, so the order can't matter.
  claim every other: Text {
    every is_over_limit: Bool {
      if other != path {
        @verdict(other, is_over_limit) == (old self).verdict(other, is_over_limit)
      }
    }
  }

  if @is_closed() {
    @closing_copies[path] = stored
  } else {
    :seen(sighting, _) = @history(path) else panic("a provisional copy is of a file that was seen")
    @histories[path] = :seen(sighting, stored)
    @last_noted = later_of(@last_noted, now)
  }
}

// Returns each provisional copy, with its path.
pub fn Ledger.earlier_copies(self) -> List<(Text, StoredCopy)> {
  @histories.filter_map((path, history) => (copy path, try history.earlier_copy()))
}

pub fn Ledger.copy_numbers(self) -> Set<Int> {
  // The vault removes any other, so this has to have each copy that could still be sealed.
  claim every _, history in @histories {
    if verdicts.last_copy(history) is some(stored) { result.has(stored.number) }
  }

  claim every _, stored in @closing_copies { result.has(stored.number) }

  var numbers = Set<Int>()
  for _, history in @histories {
    if history.earlier_copy() is some(stored) { numbers.add(stored.number) }
  }

  for _, stored in @closing_copies { numbers.add(stored.number) }
  numbers
}

// Returns every path that belongs on a receipt, sorted.
pub fn Ledger.paths(self) -> List<Text> {
  claim every path, _ in @histories { result.has(path) }
  claim every path: Text {
    if subpaths.is_in_a_bid(path) and @finding(path) is some(:file(_, _) | :special(_)) {
      result.has(path)
    }
  }

  claim every path in result { result.count(other => other == path) == 1 }

  var paths = Set.of(@histories.keys())
  if @closing is some(pass) {
    paths.extend(
      if @recheck is some(recheck) {
        recheck.reportable_paths(pass)
      } else {
        pass.reportable_paths()
      }
    )
  }

  paths.keys().sorted()
}

// Returns none until the closing pass has been made. `over_limit` gives the second argument.
pub fn Ledger.verdict(self, path: Str, is_over_limit: Bool) -> Verdict? {
  claim (result is not none) == @is_closed()
  claim if @finding(path) is some(finding) {
    result == verdicts.judge(
      @deadline,
      @history(path),
      finding,
      @closing_copies.get(path),
      is_over_limit,
    )
  }

  // Whatever the passes saw, no version that's stamped from the deadline on is ever sealed.
  claim if result is some(verdict) and verdict.sealed is some(stored) {
    stored.stamp.changed < @deadline
  }

  // A file that the kernel reported as written to during the close is never timely.
  claim if @recheck is some(recheck) and recheck.changes.written.has(path) {
    result?.reason.status != :timely
  }

  // Nor is one that the closing pass found a writer at, whatever is seen or reported afterwards.
  claim if @closing is some(pass) and pass.entries.get(path) is some(:file(sighting, _)) {
    if sighting.activity == :being_written { result?.reason.status != :timely }
  }

  // Whatever the close shows, timely bytes were copied in time, or seen with no writer in time.
  claim if result is some(verdict) and verdict.reason.status == :timely {
    verdict.sealed is some(stored)
      and (verdicts.last_copy(@history(path)) == stored
        or verdicts.was_seen_at_rest(@history(path), stored.stamp))
  }

  verdicts.judge(
    @deadline,
    @history(path),
    try @finding(path),
    @closing_copies.get(path),
    is_over_limit,
  )
}

// Returns the stamp of the file that was found at the close.
pub fn Ledger.closing_stamp(self, path: Str) -> Stamp? {
  if @finding(path) is some(:file(sighting, _)) { sighting.stamp } else { none }
}
