// All the evidence about one tender: what the passes saw, and which versions have been copied.
import bytes { Bytes }
import ./passes { Pass }
import ./stamps { Stamp }
import ./verdicts { Activity, History, StoredCopy, Verdict }

pub type Ledger {
  pub readonly deadline: Moment,
  pub readonly bidders: Set<Text> = Set(),
  histories: Map<Text, History> = Map(),
  closing: Pass? = none,
  closing_copies: Map<Text, StoredCopy> = Map(),
}
  claim every _, history in @histories {
    if history is :seen(_, some(stored)) { stored.stamp.changed < @deadline }
  }
  claim if @closing is some(pass) { pass.started >= @deadline }

pub Ledger is Bytes

// A version that should be copied.
pub data Wanted { path: Text, stamp: Stamp }

pub fn Ledger.new(deadline: Moment) -> Ledger { Ledger { deadline } }

pub fn Ledger.is_closed(self) -> Bool { @closing is not none }

fn Ledger.history(self, path: Str) -> History { @histories.get(path) else :unseen }

// A pass that ends before the deadline is provisional, and the first to start after it is the
// closing pass. One that straddles it counts for nobody, or it would favor whoever it saw first.
pub fn Ledger.add_pass(edit self, take pass: Pass) {
  claim @deadline == old @deadline
  claim if (old self).is_closed() { identical(self, old self) }
  claim if (old pass).started < @deadline <= (old pass).ended { identical(self, old self) }
  claim if (old pass).started >= @deadline {
    @is_closed() and identical(@histories, old @histories)
  }

  // Once a provisional pass has seen that a file is gone, no copy of it is left to seal.
  claim if not @is_closed() and (old pass).ended < @deadline {
    every path, history in @histories {
      if (old pass).find(path) is :absent(_) { history == :withdrawn }
    }
  }

  if @is_closed() { return }
  if pass.started >= @deadline {
    @bidders.extend(pass.bidders())
    @closing = pass
  } else if pass.ended < @deadline {
    @bidders.extend(pass.bidders())
    @add_provisional(pass)
  }
}

fn Ledger.add_provisional(edit self, pass: Pass) {
  for path, entry in pass.entries {
    if entry is :file(sighting, _) and passes.is_in_a_bid(path) {
      @histories[path] = :seen(sighting, @history(path).earlier_copy())
    }
  }

  for path, edit history in @histories {
    if pass.find(path) is :absent(_) | :special(_) { history = :withdrawn }
  }
}

// Returns the activity of a version that was copied before the deadline.
pub fn Ledger.known_activity(self, path: Str, stamp: Stamp) -> Activity? {
  history = @history(path)
  :seen(sighting, some(stored)) = history else return none
  if sighting.stamp == stamp and stored.stamp == stamp { sighting.activity } else { none }
}

// Returns the versions to copy next. The smallest come first, whoever they belong to, so neither a
// bidder's name nor a rival's huge file decides who gets copied in time.
pub fn Ledger.wanted(self) -> List<Wanted> {
  versions = if @closing is some(pass) { @wanted_at_close(pass) } else { @wanted_early() }
  versions.sorted_by(version => (version.stamp.size, version.stamp.changed))
}

fn Ledger.wanted_early(self) -> List<Wanted> {
  @histories.filter_map((path, history) => {
    :seen(sighting, _) = history else return none
    if sighting.activity is :being_written | :just_changed { return none }
    @want(path, sighting.stamp)
  })
}

fn Ledger.wanted_at_close(self, pass: Pass) -> List<Wanted> {
  pass.entries.filter_map((path, entry) => {
    :file(sighting, _) = entry else return none
    if not passes.is_in_a_bid(path) or @closing_copies.has(path) { return none }
    @want(path, sighting.stamp)
  })
}

fn Ledger.want(self, path: Str, stamp: Stamp) -> Wanted? {
  if stamp.changed >= @deadline or @history(path).copy_of(stamp) is not none { return none }
  Wanted { path, stamp }
}

// Records a copy of a version that `wanted` returned since the last pass.
pub fn Ledger.add_copy(edit self, path: Str, stored: StoredCopy) {
  require stored.stamp.changed < @deadline
  claim @deadline == old @deadline

  // Copying one file has no bearing on any other, so the order can't matter.
  claim every other: Text {
    if other != path { @verdict(other) == (old self).verdict(other) }
  }

  if @is_closed() {
    @closing_copies[path] = stored
  } else {
    :seen(sighting, _) = @history(path) else panic("a provisional copy is of a file that was seen")
    @histories[path] = :seen(sighting, stored)
  }
}

pub fn Ledger.copy_numbers(self) -> Set<Int> {
  var numbers = Set<Int>()
  for _, history in @histories {
    if history.earlier_copy() is some(stored) { numbers.add(stored.number) }
  }

  for _, stored in @closing_copies { numbers.add(stored.number) }
  numbers
}

// Returns every path that belongs on a receipt, sorted.
pub fn Ledger.paths(self) -> List<Text> {
  var paths = Set.of(@histories.keys())
  if @closing is some(pass) { paths.extend(pass.reportable_paths()) }
  paths.keys().sorted()
}

// Returns none until the closing pass has been made.
pub fn Ledger.verdict(self, path: Str) -> Verdict? {
  claim (result is not none) == @is_closed()
  claim if @closing is some(pass) {
    result == verdicts.judge(@deadline, @history(path), pass.find(path), @closing_copies.get(path))
  }

  // Whatever the passes saw, no version that's stamped from the deadline on is ever sealed.
  claim if result is some(verdict) and verdict.sealed is some(stored) {
    stored.stamp.changed < @deadline
  }

  pass = try @closing
  verdicts.judge(@deadline, @history(path), pass.find(path), @closing_copies.get(path))
}

// Returns the stamp of the file that the closing pass found.
pub fn Ledger.closing_stamp(self, path: Str) -> Stamp? {
  if (try @closing).find(path) is :file(sighting, _) { sighting.stamp } else { none }
}
