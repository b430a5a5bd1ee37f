// A pass is one look at the metadata of everything in the inbox. This module works out what a pass
// shows about a path. Paths start at the inbox, as in acme/prices.csv, and "" is the inbox itself.
import bytes { Bytes }
import ./stamps { Stamp }
import ./verdicts { Finding, Sighting }
import ./subpaths { is_in_a_bid }

// Each `since` is a time from which the path is known to have led to this entry.
pub type Entry =
  | file(Sighting, since: Moment)
  | special(since: Moment)
  | folder(since: Moment, names_since: Moment?)  // The second is none if it couldn't be listed.
  | unknown

pub data Pass { started: Moment, ended: Moment, entries: Map<Text, Entry> }

pub Entry is Bytes
pub Pass is Bytes { removed = ["linked"] }

// Returns a time from which an entry's path is known to have led to it.
//
// Moving a folder doesn't stamp the files inside, so a file's own stamp isn't enough: each step of
// its path has to be shown to be old. A move stamps both the thing that's moved and the folder that
// receives it, so either stamp will do for a step. The folder's has to be read after the entry's.
pub fn in_place_since(folder_since: Moment, folder: Stamp, entry: Stamp) -> Moment {
  claim result >= folder_since
  claim every time: Moment {
    (result <= time)
      == (folder_since <= time and (folder.settled() <= time or entry.settled() <= time))
  }

  max(folder_since, min(folder.settled(), entry.settled()))
}

pub fn Pass.find(self, path: Str) -> Finding {
  claim if result is :file(sighting, since) { @entries.get(path) == Entry.file(sighting, since) }
  claim if @entries.get(path) is some(:file(sighting, since)) {
    result == Finding.file(sighting, since)
  }

  claim if result is :special(since) { @entries.get(path) == Entry.special(since) }

  // A file is known to have been missing at a time just when what's nearest to its path was already
  // in place then, and already left no room for it.
  claim every time: Moment {
    (result is :absent(since) and since <= time)
      == (@nearest(path) is some(holder) and rules_out(@entries[holder], holder == path, time))
  }

  match @entries.get(path) else return @find_missing(path) {
    :file(sighting, since) => :file(sighting, since)
    :special(since) => :special(since)
    :folder(since, _) => :absent(since)
    :unknown => :hidden
  }
}

pub fn Pass.found_writer(self, path: Str) -> Bool {
  @entries.get(path) is some(:file(sighting, _)) and sighting.activity == :being_written
}

// The nearest entry above a missing path says how long it has been missing.
fn Pass.find_missing(self, path: Str) -> Finding {
  claim result is :absent(_) | :hidden

  holder = @nearest(path) else return :hidden
  match @entries[holder] {
    :folder(since, some(names_since)) => :absent(max(since, names_since))
    :file(_, since) | :special(since) => :absent(since)
    :folder(_, none) | :unknown => :hidden
  }
}

// Whether an entry at a path, or else the nearest one above it, shows that no file was there.
spec fn rules_out(entry: Entry, is_at_path: Bool, time: Moment) -> Bool {
  match entry {
    :folder(since, names_since) => {
      since <= time and (is_at_path or (names_since is some(listed) and listed <= time))
    }
    :file(_, since) | :special(since) => not is_at_path and since <= time
    :unknown => false
  }
}

// Returns the path itself if it has an entry, and otherwise the nearest one above it that has.
pub fn Pass.nearest(self, path: Str) -> Str? {
  claim if result is some(holder) { @entries.has(holder) and subpaths.is_within(path, holder) }
  claim every other: Text {
    if @entries.has(other) and subpaths.is_within(path, other) {
      result is some(holder) and holder.size >= other.size
    }
  }

  var above = path
  while not @entries.has(above) {
    invariant every other: Text {
      if @entries.has(other) and subpaths.is_within(path, other) { above.size >= other.size }
    }

    if above.is_empty() { return none }
    above = subpaths.parent(above)
  }

  above
}

// Each folder directly in the inbox is a bidder's, and so may be what couldn't be examined there.
pub fn Pass.bidders(self) -> List<Text> {
  @entries.filter_map((path, entry) => {
    is_bidder = not path.is_empty() and not is_in_a_bid(path) and entry is :folder(_, _) | :unknown
    if is_bidder { copy path } else { none }
  })
}

// Returns the names in the inbox that belong to no bidder.
pub fn Pass.strays(self) -> List<Text> {
  @entries.filter_map((path, entry) => {
    if not is_in_a_bid(path) and entry is :file(_, _) | :special(_) { copy path } else { none }
  })
}

// Returns the paths that a bidder should hear about. A folder that couldn't be read ends in a
// slash.
pub fn Pass.reportable_paths(self) -> List<Text> {
  claim every path, entry in @entries {
    if is_in_a_bid(path) and entry is :file(_, _) | :special(_) | :unknown { result.has(path) }
  }

  @entries.filter_map((path, entry) => match entry {
    :folder(_, some(_)) => none
    :folder(_, none) => "{path}/"
    :unknown if not is_in_a_bid(path) => "{path}/"
    :file(_, _) | :special(_) | :unknown => if is_in_a_bid(path) { copy path } else { none }
  })
}
