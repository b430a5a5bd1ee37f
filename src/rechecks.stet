// The closing pass takes a moment, and comes to some bidders before others. So whatever changes in
// that moment is looked at again afterwards, and everyone is judged as if the pass had come to them
// last.
import bytes { Bytes }
import ./passes { Pass }
import ./verdicts { Finding, Sighting }
import ./subpaths

// What the kernel reported from just before the deadline until the end of the closing pass.
pub data Changes {
  touched: Set<Text> = Set(),
  written: Set<Text> = Set(),  // The files at which a write ended, or which a writer closed.
  is_complete: Bool = false,   // Nothing from the deadline on was lost, or thrown away.
}

// `pass` only has the paths that the changes affect, and the folders that lead to them.
pub data Recheck { changes: Changes, pass: Pass }

pub Changes is Bytes
pub Recheck is Bytes

// Whether the path, or a folder above it, was touched.
pub fn Changes.affect(self, path: Str) -> Bool {
  claim result == any top in @touched { not top.is_empty() and subpaths.is_within(path, top) }

  var above = path
  while not above.is_empty() {
    invariant subpaths.is_within(path, above)
    invariant every top in @touched {
      if subpaths.is_within(path, top) { top.size <= above.size }
    }

    if @touched.has(above) { return true }
    above = subpaths.parent(above)
  }

  false
}

// Returns the folders that the second look has to go through.
pub fn Changes.folders_above(self) -> Set<Text> {
  var folders = Set<Text>()
  for path in @touched {
    var above = subpaths.parent(path)
    while folders.add(above) { above = subpaths.parent(above) }
  }

  folders
}

// Returns what the two looks show about a path, where `first` is the closing pass.
pub fn Recheck.find(self, first: Pass, path: Str) -> Finding {
  // The second look casts doubt on other files, but never lifts one.
  claim if not @changes.affect(path) and result is :file(sighting, since) {
    first.find(path) is :file(seen, seen_since)
      and sighting.stamp == seen.stamp
      and (sighting.activity == seen.activity or sighting.activity == :being_written)
      and since >= seen_since
  }

  claim if result is :file(_, _) | :special(_) {
    source = if @changes.affect(path) { @pass.entries.get(path) } else { first.entries.get(path) }
    source is some(:file(_, _) | :special(_))
  }

  // It leaves a file alone if that wasn't touched, and nor was the way to it.
  claim if first.find(path) is :file(sighting, since)
      and not @changes.affect(path)
      and not @changes.written.has(path)
      and not @pass.entries.has(path) {
    if @pass.nearest(path) is some(holder) {
      if @pass.entries[holder] is :folder(later, _) {
        result == Finding.file(sighting, max(since, later))
      }
    } else {
      result == Finding.file(sighting, since)
    }
  }

  // A file is only missing since a time that one of the looks vouches for. If it was touched, that
  // has to be the second.
  claim if result is :absent(since) {
    result == @pass.find(path)
      or (not @changes.affect(path) and first.find(path) is :absent(seen) and since >= seen)
  }

  // A write is stamped as it begins, so only the kernel's report shows that it ran on.
  claim if @changes.written.has(path) and result is :file(sighting, _) {
    sighting.activity == :being_written
  }

  // A writer that the closing pass found may have left since, without a report.
  had_writer = @changes.written.has(path) or first.found_writer(path)
  found = @find_by_stamps(first, path)
  if found is :file(sighting, since) and had_writer {
    return :file(Sighting { ..sighting, activity: :being_written }, since)
  }

  found
}

fn Recheck.find_by_stamps(self, first: Pass, path: Str) -> Finding {
  if @changes.affect(path) or @pass.entries.get(path) is some(:folder(_, _)) {
    return @pass.find(path)
  }

  match first.find(path) {
    :file(sighting, since) => :file(sighting, @in_place_since(path, since))
    :special(since) => :special(@in_place_since(path, since))
    :absent(since) => :absent(@missing_since(first, path, @in_place_since(path, since)))
    :hidden => :hidden
  }
}

// Returns the paths that a bidder should hear about. One may be there twice.
pub fn Recheck.reportable_paths(self, first: Pass) -> List<Text> {
  claim every path: Text {
    if subpaths.is_in_a_bid(path) and @find(first, path) is :file(_, _) | :special(_) {
      result.has(path)
    }
  }

  // What had gone by the second look would have been missed if the pass had come to it later.
  kept = first.reportable_paths().filter(path => @find(first, path) is not :absent(_))
  kept + @pass.reportable_paths().filter(path => @changes.affect(path))
}

// A change beside a path stamps the folders that lead to it, which may leave them in doubt.
fn Recheck.in_place_since(self, path: Str, since: Moment) -> Moment {
  holder = @pass.nearest(path) else return since
  match @pass.entries[holder] {
    :folder(later, _) | :file(_, later) | :special(later) => max(since, later)
    :unknown => since
  }
}

// A change in the folder that a path is missing from hides when that path went.
fn Recheck.missing_since(self, first: Pass, path: Str, since: Moment) -> Moment {
  holder = first.nearest(path) else return since
  if @pass.entries.get(holder) is some(:folder(_, some(later))) { max(since, later) } else { since }
}

// The harm: a bidder who changes a file late does better for having been seen before the change.
// All that's kept from the first look is whether it found a writer.
pub proof fn being_seen_first_is_no_help(recheck: Recheck, before: Pass, after: Pass, path: Text) {
  require recheck.changes.affect(path), before.found_writer(path) == after.found_writer(path)

  claim recheck.find(before, path) == recheck.find(after, path)
}
