// Makes passes over the inbox. Bidders control everything below it, so this works through open
// folders and follows no link. What it can't examine is recorded, and doesn't stop the pass.
import file_details
import io
import system
import tasks
import unix { Metadata }
import ./passes { Entry, Pass }
import ./receipts
import ./rechecks { Changes, Recheck }
import ./stamps { Stamp }
import ./verdicts { Activity, Sighting }
import ./warnings { Warnings }
import ./subpaths

// Linux's own limit on a path.
pub const max_path_bytes = 4095

// No folder is entered that's further than this below its bidder's own. Each step of a path has its
// cost, in every pass and at the seal, so one bidder's nesting would hold up everyone.
const max_depth = 100

// Whether the passes keep out of a folder, and so don't see what's in it.
pub fn is_too_deep(folder: [u8]) -> Bool { folder.count(byte => byte == '/') > max_depth }

// How many entries of each bidder's a provisional pass looks at in its first round.
const first_share = 1000

// About how much each entry adds to a folder's own size.
const folder_bytes_per_entry = 32

// An entry at a long path costs more, so it counts once more for each this many bytes of its
// folder's.
const path_bytes_per_extra_count = 256

pub data OutOfTime {}

pub fn check_time(give_up_at: Moment) {
  if Clock.now() >= give_up_at { fail OutOfTime {} }
}

type Kind =
  | provisional(give_up_at: Moment)
  | closing
  | second_look(Changes, folders_above: Set<Text>)

// A folder that has been found, and has yet to be entered.
data Subfolder { path: Text, listed: Metadata, since: Moment }

// Listing a folder can't be cut short, so a provisional pass goes by its size.
fn Subfolder.guessed_entries(self) -> Int { @listed.size / folder_bytes_per_entry }

fn Subfolder.cost_per_entry(self) -> Int { 1 + @path.size / path_bytes_per_extra_count }

// How far a provisional pass has got with one bidder. `used` is of its share, and `entered` has
// the change time of each folder so far, by inode.
data Progress { to_do: List<Subfolder>, used: Int = 0, entered: Map<Int, Moment> = Map() }

// A move stamps the folder, so it turns up again with another change time. The inode number alone
// won't do, since a bind mount or an overlay can show one at two paths, and the second would then
// be left out of every provisional pass.
fn Progress.has_moved_since_entered(self, folder: Subfolder) -> Bool {
  @entered.get(folder.listed.inode) is some(changed) and changed != folder.listed.changed.moment()
}

// A whole pass, or one round of a provisional one.
type Walk {
  kind: Kind,
  started: Moment,
  entries: Map<Text, Entry> = Map(),
  put_off: List<Subfolder> = [],
}

fn Walk.check_time(self) {
  if @kind is :provisional(give_up_at) { check_time(give_up_at) }
}

fn Walk.finish(take self) -> Pass {
  ended = Clock.now()
  if @kind is :provisional(give_up_at) and ended >= give_up_at { fail OutOfTime {} }
  Pass { started: @started, ended, entries: take @entries }
}

// This goes in rounds, and each doubles the share of entries that every bidder may have had. If
// time runs out, the last round counts for nobody, and what it would have found is hidden. So a
// rival's size can't keep a smaller bid from being seen, and names play no part. It only fails with
// OutOfTime if it couldn't list the bidders.
//
// `known` returns the activity of a version that needn't be checked for writers again.
pub fn make_provisional_pass(
  inbox_folder: io.Folder,
  give_up_at: Moment,
  edit warnings: Warnings,
  known: fn(Str, Stamp) -> Activity?,
) -> Pass {
  var walk = Walk { kind: :provisional(give_up_at), started: Clock.now() }
  walk.visit(inbox_folder, "", Moment.epoch(), edit warnings, known)
  var bids = walk.put_off.map(folder => Progress { to_do: [folder] })
  var pass = walk.finish(), share = first_share
  while not bids.is_empty() {
    var round = Walk { kind: :provisional(give_up_at), started: pass.started }
    found = {
      for edit bid in bids {
        round.take_turn(inbox_folder, edit bid, share, edit warnings, known)
      }

      round.ask_again(inbox_folder, edit warnings)
      round.finish()
    } catch OutOfTime(_) {
      break
    }

    pass.ended = found.ended
    for path, entry in found.entries { pass.entries[path] = entry }
    bids.retain(bid => not bid.to_do.is_empty())
    share *= 2
  }

  pass
}

// This goes through everything at once, however long that takes.
pub fn make_closing_pass(
  inbox_folder: io.Folder,
  edit warnings: Warnings,
  known: fn(Str, Stamp) -> Activity?,
) -> Pass {
  var walk = Walk { kind: :closing, started: Clock.now() }
  walk.visit(inbox_folder, "", Moment.epoch(), edit warnings, known)
  walk.finish()
}

// The second look is at just what the changes affect.
pub fn recheck(inbox_folder: io.Folder, changes: Changes, edit warnings: Warnings) -> Recheck {
  var walk = Walk { started: Clock.now(), kind: :second_look(changes, changes.folders_above()) }
  if not changes.touched.is_empty() {
    walk.visit(inbox_folder, "", Moment.epoch(), edit warnings, (_, _) => none)
  }

  Recheck { changes, pass: walk.finish() }
}

fn Walk.covers(self, folder: Str, name: Str) -> Bool {
  :second_look(changes, folders_above) = @kind else return true
  path = subpaths.join(folder, name)
  folders_above.has(path) or changes.affect(path)
}

// Enters a bidder's folders until the next would take it past its share.
fn Walk.take_turn(
  edit self,
  inbox_folder: io.Folder,
  edit bid: Progress,
  share: Int,
  edit warnings: Warnings,
  known: fn(Str, Stamp) -> Activity?,
) {
  while bid.to_do.last() is some(last) and last.guessed_entries() <= share - bid.used {
    @check_time()
    next = bid.to_do.remove(bid.to_do.size - 1)

    // One that has been moved is left for the next pass. Or its bidder could lead this one on and
    // on, while nobody's files were copied.
    if bid.has_moved_since_entered(next) { continue }
    bid.entered[next.listed.inode] = next.listed.changed.moment()
    before = @entries.size
    @enter(inbox_folder, next.path, next, edit warnings, known)
    bid.used += (@entries.size - before + 1) * next.cost_per_entry()
    bid.to_do.append(replace(edit @put_off, []))
  }
}

// `name` leads from `above` to the subfolder.
fn Walk.enter(
  edit self,
  above: io.Folder,
  name: Str,
  subfolder: Subfolder,
  edit warnings: Warnings,
  known: fn(Str, Stamp) -> Activity?,
) fails OutOfTime {
  Subfolder { path, listed, since } = subfolder
  try_twice(() => {
    @visit(open_same(above, name, listed), path, since, edit warnings, known)
  }) catch io.Error(e) {
    warnings.give("{e}")
    @entries[path] = :folder(since, none)
  }
}

// Records a folder and all that's below it, though a provisional pass puts off the subfolders. An
// io.Error means that this folder can't be listed.
fn Walk.visit(
  edit self,
  folder: io.Folder,
  path: Str,
  since: Moment,
  edit warnings: Warnings,
  known: fn(Str, Stamp) -> Activity?,
) fails io.Error | OutOfTime {
  listing = @list(folder, path, edit warnings)

  // This has to be read after the listing, to be as new as any change that the listing shows.
  own = file_details.metadata_of(folder)
  @entries[path] = :folder(since, Stamp.of(own).settled())

  for (name, metadata) in listing {
    @check_time()
    below = subpaths.join(path, name)
    stamp = Stamp.of(metadata)
    below_since = passes.in_place_since(since, Stamp.of(own), stamp)
    if metadata.device != own.device {
      // Mounting stamps nothing, and whoever mounted it may choose its times.
      warnings.give("{folder.name_of(name)} is on another file system, and won't be read")
      @entries[below] = :unknown
    } else if metadata.kind == :folder {
      subfolder = Subfolder { path: below, listed: metadata, since: below_since }
      if is_too_deep(below) {
        warnings.give(
          "{receipts.quote(subpaths.bidder_of(below))} has folders that are too deep to read"
        )
        @entries[below] = :folder(below_since, none)
      } else if @kind is :provisional(_) {
        // It waits for its bidder's turn, and stays unlisted if time runs out first.
        @entries[below] = :folder(below_since, none)
        @put_off.push(subfolder)
      } else {
        @enter(folder, name, subfolder, edit warnings, known)
      }
    } else if is_own_file(metadata, own) {
      activity = known(below, stamp) else @activity(folder, name, stamp, edit warnings)
      @entries[below] = :file(Sighting { stamp, activity }, below_since)
    } else {
      // It may have been an ordinary file until its last change, as when a link is added.
      @entries[below] = :special(max(below_since, stamp.settled()))
    }
  }
}

// Returns the names in a folder with their metadata, and records those that have none as unknown.
fn Walk.list(
  edit self,
  folder: io.Folder,
  path: Str,
  edit warnings: Warnings,
) -> List<(Text, Metadata)> {
  var listing = List<(Text, Metadata)>()
  for name in folder.list_names() {
    @check_time()
    if not @covers(path, name) { continue }
    metadata = try_twice(() => look_up(folder, path, name)) catch e {
      warnings.give("{e}")
      @entries[subpaths.join(path, name)] = :unknown
      continue
    }

    if metadata is some(found) { listing.push((name, found)) }
  }

  listing
}

// Checks once more for the writers that a round found. So everybody has until its end to close a
// file, and not just those whom it came to last.
fn Walk.ask_again(edit self, inbox_folder: io.Folder, edit warnings: Warnings) {
  open = @entries.filter_map((path, entry) => {
    :file(Sighting { stamp, activity: :being_written }, since) = entry else return none
    (copy path, stamp, since)
  })

  for (path, stamp, since) in open.sorted_by(((_, stamp, _)) => (stamp.changed, stamp.inode)) {
    @check_time()
    (above, some(name)) = path.cut_last('/') else panic("a round only enters bidders' folders")

    // Both calls go through one open folder, so moving it can't put another file in this one's
    // place.
    folder = inbox_folder.subfolder(above) catch _ { continue }
    found = file_details.metadata_in(folder, name) catch _ { continue }
    if found is some(metadata) and Stamp.of(metadata) == stamp {
      activity = @activity(folder, name, stamp, edit warnings)
      @entries[path] = :file(Sighting { stamp, activity }, since)
    }
  }
}

fn Walk.activity(
  self,
  folder: io.Folder,
  name: Str,
  stamp: Stamp,
  edit warnings: Warnings,
) -> Activity {
  is_open = try_twice(() => has_writer(folder, name)) catch e {
    warnings.give("{e}")
    none
  }

  if is_open == true { return :being_written }
  if stamp.settled() > @started { return :just_changed }
  if is_open == false { return :at_rest }
  warnings.give("can't tell which files are still being written: run as root, or as their owner")

  // A provisional copy that's made in the middle of one long write would be part old and part new.
  if @kind is :provisional(_) and stamp.finished() > @started { :just_changed } else { :unchecked }
}

// There's only one closing pass, so a passing fault of the disk's mustn't spoil it for a bidder.
fn try_twice<T: Owned, E>(f: fn() -> T fails E | io.Error) -> T {
  f() catch io.Error(_) { f() }
}

// The holder of a write lease counts as a writer. Waiting for it would stall the pass for 45 s.
fn has_writer(folder: io.Folder, name: Str) -> Bool? {
  tasks.limit_waits(
    0s,
    () => folder.is_open_for_writing(name),
  ) catch io.Error { reason: :busy, .. } {
    true
  }
}

fn look_up(folder: io.Folder, path: Str, name: Str) -> Metadata? {
  if system.raw_name_bytes(subpaths.join(path, name)).size > max_path_bytes {
    fail folder.error(name, :invalid)
  }

  file_details.metadata_in(folder, name)
}

// Opens a subfolder, unless another has taken its name since it was listed.
fn open_same(folder: io.Folder, name: Str, listed: Metadata) -> io.Folder {
  subfolder = folder.subfolder(name)
  if not file_details.metadata_of(subfolder).is_same_file(listed) {
    fail folder.error(name, :changed)
  }

  subfolder
}

// A hard link to another user's file could put a rival's bid, or a secret, in this bidder's tree.
fn is_own_file(file: Metadata, folder: Metadata) -> Bool {
  file.kind == :file and (file.links <= 1 or file.user == folder.user)
}
