// Makes passes over the inbox. Bidders control everything below it, so this works through open
// folders and follows no link. What it can't examine is recorded, and doesn't stop the pass.
import file_details
import io
import system
import tasks
import unix { Metadata }
import ./passes { Entry, Pass }
import ./rechecks { Changes, Recheck }
import ./stamps { Stamp }
import ./verdicts { Activity, Sighting }
import ./warnings { Warnings }

// Linux's own limit on a path. Without it, one bidder's endless nesting would hold up everyone.
pub const max_path_bytes = 4095

pub data OutOfTime {}

pub fn check_time(give_up_at: Moment?) {
  if give_up_at is some(limit) and Clock.now() >= limit { fail OutOfTime {} }
}

type Scope = everything | affected(Changes, folders_above: Set<Text>)

type Walk {
  started: Moment,
  give_up_at: Moment? = none,
  scope: Scope = :everything,
  entries: Map<Text, Entry> = Map(),
}

fn Walk.finish(take self) -> Pass {
  Pass { started: @started, ended: Clock.now(), entries: take @entries }
}

// `known` returns the activity of a version that has been copied, and so needn't be checked again.
// Fails with OutOfTime if it's still going at `give_up_at`.
pub fn make_pass(
  inbox: io.Folder,
  give_up_at: Moment?,
  edit warnings: Warnings,
  known: fn(Str, Stamp) -> Activity?,
) -> Pass {
  var walk = Walk { started: Clock.now(), give_up_at }
  walk.visit(inbox, "", Moment.epoch(), edit warnings, known)
  if give_up_at is not none { walk.ask_again(inbox, edit warnings) }
  walk.finish()
}

// Looks again at just what the changes affect.
pub fn recheck(inbox: io.Folder, changes: Changes, edit warnings: Warnings) -> Recheck {
  var walk = Walk { started: Clock.now(), scope: :affected(changes, changes.folders_above()) }
  if not changes.touched.is_empty() {
    walk.visit(inbox, "", Moment.epoch(), edit warnings, (_, _) => none)
  }

  Recheck { changes, pass: walk.finish() }
}

fn Scope.has(self, folder: Str, name: Str) -> Bool {
  :affected(changes, folders_above) = self else return true
  path = join(folder, name)
  folders_above.has(path) or changes.affect(path)
}

// Records a folder and all that's below it. An io.Error means that this folder can't be listed.
fn Walk.visit(
  edit self,
  folder: io.Folder,
  path: Str,
  since: Moment,
  edit warnings: Warnings,
  known: fn(Str, Stamp) -> Activity?,
) fails io.Error | OutOfTime {
  listing = @list(folder, path, edit warnings)

  // This has to be read after the listing, to be as new as any change that the listing shows.
  own = file_details.metadata_of(folder)
  @entries[path] = :folder(since, Stamp.of(own).settled())

  for (name, metadata) in listing {
    check_time(@give_up_at)
    below = join(path, name)
    stamp = Stamp.of(metadata)
    below_since = passes.in_place_since(since, Stamp.of(own), stamp)
    if metadata.device != own.device {
      // Mounting stamps nothing, and whoever mounted it may choose its times.
      warnings.give("{folder.name_of(name)} is on another file system, and won't be read")
      @entries[below] = :unknown
    } else if metadata.kind == :folder {
      try_twice(() => {
        @visit(open_same(folder, name, metadata), below, below_since, edit warnings, known)
      }) catch io.Error(e) {
        warnings.give("{e}")
        @entries[below] = :folder(below_since, none)
      }
    } else if is_own_file(metadata, own) {
      activity = known(below, stamp) else @activity(folder, name, stamp, edit warnings)
      @entries[below] = :file(Sighting { stamp, activity }, below_since)
    } else {
      // It may have been an ordinary file until its last change, as when a link is added.
      @entries[below] = :special(max(below_since, stamp.settled()))
    }
  }
}

// Returns the names in a folder with their metadata, and records those that have none as unknown.
fn Walk.list(
  edit self,
  folder: io.Folder,
  path: Str,
  edit warnings: Warnings,
) -> List<(Text, Metadata)> {
  var listing = List<(Text, Metadata)>()
  for name in folder.list_names() {
    check_time(@give_up_at)
    if not @scope.has(path, name) { continue }
    metadata = try_twice(() => look_up(folder, path, name)) catch e {
      warnings.give("{e}")
      @entries[join(path, name)] = :unknown
      continue
    }

    if metadata is some(found) { listing.push((name, found)) }
  }

  listing
}

// Checks once more for the writers that the walk found. So everybody has until its end to close a
// file, and not just those whom it came to last.
fn Walk.ask_again(edit self, inbox: io.Folder, edit warnings: Warnings) {
  open = @entries.filter_map((path, entry) => {
    :file(Sighting { stamp, activity: :being_written }, since) = entry else return none
    if passes.is_in_a_bid(path) { (copy path, stamp, since) } else { none }
  })

  for (path, stamp, since) in open.sorted_by(((_, stamp, _)) => (stamp.changed, stamp.inode)) {
    check_time(@give_up_at)
    (above, some(name)) = path.cut_last('/') else panic("the path is in a bid")

    // Both calls go through one open folder, so moving it can't put another file in this one's
    // place.
    folder = inbox.subfolder(above) catch _ { continue }
    found = file_details.metadata_in(folder, name) catch _ { continue }
    if found is some(metadata) and Stamp.of(metadata) == stamp {
      activity = @activity(folder, name, stamp, edit warnings)
      @entries[path] = :file(Sighting { stamp, activity }, since)
    }
  }
}

fn Walk.activity(
  self,
  folder: io.Folder,
  name: Str,
  stamp: Stamp,
  edit warnings: Warnings,
) -> Activity {
  is_open = try_twice(() => has_writer(folder, name)) catch e {
    warnings.give("{e}")
    none
  }

  if is_open == true { return :being_written }
  if stamp.settled() > @started { return :just_changed }
  if is_open == false { return :at_rest }
  warnings.give("can't tell which files are still being written: run as root, or as their owner")

  // A provisional copy that's made in the middle of one long write would be part old and part new.
  is_provisional = @give_up_at is not none
  if is_provisional and stamp.finished() > @started { :just_changed } else { :unchecked }
}

// There's only one closing pass, so a passing fault of the disk's mustn't spoil it for a bidder.
fn try_twice<T: Owned, E>(f: fn() -> T fails E | io.Error) -> T {
  f() catch io.Error(_) { f() }
}

// The holder of a write lease counts as a writer. Waiting for it would stall the pass for 45 s.
fn has_writer(folder: io.Folder, name: Str) -> Bool? {
  tasks.limit_waits(
    0s,
    () => folder.is_open_for_writing(name),
  ) catch io.Error { reason: :busy, .. } {
    true
  }
}

fn look_up(folder: io.Folder, path: Str, name: Str) -> Metadata? {
  if system.raw_name_bytes(join(path, name)).size > max_path_bytes {
    fail folder.error(name, :invalid)
  }

  file_details.metadata_in(folder, name)
}

// Opens a subfolder, unless another has taken its name since it was listed.
fn open_same(folder: io.Folder, name: Str, listed: Metadata) -> io.Folder {
  subfolder = folder.subfolder(name)
  if not file_details.metadata_of(subfolder).is_same_file(listed) {
    fail folder.error(name, :changed)
  }

  subfolder
}

// A hard link to another user's file could put a rival's bid, or a secret, in this bidder's tree.
fn is_own_file(file: Metadata, folder: Metadata) -> Bool {
  file.kind == :file and (file.links <= 1 or file.user == folder.user)
}

fn join(folder: Str, name: Str) -> Text {
  if folder.is_empty() { name } else { "{folder}/{name}" }
}
