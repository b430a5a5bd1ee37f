// Copies one version of a file into the vault, and makes sure that it's that version throughout.
import codec
import file_details
import io
import tasks
import ./inbox
import ./ledger { Version }
import ./receipts
import ./stamps { Stamp }
import ./vault { Vault }
import ./vault_copies { Copies, Draft }
import ./verdicts { StoredCopy }
import ./warnings { Warnings }

const chunk_bytes = 1 << 20

// A long provisional copy is synced this often. One sync at its end would hold up the other files.
const sync_every_bytes = 32 * chunk_bytes

// Copies leave this much of the disk free, so that the ledger and the receipts still fit.
const reserved_bytes = 64 << 20

// A failure on the bidder's side. A plain io.Error is one on the vault's.
pub data SourceFailed { cause: io.Error }

// Whether the file has changed, gone or been locked away, as opposed to a fault of the machine's.
pub fn SourceFailed.is_final(self) -> Bool {
  @cause.reason is :changed | :missing | :denied | :link | :not_file | :not_folder | :is_folder
}

pub fn SourceFailed.is_lease(self) -> Bool { @cause.reason == :busy }

// Files are expected to change, and the receipt says so where it matters.
pub fn warn_unless_changed(edit notices: Warnings, failure: SourceFailed) {
  if failure.cause.reason is not :changed | :missing { notices.give("{failure.cause}") }
}

pub fn warn_not_copied(edit notices: Warnings, path: Str, cause: io.Error) {
  notices.give("{receipts.quote(path)} couldn't be copied yet: {cause.reason}")
}

// After the last two, the version is still wanted.
pub type Outcome = finished | paused | no_room

// If `should_pause` says so, this leaves a draft for the next call to carry on.
pub fn make_provisional_copy(
  edit store: Vault,
  inbox_folder: io.Folder,
  version: Version,
  give_up_at: Moment,
  should_pause: fn() -> Bool,
) -> Outcome {
  copy_version(edit store, inbox_folder, version, :provisional(give_up_at), should_pause)
}

// This has no time limit, never pauses and always has room, so it finishes unless it fails.
// `lease_wait` is how long to wait for a process that holds a lease on the file.
pub fn make_closing_copy(
  edit store: Vault,
  inbox_folder: io.Folder,
  version: Version,
  lease_wait: Duration,
) {
  require store.ledger.is_closed()

  _ = copy_version(
    edit store,
    inbox_folder,
    version,
    :closing(lease_wait),
    () => false,
  ) catch inbox.OutOfTime(_) {
    panic("closing copies have no time limit")
  }
}

type Kind = provisional(give_up_at: Moment) | closing(lease_wait: Duration)

// Nothing is added to the ledger unless the copy is finished.
fn copy_version(
  edit store: Vault,
  inbox_folder: io.Folder,
  version: Version,
  kind: Kind,
  should_pause: fn() -> Bool,
) -> Outcome {
  claim before Vault.add_copy(_, _, _) { write_copy returned true }
  claim before Copies.create(_, _, created) { Vault.has_room(_, created) returned true }

  if not store.has_room(version) { return :no_room }
  lease_wait = if kind is :closing(wait) { wait } else { 0s }
  source = open_version(inbox_folder, version, lease_wait) catch cause {
    fail SourceFailed { cause }
  }

  begun = store.copies.take_draft(version)
  if Disk.free_space(store.folder.handle) is :ok(free)
      and free - reserved_bytes < version.stamp.size - (begun?.copied else 0) {
    fail store.folder.error("", :full)
  }

  var draft = begun else store.copies.create(store.folder, version)
  number = draft.number
  {
    if not write_copy(source, edit draft, kind, should_pause) {
      store.copies.keep_draft(version.path, draft)
      return :paused
    }

    sha256 = codec.hex(draft.hash.digest())
    (take draft.file).close()
    store.add_copy(version.path, StoredCopy { number, stamp: version.stamp, sha256 })
  } catch e {
    // A later commit removes what's left when time is up, since that can take a while.
    if e is not inbox.OutOfTime(_) { store.copies.remove(store.folder, number) }
    fail e
  }

  :finished
}

fn open_version(inbox_folder: io.Folder, version: Version, lease_wait: Duration) -> io.File {
  source = tasks.limit_waits(lease_wait, () => inbox_folder.open(version.path))
  check_unchanged(source, version.stamp)
  if file_details.metadata_of(source).device != file_details.metadata_of(inbox_folder).device {
    fail source.error(:changed)
  }

  source
}

// Returns false if it paused before the end. It always copies one chunk first.
fn write_copy(source: io.File, edit draft: Draft, kind: Kind, should_pause: fn() -> Bool) -> Bool {
  size = draft.stamp.size
  var buffer = List.filled(min(size, chunk_bytes), u8(0))
  while draft.copied < size {
    edit chunk = buffer[..min(size - draft.copied, buffer.size)]
    read_chunk(source, draft.stamp, draft.copied, edit chunk) catch cause {
      fail SourceFailed { cause }
    }

    // This comes after the read, so that a provisional copy has no bytes from after the deadline.
    if kind is :provisional(give_up_at) { inbox.check_time(give_up_at) }
    draft.hash.add(chunk)
    draft.file.write_at(draft.copied, chunk)
    draft.copied += chunk.size
    if kind is :provisional(give_up_at) and draft.copied % sync_every_bytes == 0 {
      sync_by(draft.file, give_up_at)
    }

    if draft.copied < size and should_pause() { return false }
  }

  true
}

fn sync_by(file: io.File, limit: Moment) {
  tasks.limit_waits(limit - Clock.now(), () => {
    file.sync() catch e {
      if tasks.is_canceled() { fail inbox.OutOfTime {} }
      fail e
    }
  })
}

// The kernel stamps a write before it changes any bytes, so a stamp that's the same after a read
// vouches for what was read.
fn read_chunk(source: io.File, stamp: Stamp, at: Int, edit chunk: [u8]) {
  if source.read_at(at, edit chunk) < chunk.size { fail source.error(:changed) }
  check_unchanged(source, stamp)
}

fn check_unchanged(source: io.File, stamp: Stamp) {
  if Stamp.of(file_details.metadata_of(source)) != stamp { fail source.error(:changed) }
}
