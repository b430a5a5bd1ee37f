// Copies one version of a file into the vault, and makes sure that it's that version throughout.
import codec
import file_details
import io
import sha256 { Sha256 }
import tasks
import ./inbox
import ./ledger { Wanted }
import ./stamps { Stamp }
import ./vault { Vault }
import ./verdicts { StoredCopy }

const chunk_bytes = 1 << 20

// Copies leave this much of the disk free, so that the ledger and the receipts still fit.
const reserved_bytes = 64 << 20

// A failure on the bidder's side. A plain io.Error is one on the vault's.
pub data SourceFailed { cause: io.Error }

// Whether the file has changed, gone or been locked away, as opposed to a fault of the machine's.
pub fn SourceFailed.is_final(self) -> Bool {
  @cause.reason is :changed | :missing | :denied | :link | :not_file | :not_folder | :is_folder
}

// Nothing is added to the ledger if this fails. `lease_wait` is how long to wait for a process that
// holds a lease on the file.
pub fn copy_version(
  edit store: Vault,
  top: io.Folder,
  wanted: Wanted,
  give_up_at: Moment?,
  lease_wait: Duration = 0s,
) {
  claim before Vault.add_copy(_, _, _) { write_copy returned _ }

  source = open_version(top, wanted, lease_wait) catch cause { fail SourceFailed { cause } }
  if Disk.free_space(store.folder.handle) is :ok(free)
      and free - reserved_bytes < wanted.stamp.size {
    fail store.folder.error("", :full)
  }

  (number, target) = store.create_copy()
  digest = write_copy(source, wanted.stamp, target, give_up_at) catch e {
    // The next save removes what's left when time is up, since that can take a while.
    if e is not inbox.OutOfTime(_) { store.folder.remove(vault.copy_path(number), durable: false) }
    fail e
  }

  store.add_copy(wanted.path, StoredCopy { number, stamp: wanted.stamp, sha256: digest })
}

fn open_version(top: io.Folder, wanted: Wanted, lease_wait: Duration) -> io.File {
  source = tasks.limit_waits(lease_wait, () => top.open(wanted.path))
  check_unchanged(source, wanted.stamp)
  if file_details.metadata_of(source).device != file_details.metadata_of(top).device {
    fail source.error(:changed)
  }

  source
}

// Returns the SHA-256 of what it wrote.
fn write_copy(source: io.File, stamp: Stamp, take target: io.File, give_up_at: Moment?) -> Text {
  var hash = Sha256.new(), buffer = List.filled(min(stamp.size, chunk_bytes), u8(0)), at = 0
  while at < stamp.size {
    edit chunk = buffer[..min(stamp.size - at, buffer.size)]
    read_chunk(source, stamp, at, edit chunk) catch cause { fail SourceFailed { cause } }

    // This comes after the read, so that a provisional copy can't have bytes from after the
    // deadline.
    inbox.check_time(give_up_at)
    hash.add(chunk)
    target.write_at(at, chunk)
    at += chunk.size
  }

  target.close()
  codec.hex(hash.digest())
}

// The kernel stamps a write before it changes any bytes, so a stamp that's the same after a read
// vouches for what was read.
fn read_chunk(source: io.File, stamp: Stamp, at: Int, edit chunk: [u8]) {
  if source.read_at(at, edit chunk) < chunk.size { fail source.error(:changed) }
  check_unchanged(source, stamp)
}

fn check_unchanged(source: io.File, stamp: Stamp) {
  if Stamp.of(file_details.metadata_of(source)) != stamp { fail source.error(:changed) }
}
