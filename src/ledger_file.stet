// Reads and saves a vault's ledger, along with which inbox it's for.
import bytes { Bytes }
import error
import file_details
import io
import ./layout
import ./ledger { Ledger }
import ./saved_files

// The inode tells the real inbox from, say, its empty mount point, where every file would seem to
// have been withdrawn.
data InboxId { path: Text, inode: Int }
data Saved { inbox: InboxId, ledger: Ledger }

Saved is Bytes { is_saved = true }

fn read_saved(vault_folder: io.Folder) -> Saved {
  decode(vault_folder.read(layout.ledger_name))
    else fail error.other("the vault's ledger is damaged")
}

fn decode(contents: [u8]) -> Saved? {
  bytes.try_decode<Saved>(try saved_files.checked_body(contents))
}

// Reads a ledger for whatever inbox it has.
pub fn read(vault_folder: io.Folder) -> Ledger { read_saved(vault_folder).ledger }

// What one run of the close knows of the file.
pub type LedgerFile {
  inbox: InboxId,
  // The file has one of these. A save that failed may still have replaced it.
  checksums: List<List<u8>> = [],
}

pub fn LedgerFile.new(inbox_path: Path, inbox_folder: io.Folder) -> LedgerFile {
  inbox = InboxId {
    path: io.real_path(inbox_path),
    inode: file_details.metadata_of(inbox_folder).inode,
  }

  LedgerFile { inbox }
}

// Returns none if there's no ledger yet, and fails if it's for another inbox.
pub fn LedgerFile.load(self, vault_folder: io.Folder) -> Ledger? {
  saved = read_saved(vault_folder) catch io.Error { reason: :missing, .. } { return none }
  if saved.inbox != @inbox {
    fail error.other("the vault is for another inbox, which was at {saved.inbox.path}")
  }

  saved.ledger
}

// Returns false, and writes nothing, if this is the ledger that it saved last.
pub fn LedgerFile.save(edit self, vault_folder: io.Folder, evidence: Ledger) -> Bool {
  contents = saved_files.with_checksum(bytes.encode(Saved { inbox: @inbox, ledger: evidence }))
  checksum = copy contents[..saved_files.checksum_bytes]
  if @checksums == [checksum] { return false }
  @checksums.push_unique(checksum)
  saved_files.save_private(vault_folder, layout.ledger_name, contents)
  @checksums = [checksum]
  true
}

pub fn LedgerFile.check_vault_not_lost(self, vault_folder: io.Folder) {
  if @has_lost_vault(vault_folder) {
    fail error.other("this run has lost its vault, which has been removed or overwritten")
  }
}

// Whether the folder has been removed or emptied since the first save, or has a ledger that this
// run didn't write. A ledger that's only missing or damaged is put right by the next save.
fn LedgerFile.has_lost_vault(self, vault_folder: io.Folder) -> Bool {
  if @checksums.is_empty() { return false }
  file = vault_folder.open(layout.ledger_name) catch io.Error { reason: :missing, .. } {
    return not vault_folder.exists(layout.copies_name)
  }

  checksum = file.read_exact(0, saved_files.checksum_bytes) else return false
  not @checksums.has(checksum) and saved_files.checked_body(file.read_all()) is not none
}
