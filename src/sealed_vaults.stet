// A vault whose bids have been sealed. Its ledger no longer changes, and gives the same receipts
// each time. So those are what the agency rules on, and what the sealed trees are checked against.
import bytes { Bytes }
import codec
import error
import io
import sha256 { Sha256 }
import system
import ./deep_folders
import ./doubts { Choice, Doubt }
import ./layout { Tree }
import ./ledger_file
import ./receipts { Receipt }
import ./rulings { Docket, Released, Ruling, Which }
import ./saved_files
import ./subpaths

// The SHA-256 of all the receipts keeps another tender's record from passing for this one's.
data Record { receipts_sha256: Text, rulings: List<Ruling> }

Record is Bytes { is_saved = true }

pub type SealedVault {
  pub readonly receipts: List<Receipt>,
  receipts_sha256: Text,
  folder: io.Folder,
}

// This takes no lock, and changes nothing. For a ruling, `folder` has to be open to edit.
pub fn open(take folder: io.Folder) -> SealedVault {
  claim never uses files except [files.read]

  // The ledger is read second, since it's final by the time that the bids are sealed.
  if not layout.is_sealed(folder) { fail error.other("the vault isn't sealed") }
  evidence = ledger_file.read(folder)
  if not evidence.is_closed() { fail error.other("the vault isn't sealed") }

  all = receipts.write_up(evidence)
  var hash = Sha256.new()
  for receipt in all { hash.add(receipt.text()) }
  SealedVault { receipts: all, receipts_sha256: codec.hex(hash.digest()), folder }
}

pub fn SealedVault.read_docket(self) -> Docket {
  contents = @folder.read(layout.rulings_name) catch io.Error { reason: :missing, .. } {
    return Docket.new()
  }

  var docket = Docket.new()
  if saved_files.checked_body(contents) is some(body)
      and bytes.try_decode<Record>(body) is some(record)
      and record.receipts_sha256 == @receipts_sha256 {
    for ruling in record.rulings { docket.add(ruling) }
    return docket
  }

  fail error.other("the vault's record of rulings is damaged, or is another tender's: put it back")
}

// Returns the doubts that it ruled on, once that's safely on the disk. Rulings take turns, so each
// is judged with all those before it.
pub fn SealedVault.rule(self, which: Which, choice: Choice, by: Str, why: Str) -> List<Doubt> {
  // It writes the record, and nothing else.
  claim never uses files except [files.read, io.Folder.lock, saved_files.save_private]
  claim before saved_files.save_private(_, name, _) { name == "rulings" }
  claim if succeeds { saved_files.save_private returned _ }

  // The lock on the vault itself is the close's.
  _lock = @folder.subfolder(layout.sealed_name).lock()
  var docket = @read_docket()
  covered = docket.rule(@receipts, which, choice, Clock.now(), by, why)
  record = Record { receipts_sha256: @receipts_sha256, rulings: docket.rulings }
  saved_files.save_private(
    @folder,
    layout.rulings_name,
    saved_files.with_checksum(bytes.encode(record)),
  )
  covered
}

pub fn SealedVault.check_receipts(self) {
  for receipt in @receipts {
    path = Tree.sealed(receipt.bidder).receipt()
    text = receipt.text()
    if @open_sealed(path, text.size).read_all() != text.bytes { fail altered(path) }
  }
}

// Fails unless what's added to `target` is the version on the receipt.
pub fn SealedVault.copy_out(self, bidder: Str, file: Released, target: io.File) {
  tree = Tree.sealed(bidder)
  path = if file.source == :set_aside { tree.set_aside(file.path) } else { tree.in_bid(file.path) }
  var hash = Sha256.new()
  @open_sealed(path, file.stored.stamp.size).read_with(chunk => {
    hash.add(chunk)
    target.add(chunk)
  })

  if codec.hex(hash.digest()) != file.stored.sha256 { fail altered(path) }
}

fn SealedVault.open_sealed(self, path: Str, size: Int) -> io.File {
  file = deep_folders.open(@folder, subpaths.parent(path)).open(subpaths.name_of(path)) catch e {
    fail trouble(
      path,
      if e.reason == :missing { "is missing" } else { "can't be read: {e.reason}" },
    )
  }

  if file.size() != size { fail altered(path) }
  file
}

fn altered(path: Str) -> error.Error { trouble(path, "has been altered") }

fn trouble(path: Str, problem: Str) -> error.Error {
  error.other(system.unquoted_line("the vault's {receipts.quote(path)} {problem}"))
}
