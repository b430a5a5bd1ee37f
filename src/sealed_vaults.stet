// A vault whose bids have been sealed. Its ledger no longer changes, and gives the same receipts
// each time. So those are what the agency rules on, and what the sealed trees are checked against.
import error
import io
import system
import ./receipts { Receipt }
import ./sealing
import ./vault

pub type SealedVault { pub readonly folder: io.Folder, pub readonly receipts: List<Receipt> }

// This takes no lock, and changes nothing.
pub fn open(path: Path) -> SealedVault {
  folder = io.Folder.open_to_read(path)

  // The ledger is read second, since it's final by the time that the bids are sealed.
  if not sealing.is_sealed(folder) { fail error.other("the vault isn't sealed") }
  evidence = vault.read_ledger(folder)
  if not evidence.is_closed() { fail error.other("the vault isn't sealed") }
  SealedVault { folder, receipts: receipts.write_up(evidence) }
}

pub fn SealedVault.check_receipts(self) {
  for receipt in @receipts {
    path = sealing.sealed_path(receipt.bidder, "receipt.txt")
    text = receipt.text()
    contents = @folder.read(path, max_bytes: text.size) catch e {
      fail trouble(path, if e.reason == :too_large { "has been altered" } else { unreadable(e) })
    }

    if contents != text.bytes { fail trouble(path, "has been altered") }
  }
}

fn unreadable(cause: io.Error) -> Text {
  if cause.reason == :missing { "is missing" } else { "can't be read: {cause.reason}" }
}

fn trouble(path: Str, problem: Str) -> error.Error {
  error.other(system.unquoted_line("the vault's {receipts.quote(path)} {problem}"))
}
