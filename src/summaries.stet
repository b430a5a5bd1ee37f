// What a run of the close reports about each sealed bid.
import error
import io
import ./layout { Tree }
import ./receipts { Receipt }
import ./vault { Vault }

pub data Summary { bidder: Text, totals: Text }

pub fn of(all: [Receipt]) -> List<Summary> {
  all.map(receipt => Summary { bidder: receipt.bidder, totals: receipt.totals() })
}

// For a vault that an earlier run sealed.
pub fn as_sealed(store: Vault) -> List<Summary> {
  if not store.ledger.is_closed() {
    fail error.other(
      "the vault is sealed, but its ledger is from before the close: put the last one back"
    )
  }

  // The run that sealed it may not have lived to sync the rename.
  store.folder.sync()
  receipts.write_up(store.ledger).map(receipt => {
    totals = totals_as_sealed(store.folder, receipt.bidder) else receipt.totals()
    Summary { bidder: receipt.bidder, totals }
  })
}

// Returns the totals on a receipt that an earlier run sealed, which may have gone by older rules.
// Returns none if the agency has since handed it out.
fn totals_as_sealed(vault_folder: io.Folder, bidder: Str) -> Text? {
  text = vault_folder.read_text(Tree.sealed(bidder).receipt()) catch io.Error {
    reason: :missing | :denied,
    ..,
  } {
    return none
  }

  receipts.totals_in(text)
}
