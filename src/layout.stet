// Where everything is, below the vault's folder.
import io

pub const ledger_name = "ledger"
pub const copies_name = "copies"

// The rulings are kept apart from the ledger, which never changes once the bids are sealed.
pub const rulings_name = "rulings"

// The bidders' trees are built in the first of these, which is then renamed to the second.
pub const sealing_name = "sealing"
pub const sealed_name = "sealed"

pub fn is_sealed(vault_folder: io.Folder) -> Bool { vault_folder.exists(sealed_name) }

pub fn copy_path(number: Size) -> Text { "{copies_name}/{number}" }

// The paths in one bidder's tree.
pub type Tree { home: Text }

pub fn Tree.being_built(bidder: Str) -> Tree { Tree { home: "{sealing_name}/{bidder}" } }
pub fn Tree.sealed(bidder: Str) -> Tree { Tree { home: "{sealed_name}/{bidder}" } }

pub fn Tree.receipt(self) -> Text { "{@home}/receipt.txt" }
pub fn Tree.bid(self) -> Text { "{@home}/bid" }
pub fn Tree.in_bid(self, path: Str) -> Text { "{@home}/bid/{path}" }
pub fn Tree.set_aside(self, path: Str) -> Text { "{@home}/set-aside/{path}" }
