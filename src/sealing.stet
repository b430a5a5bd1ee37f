// Turns receipts into read-only trees. They're built in a draft folder, which one rename puts in
// place, so every bid is sealed or none is.
import error
import file_details
import io
import system
import unix { FileControl }
import ./deep_folders
import ./receipts { Receipt }
import ./vault
import ./verdicts { StoredCopy }
import ./subpaths

pub const sealed_name = "sealed"
const draft_name = "sealing"

pub fn is_sealed(top: io.Folder) -> Bool { top.exists(sealed_name) }

// Returns where something in a bidder's sealed tree is, below the vault.
pub fn sealed_path(bidder: Str, below: Str) -> Text { "{sealed_name}/{bidder}/{below}" }

// `top` is the vault's folder. Bids that are already sealed are left as they are.
pub fn seal(top: io.Folder, all: [Receipt]) {
  claim before io.Folder.rename_new(_, _, _, _, _) { io.Folder.sync_tree returned _ }
  claim before io.Folder.rename_new(_, _, _, _, _) {
    every receipt in all { add_bid(_, receipt) returned _ }
  }

  if is_sealed(top) { return }
  if top.exists(draft_name) {
    set_folder_modes(top, 0o700)
    top.remove_tree(draft_name)
  }

  top.make_folders(draft_name, mode: 0o700, durable: false)
  for receipt in all { add_bid(top, receipt) }
  set_folder_modes(top, 0o500)
  top.sync_tree(draft_name)
  top.rename_new(draft_name, sealed_name)
}

// Returns the totals on a receipt that an earlier run sealed, which may have gone by older rules.
// Returns none if the agency has since handed it out.
pub fn totals_as_sealed(top: io.Folder, bidder: Str) -> Text? {
  text = top.read_text(sealed_path(bidder, "receipt.txt")) catch io.Error {
    reason: :missing | :denied,
    ..,
  } {
    return none
  }

  receipts.totals_in(text)
}

fn add_bid(top: io.Folder, receipt: Receipt) {
  // Each copy that the receipt names is put in its place in this bidder's tree, and no other is.
  claim before link(_, stored, place) {
    any line in receipt.lines {
      (line.verdict.sealed == stored and place == "sealing/{receipt.bidder}/bid/{line.path}")
        or (line.verdict.set_aside == stored
          and place == "sealing/{receipt.bidder}/set-aside/{line.path}")
    }
  }

  claim if succeeds {
    every line in receipt.lines {
      if line.verdict.sealed is some(stored) {
        link(_, stored, "sealing/{receipt.bidder}/bid/{line.path}") returned _
      }
    }
  }

  claim if succeeds {
    every line in receipt.lines {
      if line.verdict.set_aside is some(stored) {
        link(_, stored, "sealing/{receipt.bidder}/set-aside/{line.path}") returned _
      }
    }
  }

  home = "{draft_name}/{receipt.bidder}"
  top.make_folders("{home}/bid", durable: false)
  for line in receipt.lines {
    if line.verdict.sealed is some(stored) { link(top, stored, "{home}/bid/{line.path}") }
    if line.verdict.set_aside is some(stored) { link(top, stored, "{home}/set-aside/{line.path}") }
  }

  file = top.create_new("{home}/receipt.txt", none, mode: 0o400)
  file.add(receipt.text())
  file.close()
}

// The link is to the vault's own copy, never to the bidder's file.
fn link(top: io.Folder, stored: StoredCopy, path: Str) {
  claim before FileControl.link_in(_, _, _, _) { vault.is_intact(_, stored) returned true }

  if not vault.is_intact(top, stored) {
    fail error.other(
      "the vault's copy number {stored.number} is damaged: put it back, or start a new vault"
    )
  }

  folder = deep_folders.open_or_make(top, subpaths.parent(path))
  name = subpaths.name_of(path)
  top.with_parent(vault.copy_path(stored.number), (copies, number) => {
    linked = FileControl.link_in(copies.handle, number, folder.handle, system.raw_name_bytes(name))
    if linked is :failed(reason) { fail folder.error(name, reason) }
  })
}

// Sets the mode of the draft, and of every folder below it. This keeps no folder open, since a bid
// may be nested as deep as the limit on open files allowed.
fn set_folder_modes(top: io.Folder, mode: Int) {
  require 0 <= mode <= 0o777

  var folders: List<Text> = [draft_name]
  while folders.pop() is some(path) {
    file_details.set_metadata(top, path, mode: mode)
    for entry in top.list(path) {
      if entry.stat.kind == :folder { folders.push("{path}/{entry.name}") }
    }
  }
}
