// Turns receipts into read-only trees. They're built in a draft folder, which one rename puts in
// place, so every bid is sealed or none is.
import error
import file_details
import io
import system
import unix { FileControl }
import ./deep_folders
import ./layout { Tree }
import ./receipts { Receipt }
import ./subpaths
import ./vault_copies
import ./verdicts { StoredCopy }

// Bids that are already sealed are left as they are.
pub fn seal(vault_folder: io.Folder, all: [Receipt]) {
  claim before io.Folder.rename_new(_, _, _, _, _) { io.Folder.sync_tree returned _ }
  claim before io.Folder.rename_new(_, _, _, _, _) {
    every receipt in all { add_bid(_, receipt) returned _ }
  }

  if layout.is_sealed(vault_folder) { return }
  if vault_folder.exists(layout.sealing_name) {
    set_folder_modes(vault_folder, 0o700)
    vault_folder.remove_tree(layout.sealing_name)
  }

  vault_folder.make_folders(layout.sealing_name, mode: 0o700, durable: false)
  for receipt in all { add_bid(vault_folder, receipt) }
  set_folder_modes(vault_folder, 0o500)
  vault_folder.sync_tree(layout.sealing_name)
  vault_folder.rename_new(layout.sealing_name, layout.sealed_name)
}

fn add_bid(vault_folder: io.Folder, receipt: Receipt) {
  // Each copy that the receipt names is put in its place in this bidder's tree, and no other is.
  claim before link(_, stored, place) {
    any line in receipt.lines {
      (line.verdict.sealed == stored and place == "sealing/{receipt.bidder}/bid/{line.path}")
        or (line.verdict.set_aside == stored
          and place == "sealing/{receipt.bidder}/set-aside/{line.path}")
    }
  }

  claim if succeeds {
    every line in receipt.lines {
      if line.verdict.sealed is some(stored) {
        link(_, stored, "sealing/{receipt.bidder}/bid/{line.path}") returned _
      }
    }
  }

  claim if succeeds {
    every line in receipt.lines {
      if line.verdict.set_aside is some(stored) {
        link(_, stored, "sealing/{receipt.bidder}/set-aside/{line.path}") returned _
      }
    }
  }

  tree = Tree.being_built(receipt.bidder)
  vault_folder.make_folders(tree.bid(), durable: false)
  for line in receipt.lines {
    if line.verdict.sealed is some(stored) { link(vault_folder, stored, tree.in_bid(line.path)) }
    if line.verdict.set_aside is some(stored) {
      link(vault_folder, stored, tree.set_aside(line.path))
    }
  }

  file = vault_folder.create_new(tree.receipt(), none, mode: 0o400)
  file.add(receipt.text())
  file.close()
}

// The link is to the vault's own copy, never to the bidder's file.
fn link(vault_folder: io.Folder, stored: StoredCopy, path: Str) {
  claim before FileControl.link_in(_, _, _, _) { vault_copies.is_intact(_, stored) returned true }

  if not vault_copies.is_intact(vault_folder, stored) {
    fail error.other(
      "the vault's copy number {stored.number} is damaged: put it back, or start a new vault"
    )
  }

  folder = deep_folders.open_or_make(vault_folder, subpaths.parent(path))
  name = subpaths.name_of(path)
  vault_folder.with_parent(layout.copy_path(stored.number), (copies, number) => {
    linked = FileControl.link_in(copies.handle, number, folder.handle, system.raw_name_bytes(name))
    if linked is :failed(reason) { fail folder.error(name, reason) }
  })
}

// Sets the mode of the draft, and of every folder below it. This keeps no folder open, since a bid
// may be 100 folders deep, or far more in an older vault, and the limit on open files may be lower.
fn set_folder_modes(vault_folder: io.Folder, mode: Int) {
  require 0 <= mode <= 0o777

  var folders: List<Text> = [layout.sealing_name]
  while folders.pop() is some(path) {
    file_details.set_metadata(vault_folder, path, mode: mode)
    for entry in vault_folder.list(path) {
      if entry.stat.kind == :folder { folders.push("{path}/{entry.name}") }
    }
  }
}
